# Reviews

## 2027-01-09, at 5935cca

Five bugs, none of them in the doors, the ball or the sums. Each was seen on the built site in Chromium.

**Tried, and found right.** All 25,571 aims on every floor, with every set of open latches, under the tests' shot watcher: each shot ends, passes through nothing, and opens no shut door from the wrong side. With the cords cut, no aim reaches a room behind a pull door. Hints finish every floor after any of 1,349 first balls. In the browser: the night of 76 and its Share, a browser with no clipboard, odd links, Back and Forward, three tabs that bowl in the same millisecond, and storage that's full or blocked. After a killed browser, no shift's ball or best was lost, even with several tabs opening at once. I measured the title and the plan at 21 screen sizes. I didn't listen to the sound, or try another browser.

### Bugs, worst first

1. **A double click on a dialog's button bowls a ball, which a shift can't take back.**
   - Input: at 1280 by 800, finish night 1, and double-click Same night again, with about 120 ms between the clicks.
   - Right: a fresh night 1, with no balls and every tip at 10, as one click gives. The player never aimed, and every ball counts.
   - Seen: the new shift has 1 ball, 3 woken, every tip at 9 and takings of −15. A double tap on a touch screen of 320 by 568 does it too, for −5. So do Next night, Begin shift, Keep playing and Keep night 1. The last two spoil the shift that the player has just chosen to keep. Back to the floors bowls on the ordinary floor.

2. **Stars that the card has announced are lost if the browser is killed.**
   - Input: in a fresh browser, finish floor 1 (1° right at 62, 39° left at 50) and floor 2 (4° left at 70, 4° right at 70). The card says "You have 6 of the hotel's 24 stars." Wait 10 seconds, kill the browser with SIGKILL, and open the game again.
   - Right: 6 stars. README.md says that a score is saved as soon as the last room is served, and a shift's balls do outlast the same kill.
   - Seen: floor 2 has no score, and nothing says so.

3. **After the browser is killed, a link opens the wrong night, or none.**
   - Input: finish night 1, and quit the browser. Start it again, press Next night, bowl two balls, and kill it. Then open `?night=42`.
   - Right: "Give up night 2 for night 42?", as README.md says.
   - Seen: I'm in night 2 with no question, and the address has become `?night=2`.
   - Likewise: in a fresh browser, open `?night=1`, finish it, press Back to the floors, and kill the browser a second later. `?night=1` should then begin a fresh shift, but shows the ordinary floor 1. `?night=2` says "Your shift on night 1 isn't over", though it is. No ball or best is lost in any of these.

4. **A ball from a shift that was erased is counted again in the next one.**
   - Input: in a fresh browser, open `?night=1` and bowl straight at 100. Leave that tab open, and clear the site's data (I used DevTools' command). The tab goes back to the ordinary floors. Open `?night=42` in a second tab.
   - Right: no balls, and 101, 102 and 104 at 10. A link gives a fresh shift, and a ball is never counted twice.
   - Seen: with nothing pressed, night 42 has 1 ball, 1 served and 2 woken, and the calls are 102 at 9, 104 at 9 and 101 at 10.

5. **On a phone held sideways, the lift covers the game's title.**
   - Input: the ordinary floors, on a touch screen of 667 by 375.
   - Right: the whole title. The owner asked for the same blemish to be mended at 320 wide.
   - Seen: floor 1's button hides the end of "Revolve". It overlaps at 653 and 700 wide too, but not at 640 or 736.

### For the owner to decide

README.md gives both of these as choices. In each, a link doesn't go "straight into a fresh shift", as the ticket asks.

- Finish night 1, and quit the browser with the card still open, as one might after Share. A friend's link to night 1, however much later, shows your old card with its 76. Should it begin a shift?
- Open `?night=5`, bowl nothing, and open `?night=6`. It asks whether to give up night 5, and warns that its takings won't be recorded. Should a shift with no balls give way without asking?

## 2027-01-09, a second look, at 92b4508

Four more bugs, each seen on the built site in Chromium. The first is in the rules, which the review above had cleared. The code hasn't changed, so its five stand too.

**Tried.** For all 25,571 aims on each floor, I compared every latch's answer with the ball's speed square to the door, and each first rebound from a wall with a mirror's. That found bug 1. These were right:

- With every set of open latches, each shot ends within 9 seconds, and the hints' route serves any one room that's left. Every room that rings can be reached without waking anyone else.
- The synthesizer's real output peaked at 0.75 over nine shots, most of them loud or full of knocks, and at 0 with Sound off.
- A card that opens over the help, the picker or a question, a question that another tab has overtaken, a frozen tab, and leaving in the middle of a shot for a finished floor.
- A drag that ends off the plan, aiming on a zoomed and scrolled page, and a shot on a processor six times slower.

I didn't try another browser or a real phone.

### Bugs, worst first

1. **At either end of a latched door, the impact is wrong, so a latch holds when it should give, or gives when it should hold.**
   - Input: on a fresh floor 3, bowl 34° right at 96. The ball meets the end of 302's door, whose latch is 45.
   - Right: README.md says that impact is the speed square to the door. That's 49 here, so the latch gives. If the ball is held to have hit the wall, which is flush with the door, it should rebound at about 30° with no knock.
   - Seen: "The latch held. It needs an impact of 45, and that was 29." The ball leaves at 2°, and skims along the wall.
   - The other way: 44.5° left at 94 meets that door at 37, and "The latch gave to an impact of 47".
   - A harder ball can do less. On floor 8 at 37.5° left, 803's latch of 50 gives at powers 91 and 96, and holds at 92 to 95 and 97 to 100. The forecast shows the same wrong figures: 50, 42, 47, 39, 45, 51, 42, 49, 40, 48.
   - It's rare. From a fresh floor, 49 knocks get the wrong answer on floor 3, 27 on floor 8, and none on floor 6.

2. **Space, held down to bowl, throws away the card that ends a shift.**
   - Input: play the first twelve balls of the night that takes 76. Aim the last, 50° right at 50, hold Space for four seconds, and let go. Holding Space bowls ball after ball, so it's the easy way to play out the ticket's case 6.
   - Right: the card stays, with its Share. That key went down to bowl, before there was a card.
   - Seen: letting go presses Next night. I'm in night 2, and night 1's card can't be brought back, so its 76 can't be shared without playing it again. The best is kept. Tapping Space twice a second does the same, and then bowls a ball in night 2.

3. **On a small phone, the aim and the power are written over each other.**
   - Input: on a touch screen of 568 by 320, aim 39.5° right at 100.
   - Right: both can be read. The owner asked for the card's labels to be mended when they ran together.
   - Seen: "right" and "Power" overlap, and Bowl covers part of the last 0. Upright, at 320 by 568, they run together as "39.5° rightPower 100". They're clear at 360 by 640 and 640 by 360.

4. **In high contrast, the lift shows stars that haven't been earned.**
   - Input: open the game with forced colors on and a dark theme (I used DevTools' emulation), before floors 3 to 8 have been played.
   - Right: those floors show no stars, or empty ones.
   - Seen: each has three solid white stars, as bright as the gold ones that are earned. Only the floor that I'm on has them dimmed.

### For the owner to decide

- **Should a pinch on the plan bowl?** On a touch screen of 320 by 568, open `?night=1` and spread two fingers in the corridor to read the small names. Nothing zooms, and lifting them bowls a ball that can't be taken back: −15 in my try. So does a swipe up the plan to reach the controls and Leave shift, though that can't be told from a drag. A second finger could call the shot off.
- **Should a tap outside the shift's card, or Escape, close it for good?** Either does, and Share goes with it. README.md says that a finished shift lasts until its card is closed, and a night's best is shown nowhere else. On a phone held sideways, at 667 by 375, Share is out of sight until the card is scrolled.
