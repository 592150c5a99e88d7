# Reviews

## 2027-01-09, at 5935cca

Five bugs, none of them in the doors, the ball or the sums. Each was seen on the built site in Chromium.

**Tried, and found right.** All 25,571 aims on every floor, with every set of open latches, under the tests' shot watcher: each shot ends, passes through nothing, and opens no shut door from the wrong side. With the cords cut, no aim reaches a room behind a pull door. Hints finish every floor after any of 1,349 first balls. In the browser: the night of 76 and its Share, a browser with no clipboard, odd links, Back and Forward, three tabs that bowl in the same millisecond, and storage that's full or blocked. After a killed browser, no shift's ball or best was lost, even with several tabs opening at once. I measured the title and the plan at 21 screen sizes. I didn't listen to the sound, or try another browser.

### Bugs, worst first

1. **A double click on a dialog's button bowls a ball, which a shift can't take back.**
   - Input: at 1280 by 800, finish night 1, and double-click Same night again, with about 120 ms between the clicks.
   - Right: a fresh night 1, with no balls and every tip at 10, as one click gives. The player never aimed, and every ball counts.
   - Seen: the new shift has 1 ball, 3 woken, every tip at 9 and takings of −15. A double tap on a touch screen of 320 by 568 does it too, for −5. So do Next night, Begin shift, Keep playing and Keep night 1. The last two spoil the shift that the player has just chosen to keep. Back to the floors bowls on the ordinary floor.

2. **Stars that the card has announced are lost if the browser is killed.**
   - Input: in a fresh browser, finish floor 1 (1° right at 62, 39° left at 50) and floor 2 (4° left at 70, 4° right at 70). The card says "You have 6 of the hotel's 24 stars." Wait 10 seconds, kill the browser with SIGKILL, and open the game again.
   - Right: 6 stars. README.md says that a score is saved as soon as the last room is served, and a shift's balls do outlast the same kill.
   - Seen: floor 2 has no score, and nothing says so.

3. **After the browser is killed, a link opens the wrong night, or none.**
   - Input: finish night 1, and quit the browser. Start it again, press Next night, bowl two balls, and kill it. Then open `?night=42`.
   - Right: "Give up night 2 for night 42?", as README.md says.
   - Seen: I'm in night 2 with no question, and the address has become `?night=2`.
   - Likewise: in a fresh browser, open `?night=1`, finish it, press Back to the floors, and kill the browser a second later. `?night=1` should then begin a fresh shift, but shows the ordinary floor 1. `?night=2` says "Your shift on night 1 isn't over", though it is. No ball or best is lost in any of these.

4. **A ball from a shift that was erased is counted again in the next one.**
   - Input: in a fresh browser, open `?night=1` and bowl straight at 100. Leave that tab open, and clear the site's data (I used DevTools' command). The tab goes back to the ordinary floors. Open `?night=42` in a second tab.
   - Right: no balls, and 101, 102 and 104 at 10. A link gives a fresh shift, and a ball is never counted twice.
   - Seen: with nothing pressed, night 42 has 1 ball, 1 served and 2 woken, and the calls are 102 at 9, 104 at 9 and 101 at 10.

5. **On a phone held sideways, the lift covers the game's title.**
   - Input: the ordinary floors, on a touch screen of 667 by 375.
   - Right: the whole title. The owner asked for the same blemish to be mended at 320 wide.
   - Seen: floor 1's button hides the end of "Revolve". It overlaps at 653 and 700 wide too, but not at 640 or 736.

### For the owner to decide

README.md gives both of these as choices. In each, a link doesn't go "straight into a fresh shift", as the ticket asks.

- Finish night 1, and quit the browser with the card still open, as one might after Share. A friend's link to night 1, however much later, shows your old card with its 76. Should it begin a shift?
- Open `?night=5`, bowl nothing, and open `?night=6`. It asks whether to give up night 5, and warns that its takings won't be recorded. Should a shift with no balls give way without asking?
