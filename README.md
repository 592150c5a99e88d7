# Push, Pull and Revolve

This is a game in a web page, drawn in SVG. Room service at this hotel goes by bowling ball, through eight floors of swinging, latching, linked and revolving doors. You can play the ordinary floors for stars, or work a night shift for tips.

The game is written in Stet, whose pages are experimental, and it has been tried only in Chromium.

## How to run it

You need Stet, and Node 22.15 or later. The tests also need Chromium.

    stet run --watch     # serves the game at http://127.0.0.1:8080
    stet test --scripts  # runs the tests, and the scripts in test/
    stet prove           # proves the claims
    stet release         # writes the site to site/dist

## Your first floor

Roll a ball onto the rug of every lit room, and let the other guests sleep. To aim, press on the plan and drag, and then let go to bowl. You can also use the sliders and the Bowl button, or the arrow keys and Space. A dotted line shows the shot to just past its first contact.

A new player starts on floor 1, where rooms 101 and 102 have ordered.

1. Set Aim to 1.0° right and Power to 62, and press Bowl. The porter says "Mme Duval thanks you for a croissant."
2. When the ball is back on its mat, set Aim to 39.0° left and Power to 50, and press Bowl.
3. A card says "Impeccable service" and "You have 3 of the hotel's 24 stars." Press Next floor to go on.

If you're stuck, Hint lines up a shot, and Take back undoes a ball.

## The rules

### Balls and guests

- Every ball starts from the same mat, and rolls until it stops or touches a rug. A ball on a rug serves a guest who's waiting, and wakes one who's asleep.
- A door bangs when it hits its stop or its frame hard enough, and nothing else bangs. The sound carries through walls, and wakes the sleepers who hear it.
- Each sleeper is counted as woken at most once.

### Doors

- A door never swings beyond its stop, and never opens from the wrong side by a direct push.
- Doors collide with the ball, and not with each other. They're hung so that no two can overlap.
- A hit that sets a linked door turning tugs its cord, which pulls another door open. A very feeble hit only takes up the slack. On a one-way door, the hit has to be a push that leaves it opening.
- A latch gives to an impact of its number or more. Impact is the ball's speed square to the door, on the same scale as power, and weak hits don't add up.
- Once its latch has given, a door falls open and stays open. All other doors spring back before the next ball.
- While its latch holds, a door is flush with its wall. Where the ball first touches decides which of them it hits, however hard it's bowled. On the wall there's no knock, and the ball rebounds as from the rest of that wall.
- If a latch is the first thing that a shot will meet, the forecast gives the impact and says whether the latch "gives" or "holds". That stands just above the latch's number, and both are drawn over the rest of the aim.

### The ordinary floors

- Every floor is open from the start, and one that you leave is just as it was when you come back.
- A floor has three stars: for serving every room, for waking nobody, and for keeping to par. Playing again never loses a star, and Hint, Take back and Start over cost none.
- Take back only ever returns a floor to a state that it was in, with its latches and its ledger. It undoes a ball or a Start over, and then goes on through the earlier ones.
- Start over leaves a fresh floor, and does nothing if no ball has been bowled. When it's undone, a ball that was still rolling doesn't come back. One that had stopped or reached a rug does, and its doors go on settling. A finished floor comes back without its card.
- The porter says that he has lined up a shot only while the angle and the power are the hint's. Otherwise he says what he did before the hint. A ball, Take back or Start over ends the hint.

### Playing a night shift

In a shift every ball counts from the moment it's bowled, and is never undone or counted twice. There's no Hint, Take back or Start over. A shift and the ordinary floors never change each other's latches, guests or scores.

- A night's number, from 1 to 9999, alone decides its ten calls. They come from three floors, at least two from each, and no room rings more than twice. Rooms 203, 204, 303, 402, 404, 603, 605, 702 and 704 never ring. A guest always orders the same dish.
- A shift begins on its first call's floor, with every latch holding and every guest asleep. Then, and after each shot, calls ring in order until three are waiting, and the desk lists them in that order. A call whose room is already waiting is passed over, and keeps its place.
- A tip starts at 10, and a ball on the rug earns it as it stands. Once the doors are still, every other waiting tip falls by 1, and a call that reaches 0 is missed. So every call ends exactly once, and its guest goes to sleep before new calls ring.
- A sleeper who's woken stays awake until they ring, and a waiting guest can't be woken. The takings are the tips earned, less 5 for each different guest woken.
- The lift goes to the night's three floors, between shots, and the aim stays as it is. A ball may be bowled where nobody waits.

### Beginning and ending a shift

- Night shift opens a picker, which offers the lowest night that isn't finished, or night 1 if they all are. There's one shift at a time, and while there's one to go back to, the button reads Resume shift.
- Leave shift or a reload finishes a shot at once, and you come back to the same floor.
- A shift that's under way is given up only if you agree, even if it has no balls, and then it records nothing. Once its last ball is bowled, it can't be given up.
- When all ten calls have ended, a card gives the totals and the night's best takings. The shift lasts until another begins or the card is closed, which returns to the ordinary floors. Escape, or a tap outside the card, closes it too.
- Share, on that card, copies "I took 76 on night 1 of Push, Pull and Revolve.", a space and the night's whole link. The figure is this shift's takings. The card then says "Copied.", or shows the text if the browser refused.

### A night's link

A night's link is the game's address with `?night=42` on the end, and with no other query and no `#`. It gives the same night as the picker does, and opening it changes no star and no best takings.

- If there's a shift of that night already, the link resumes it, or comes back to its card.
- If another night's shift is under way, the link asks whether to give it up. On a no, the game is as it would have been with no link. On a yes, other tabs that were in that shift follow into the new one.
- Otherwise the link goes straight into a fresh shift.
- Its number is read as the picker reads it. If that's refused, nothing starts, and the address drops it. The picker opens over any shift, with what the link had and a sentence about the range. If a shift is under way, a night that's typed there is treated as the link's.
- In a shift, the address is the link of the night on the screen, and on the ordinary floors it has no night. Neither change is a step for Back. An address with no night is left as it is until a shift is entered.

### Saving, and several tabs

- The browser saves each floor's best score, the shift, each night's best takings and the sound switch. An ordinary floor in progress lasts only until a reload.
- A score is saved as soon as the last room is served, and counts anyone whom that shot has yet to wake.
- After the browser is killed, the scores, the shift and every link are just as they are after a quit. That includes scores that an earlier version saved, once this one has opened. So the page shows nothing, and follows no link, until the browser's storage has answered or refused.
- If the browser can't save, the page says so, and what wasn't saved lasts only until a reload.
- All tabs share the shift, but each has its own floor, and leaves or resumes by itself. A new tab opens where you last were.
- Other tabs show a ball's result as soon as it's bowled, and the tab that bowled it does once the doors are still.
- If two tabs bowl at the same moment and one saves over the other, the lost ball is entered again, after the other. That needs its tab to be open still, and a call to be left.

### Keys, clicks and fingers

One press does one thing. It never also bowls a ball, or closes a card that came after it.

- When a click or a tap closes a dialog, another that begins within half a second and 40 pixels of it does nothing. Keys, presses elsewhere and later presses all work.
- A key, a finger or a mouse button that went down before a dialog opened does nothing to it, whether it repeats or is let go. A key that closes a dialog does no more, however long it's held.
- A held Space or Enter bowls one ball, and a held arrow goes on aiming.
- A pinch doesn't bowl. A second finger, on the plan or off it, calls the shot off and puts the aim back, and no new drag begins until every finger has lifted.
- After a click on the lift or on Sound, and whenever the help closes, the arrows aim and Space bowls. Someone who tabs to a control gets that control's keys.

### The screen and the sound

- Room numbers and names keep off the rug's border.
- On an upright phone of 320 by 568 or more, the whole plan shows without scrolling, and so do a shift's calls and takings. On a short phone, the floor's advice goes below the controls.
- On such a phone, the calls and takings stand where the floor's title was, and the title and Leave shift are below the desk. The page scrolls back to the plan on the way into or out of a shift.
- On a touch screen of 320 by 568, no button covers the game's title. On the shift's card, the four labels stand apart, and all the buttons show without scrolling.
- The sound never adds up to more than full volume. Notes that would pass it are turned down as they start, and any others are played as they are.

## Known limits

- If the site's data is cleared with a tab open, that tab's last ball can be entered in the next shift that another tab begins.
- On a touch screen of 667 by 375, the lift covers the end of the game's title.
- At 568 by 320 the aim and the power overlap, and at 320 by 568 they run together.
- With forced colors, the lift shows solid stars on floors that have none.
- A door without a latch has rounded ends, so a ball at its joint can rebound at a slant.
- The page stays blank if the browser's storage never answers. There's no time limit, since opening any sooner could show a shift that's out of date.

## What's proved, and what's only tested

The proofs cover the rules' own code, for any floor plan, except where it panics or never ends. These are proved of a floor, and in a shift they hold within each shot:

- A door is always between its stops, though a revolving door has none.
- Unless its latch has given, a shut door opens only for a knock on it, or on a door that holds its cord. A knock on a one-way door's wrong side neither opens it nor pulls its cord.
- A latch gives exactly when it's knocked from the push side with enough impact, which is the speed square to the door, rounded down. Until then its door stays shut, even to a cord, and no shot latches it again.
- Whenever a ball is put out, every door is still: wide open if its latch has given, and otherwise shut.
- A door bangs exactly when it hits a stop or its frame at a set speed or more.
- A guest is served exactly when their room takes in the ball, which has to touch the rug. A sleeper is woken exactly by that or by a bang within earshot, and is counted once.
- One Take back brings back the floor as it was before the last ball or Start over, less any ball that was rolling.
- The porter would still approve of his hint on the floor as it now stands.
- Entering a score never loses a star.

The geometry and the motion that feed those rules are only tested: what the ball touches and from which side, which way is square to a door, how fast a door swings, who is in earshot, and that doors do open and come to rest. So are going back through several steps, and that a hint helps and wakes nobody.

These are proved of a shift's books:

- Each ball serves the waiting call whose room it reached, and the others lose 1 or are missed. An ended call stays so, and until all have ended, somebody is waiting.
- At most three calls wait, no two in one room, and each starts at 10. A call is held up only by three others, or by its own room.
- The takings are the tips, less 5 for each different guest whom an entered ball woke.
- Entering a ball keeps the earlier ones, and no ball is listed twice. A shift that's under way has to be given up before another can begin.
- A finished shift leaves a best of at least its takings. No best is lost or lowered, and a new one is a finished shift's takings.

Working out which room a ball reached and whom it woke is only tested. So are each night's calls and their order, carrying latches and guests from shot to shot, asking before a shift is given up, and keeping a shift apart from the ordinary floors.

All the other rules are only tested, including links, saving, tabs, presses, the volume and all that the page shows. The tests also check that every shot ends and passes through nothing solid, that a pull door needs its cord, that every room that rings can be reached, and that each floor can be done in par and by hints. That a cord leads to a door is checked whenever it's pulled.

No test hears the synthesizer, and the browser's refusal to copy is faked. Opening after a kill relies on Stet restoring saves before it answers a request for a file. Its guide doesn't promise that, so the scripts in test/ check it in a real Chromium.

## The code

The code is in site/src. app.stet lays out the page, and the rest of the drawing is in views/.

These files have the rules, and no vars or views:

- `geometry`, `plan` and `fittings` describe a floor. `floors`, `lower_floors` and `upper_floors` have the eight, each with a route that sets its par and supplies its hints.
- `alley` is one floor in play, built from `door`, `ball` and `ledger`. `visit` adds the aim, hints and Take back, and `score` has the stars.
- `roster` has each night's calls, `shift` a shift's books, `rounds` what a ball does to them, and `logbook` all that's saved of them.
- `forecast`, `remarks`, `notes` and `mixer` work out the dotted line, the porter's words and the sounds.

These have the page's state:

- `session` chooses between the two ways of playing, and `way` has what they share.
- `ordinary` plays the ordinary floors, and `progress` saves their stars.
- `duty` plays a shift, `replay` shows its shot, and `post` knows where the bowler is.
- `changeover` decides when a shift begins or is dropped, and `bookkeeper` saves it. The compiler checks that nothing else asks for either.
- `opening` waits for the saves, `link` keeps the address, and `picker` chooses a night.
- `commands` has the keys, `gesture` the drag, `presses` the rules for one press, and `focus` the care of the focus.
- `sound` and `copier` reach the synthesizer and the clipboard.

The tests are in the .tests files, and playing.tests has the helpers that the page's tests share. The Node scripts in test/ do what a page test can't, such as killing the browser. Four checkers are kept apart from the code that they check, so that one slip can't change both: alley_terms.stet, watching.tests, `Model` in shift.tests and `leaves_of` in app.tests.

The page uses Stet's look, icons, dialog, tabs, tooltips, shortcuts and undo. It leaves three parts that might have fitted. The ledger and the waiting calls are short lists with nothing to sort or filter, so neither is a data_table. The plan isn't zoomable, because a drag on it aims. The porter's remark isn't a toast, because it has to stay while the next shot is aimed, and nor is "Copied.", which belongs on the card.
