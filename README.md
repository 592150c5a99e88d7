# Push, Pull and Revolve

A game in a web page, drawn in SVG. Room service at this hotel goes by bowling ball, through eight floors of swinging, latching, linked and revolving doors. It's written in Stet, whose pages are experimental, and it has been tried only in Chromium.

Roll a ball onto the rug of every lit room. Press on the plan and drag to aim, and let go to bowl, or use the sliders, or the arrow keys and Space. A dotted line shows the shot to just past its first contact. A floor has three stars: for serving every room, for waking nobody, and for keeping to par. Night shift is a second way to play, for tips, and each of its nights has a link to share.

    stet run --watch    # serves it at http://127.0.0.1:8080, and needs Node 22.15 or later
    stet test --scripts # runs the tests, some of them in Chromium, and the scripts that kill one
    stet prove          # proves the claims
    stet release        # writes the site to site/dist

## The rules, and what's proved

The proofs, here and for the night shift, are about the rules alone. They don't cover the page, what the browser saves and loads, or code that panics or never ends.

This table holds for any floor plan. In a night shift it holds within each shot. Carrying the latches and guests over from one shot to the next is only tested there.

| Rule | Proved | Only tested |
|-|-|-|
| A door never swings beyond its stop. | Every door's angle is always between its stops. A revolving door has none. | That a door is drawn at the angle that it really has, and that no door's arc crosses a wall. |
| A door never opens from the wrong side by a direct push. | Unless its latch has given, a shut door stays shut until the ball knocks it, or knocks a door that holds its cord. A knock on the wrong side of a one-way door doesn't open it, doesn't pull its cord, and doesn't speed its opening if it's ajar. A one-way door that's closing doesn't pull its cord. | Working out which side the ball is on, and that a push from the right side, or a cord, does open the door. |
| Impact strength decides whether a latch gives. | In every step of a shot, a latch gives exactly when its door is knocked from the push side with an impact of its strength or more. Until then the door stays shut, even to a cord. Wherever a ball knocks a door that's still latched, the impact is its speed square to that door, rounded down. | That a ball which reaches a door knocks it, working out which way is square to the door, and whether a ball at the joint hits the door or the wall. |
| Latched doors keep their state between shots. | Whenever a ball is put out, every door is still: wide open if its latch has given, and otherwise shut. Nothing moves between shots, bowling and hints leave the doors as they were, and no step of a shot catches a latch again. | That the doors do come to rest, and coming back to a floor. |
| Take back only returns a floor to a state that it was in. | After a ball, Take back brings back the floor as it was before that ball. After Start over, it brings back the floor that was cleared, less any ball that was still rolling. A hint doesn't change what comes back. With no ball bowled, Start over changes nothing. | Going back through several steps, that Start over leaves a fresh floor, and that no card comes back. |
| Each sleeper is counted as woken at most once. | A guest who's been woken or served keeps that entry through every later step. Each sleeper is either still asleep or counted once. | That the page shows this count. |
| A bang wakes the sleepers who hear it. | A door bangs exactly when it hits a stop or its frame with its tip at a set speed or more, even once the ball is out of play. A sleeper is woken exactly when a bang is within earshot or their room takes in the ball. | How fast a door swings, where its bang is, how far that carries, and who is within that reach. |
| A room is served by a ball on its rug. | A waiting guest is served exactly when their room takes in the ball. A room takes in only a ball that touches its rug, and a ball that touches a rug rolls no further. The orders are complete exactly when all have been served. | Working out whether the ball touches a rug, and that it's the rug that's drawn. |
| The porter vouches only for his own shot. | A hint is never out of date: the porter would still approve of it on the floor as it now stands. | That he has a hint to give, that he approves only of a shot which helps and wakes nobody, and that he speaks of it only while the aim is the hint's. |
| Playing again never loses a star. | Entering a score leaves that floor with the greater number of stars, and the others unchanged. | That a finished floor's score is entered, saving it in the browser from one tab or two, keeping it through a kill or from an earlier version, and that no two floors share a title. |

That a cord leads to a door that exists is tested for the eight floors, and checked whenever it's pulled.

These are tested, and not proved: every shot ends; a ball passes through no wall, palm or door, whether that's shut, open, swinging or revolving; every outline on the plan is wall or doorway; no two doors can meet; a door whose cord is tugged is seen to open; no room with a pull door can be reached with the cords cut; each floor can be done in par without waking anyone, and hints finish it whatever was bowled before; the mixer keeps the sound within full volume; and all that the page shows and does. No test hears the synthesizer itself.

## What the brief left open

- Every ball starts from the same mat, and its shot is over when it stops or touches a rug. A ball that touches a sleeper's rug wakes them.
- Impact is the speed square to the door, on the same scale as power. Weak hits don't add up.
- While its latch holds, a door is flush with its wall. Where the ball first touches decides which of them it hits, however hard it's bowled. On the wall there's no knock, and it rebounds as from the rest of that wall.
- If a latch is the first thing that a shot will meet, the forecast gives the impact and says whether the latch "gives" or "holds". That stands just above the latch's number, and both are drawn over the rest of the aim.
- Once a latch has given, its door falls open and stays open. All other doors spring back before the next ball.
- Only a door that hits its stop or its frame makes a bang, which carries through walls.
- A cord is tugged by a hit that sets its door turning, though a very feeble one only takes up the slack. If that's a one-way door, the hit has to be a push that leaves it opening.
- Doors collide with the ball, and not with each other. They're hung so that no two on a floor can overlap, at any angles that they can reach.
- Take back and Start over put back the latches and the ledger too. Neither they nor hints cost a star, and every floor is open from the start.
- Take back undoes Start over, and then goes on through the earlier balls. It only ever returns a floor to a state that it was in. A ball that was still rolling doesn't come back. One that had stopped or reached a rug does, and its doors go on settling. A finished floor comes back without its card. With no ball bowled, Start over does nothing.
- The porter says that he has lined up a shot only while the angle and the power are the hint's, and otherwise what he said before the hint. A ball, Take back or Start over ends the hint.
- After a click on the lift or on Sound, and whenever the help closes, the arrows aim and Space bowls. Someone who tabs to a control gets that control's keys.
- On an upright phone of 320 by 568 or more, every floor shows its whole plan without scrolling. On a short one, the floor's advice goes below the controls.
- The sound never adds up to more than full volume. Notes that would pass it are turned down as they start, and any others are played as they are.
- Best scores and the sound switch are saved. A score is saved as soon as the last room is served, and counts anyone whom that shot has yet to wake. It outlasts a browser that's killed, and so do scores that an earlier version saved, once this one has opened. A floor in progress lasts until the page is reloaded.

## The night shift

This is a second way to play, in which every ball counts. Three rules always hold:

- Every call ends exactly once, served or missed, and the takings are the tips earned less 5 for each different guest woken.
- A ball bowled in a shift is never undone or counted twice.
- A shift and the ordinary floors never change each other's latches, guests or scores.

The owner gave these too:

- A night's number, from 1 to 9999, alone decides its ten calls. They come from three floors, at least two from each, and no room rings more than twice. Rooms 203, 204, 303, 402, 404, 603, 605, 702 and 704 never ring. Night shift offers the lowest night that isn't finished.
- A shift begins on its first call's floor, with every latch holding and every guest asleep. Then, and after each shot, calls ring in order until three are waiting. One whose room is already waiting is passed over, and keeps its place.
- A tip starts at 10, and a ball on the rug earns it as it stands. Once the doors are still, every other waiting tip falls by 1, and a call that reaches 0 is missed. Guests who were served or missed go to sleep, and then new calls ring.
- A sleeper who's woken stays awake until they ring, and costs 5 once in a shift. A waiting guest can't be woken.
- The lift goes to the night's three floors, between shots. A ball may be bowled where nobody waits, and a latch that has given stays open all shift. There's no Hint, Take back or Start over.
- A ball counts from the moment it's bowled, so a reload or Leave shift finishes its shot. A reload returns to the same floor. There's one shift at a time, shared by all tabs. Give up asks first, and records nothing.
- When all ten calls have ended, a card gives the totals and the night's best takings, which are saved. Escape, or a tap outside it, closes the card.
- On an upright phone of 320 by 568 or more, the waiting calls, the takings and the whole plan show without scrolling. In both ways of playing, room numbers and names keep off the rug's border.

And these were left open:

- While there's a shift to go back to, Night shift reads Resume shift. A finished shift lasts until its card is closed, which returns to the ordinary floors. Once its last ball is bowled, it can't be given up.
- Each tab has its own floor, and leaves or resumes by itself. A new tab opens where the bowler last was. Other tabs show a ball's result as soon as it's bowled, and the tab that bowled it does once the doors are still.
- The aim stays as it is from floor to floor. Waiting calls are listed in the order that they rang.
- A guest always orders the same dish. With every night finished, night 1 is offered.
- On an upright phone, the calls and takings stand where the floor's title was. The title and Leave shift are below the desk, and the page scrolls back to the plan on the way into or out of a shift.
- If two tabs bowl at the same moment and one saves over the other, the lost ball is entered again, after the other, so long as its tab is still open and a call is left. If the browser can't save, the page says so, and what wasn't saved lasts only until a reload.

| Rule | Proved | Only tested |
|-|-|-|
| Every call ends exactly once. | With each ball that's entered, a waiting call is served at its tip if the ball reached its room, and otherwise loses 1 or is missed. A call that has ended stays so. The shift is over exactly when all are served or missed, and until then somebody is waiting. | Working out which room a ball reached, and that a ball can reach every room that rings. |
| Calls ring until three are waiting. | At most three wait, no two in one room, and each starts at 10. A call that hasn't rung is held up by three others, or by its own room. | That they ring in order, that a new shift starts fresh with its night's calls, and each night's list, for all 9999. |
| The takings are the tips less 5 for each different guest woken. | That sum, and that the guests who are charged for are exactly those whom an entered ball woke. Nobody who's waiting is also listed as awake. | Working out whom a ball woke, and who sleeps or stays awake afterward. |
| A ball is never undone or counted twice. | Entering a ball adds it after the earlier ones or changes nothing, and no shift lists a ball twice. A shift that's under way has to be given up before another can begin. | That a ball is entered and saved as it's bowled, and only in its own shift. That a shift is given up only when the bowler agrees. Reloads, leaving, and tabs that bowl at once. |
| A night's best is kept. | The ball that ends a shift leaves a best of at least its takings. No best is lost or lowered, and a new one is a finished shift's takings. Beginning a shift, giving it up or closing its card changes none. | Saving and loading it, and which night is offered. |
| A shift and the ordinary floors leave each other alone. | Nothing. They're separate values, saved under separate keys. | All of it. |

## A night's link

A night's link is the game's address with `?night=42` on the end. Three rules always hold:

- A night opened by its link has the same calls, and plays the same, as one begun from the picker.
- The link in the address, and the one that Share copies, name the night that's on the screen.
- Opening a link changes no star and no best takings.

The owner gave these too:

- A link goes straight into a fresh shift. Its number is read as the picker reads it. If that's refused, nothing starts, and the picker opens with its sentence about the range.
- A finished shift's own link comes back to its card, until that's closed. A link asks before it replaces a shift that's under way, even one with no balls.
- After the browser is killed, a link does just what it does after an ordinary quit.
- In a shift, the address is that night's link, and on the ordinary floors it has no night. Neither change is a step for Back.
- Share, on the card that ends a shift, copies "I took 76 on night 1 of Push, Pull and Revolve.", a space and the whole link. The figure is this shift's takings. The card then says "Copied.", or shows the text if the browser refused.
- On a touch screen of 320 by 568, no button covers the game's title, the card's four labels stand apart, and all its buttons show without scrolling.

And these were left open:

- A link never replaces a shift that's under way by itself, since a ball is never undone and Give up asks first. A link to that shift's night resumes it, which is also what a reload does. A link to another night asks whether to give the shift up, and on a no, the game is as it would have been with no link. On a yes, other tabs that were in the shift follow into the new one.
- If a shift is finished, another night's link begins at once, as Next night would, since the best is already saved.
- The picker shows what a refused link had for its night, and the address drops that at once. It opens over any shift, and a night that's typed there is then treated as the link's.
- The page shows nothing, and follows no link, until the browser's storage has answered or refused, which takes a moment. There's no time limit, since opening any sooner could show a shift that's out of date.
- A night's link has nothing else after the `?`, and no `#`. An address with no night is left as it is until a shift is entered.

Nothing is proved of links themselves. They rely on the shift's proved rule that beginning a shift, or giving one up, changes no best. The rest is only tested: reading the link, that it gives the same night as the picker, that it asks before replacing a shift, the stars, the address, Back, Share, and opening after a kill. That last relies on Stet putting back what a kill took before it answers a request for a file, which its guide doesn't promise, so the scripts in test/ check it in a real Chromium. The tests fake the browser's refusal to copy.

## One press does one thing

A press never also bowls a ball, or closes a card that came after it. Nothing is proved of this, and all of it is tested.

- When a click or a tap closes a dialog, another that begins within half a second and 40 pixels of it does nothing, whatever is there. Keys, presses elsewhere and later presses all work.
- A key, a finger or a mouse button that went down before a dialog opened does nothing to it, whether it repeats or is let go. A key that closes a dialog does no more, however long it's held.
- Space and Enter bowl only as they go down, so holding one never bowls another ball. A held arrow goes on aiming.
- A pinch doesn't bowl. A second finger, on the plan or off it, calls the shot off and puts the aim back, and no new drag begins until every finger has lifted.

## Known limits

- If the site's data is cleared with a tab open, that tab's last ball can be entered in the next shift that another tab begins.
- On a touch screen of 667 by 375, the lift covers the end of the game's title.
- At 568 by 320 the aim and the power overlap, and at 320 by 568 they run together.
- With forced colors, the lift shows solid stars on floors that have none.
- A door without a latch has rounded ends, so a ball at its joint can rebound at a slant.
- The page stays blank if the browser's storage never answers.

## The code

It's all in site/src, apart from the scripts in test/, which are for Node. The rules have no vars or views: door, ball, ledger, alley, visit, score and mixer, and for the night shift, roster, shift, rounds and logbook. An Alley is one floor in play. The terms that its claims use are in alley_terms, and watching.tests follows a shot step by step, apart from the code for collisions. The floors are in lower_floors and upper_floors, each with a route that sets its par and supplies its hints. The page's state is in opening, session, duty (for the shift), link (for the address), gesture, presses and progress, and its drawing is in views/.

The page uses Stet's look, icons, dialog, tabs, tooltips, shortcuts and undo. It leaves three parts that might have fitted. The ledger and the waiting calls are short lists with nothing to sort or filter, so neither is a data_table. The plan isn't zoomable, because a drag on it aims. And the porter's remark isn't a toast, because it has to stay while the next shot is aimed. Nor is "Copied.", which belongs on the card.
