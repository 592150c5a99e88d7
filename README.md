# Push, Pull and Revolve

A game in a web page, drawn in SVG. Room service at this hotel goes by bowling ball, through eight floors of swinging, latching, linked and revolving doors. It's written in Stet, whose pages are experimental, and it has been tried only in Chromium.

Roll a ball onto the rug of every lit room. Press on the plan and drag to aim, and let go to bowl, or use the sliders, or the arrow keys and Space. A dotted line shows the shot to just past its first contact. A floor has three stars: for serving every room, for waking nobody, and for keeping to par.

    stet run --watch    # serves it at http://127.0.0.1:8080, and needs Node 22.15 or later
    stet test           # runs the tests, some of them in Chromium
    stet prove          # proves the claims
    stet release        # writes the site to site/dist

## The rules, and what's proved

| Rule | Proved | Only tested |
|-|-|-|
| A door never swings beyond its stop. | Every door's angle is always between its stops. A revolving door has none. | That no door's arc crosses a wall. |
| A door never opens from the wrong side by a direct push. | A ball on the pull side of a shut one-way door changes nothing about it, and such a blow never speeds the opening of one that's ajar. A door at rest doesn't move by itself. | Working out which side the ball is on, and that a push from the right side does open it. |
| Impact strength decides whether a latch gives. | A latch gives exactly when a blow from the push side has an impact of its strength or more. Until then the door stays shut, even to a cord. | Working out the impact from the ball's motion. |
| Latched doors keep their state between shots. | Bowling leaves the doors as they were, nothing moves between shots, and no step of a shot catches a latch again. | That the door then falls open to its stop. |
| Each sleeper is counted as woken at most once. | A guest who's been woken or served keeps that entry through every later step, and the count never exceeds the sleepers. A bang wakes exactly the sleepers who hear it. | When a door bangs, and who is within its reach. |
| Playing again never loses a star. | Entering a score leaves that floor with the greater number of stars, and the others unchanged. | Saving it in the browser. |

These are tested, and not proved: every shot ends, and passes no wall or shut door; no room with a pull door can be reached with the cords cut; each floor can be done in par without waking anyone, and hints finish it whatever was bowled before; and all that the page shows and does. Nobody has listened to the sound.

## What the brief left open

- Every ball starts from the same mat, and its shot is over when it stops or touches a rug. A ball that touches a sleeper's rug wakes them.
- Impact is the speed square to the door, on the same scale as power. Weak hits don't add up.
- Once a latch has given, its door falls open and stays open. All other doors spring back before the next ball.
- Only a door that hits its stop or its frame makes a bang, which carries through walls.
- Doors collide with the ball, and not with each other.
- Take back and Start over put back the latches and the ledger too. Neither they nor hints cost a star, and every floor is open from the start.
- Best scores and the sound switch are saved. A floor in progress lasts until the page is reloaded.

## The code

It's all in site/src. The rules have no vars or views: door, ball, ledger, night, visit and score. The floors are in lower_floors and upper_floors, each with a route that sets its par and supplies its hints. The page's state is in session, gesture and progress, and its drawing is in views/.

The page uses Stet's look, icons, dialog, tabs, tooltips, shortcuts and undo. It leaves three parts that might have fitted. The ledger is a short list with nothing to sort or filter, so it isn't a data_table. The plan isn't zoomable, because a drag on it aims. And the porter's remark isn't a toast, because it has to stay while the next shot is aimed.
