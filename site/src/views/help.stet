// How to play, with a key to the doors.
import widgets/dialog
import widgets/shortcuts
import ../commands
import ../plan { DoorKind }
import ../shift { cost_of_waking, full_tip }

table describe(kind: DoorKind) -> (Str, Str) {
  :push      => ("Push", "Opens one way, through its dotted arc, and springs shut.")
  :swing     => ("Swing", "Opens from either side.")
  :latched   => ("Latched", "Gives to an impact of its number or more, and then stays open.")
  :pull      => ("Pull", "Opens only toward the ball, when its cord is tugged.")
  :linked    => ("Linked", "Is heavy enough to rebound from, and tugs a cord when it's hit.")
  :revolving => ("Revolving", "Turns either way, and never bangs.")
}

pub view Help(on.close) {
  <dialog.Dialog class="help" aria-label="How to play" on.close={on.close()}>
    <h2 tabindex="-1" autofocus>"How to play"</h2>
    <p>
      "Roll a ball onto the rug of every lit room. Press on the plan and drag to aim, then let go. To call the shot off, drag back to the ball."
    </p>
    <p>
      "A door that's flung against its stop bangs, and wakes each sleeper inside the ring. Earn a star for serving every room, one for waking nobody, and one for using no more balls than par."
    </p>
    <div class="keys">
      <ul>
        for kind in DoorKind.all {
          <li class="kind-{kind.name}"><b>{describe(kind).0}</b> " {describe(kind).1}"</li>
        }
      </ul>
      <shortcuts.Sheet commands={commands.available}/>
    </div>
    <h3>"The night shift"</h3>
    <p>
      "Press Night shift and choose a night. Its ten calls come from three floors, and up to three wait at once. A ball on a caller's rug earns their tip, which starts at {full_tip}. Each ball takes 1 from every other waiting tip, on all floors, and a call that reaches 0 is missed."
    </p>
    <p>
      "Each guest you wake costs {cost_of_waking}, once in a shift. The lift is free between shots, and a latch that has given stays open. There's no Hint, Take back or Start over, and a ball counts as soon as it's bowled. You can leave and resume later. Finish a night to save your best takings."
    </p>
    <p>
      "Every night has a link, which is the game's address with ?night=42 on the end for night 42. During a shift it's in the address bar, to copy or bookmark. When the shift ends, Share copies it with your takings, so that you can dare a friend to beat them."
    </p>
    <footer><button class="primary" on.click={on.close()}>"Back to the corridor"</button></footer>
  </dialog.Dialog>
}
