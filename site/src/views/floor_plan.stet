// The whole floor, in layers from the carpet up.
import ../plan
import ../session
import ./doors { Leaves, Sweep }
import ./rooms { GuestRoom }
import ./scenery { Carpet, Walls }

pub view FloorPlan() {
  live layout = session.floor.plan
  live entries = session.night.ledger.entries

  <div class="stage">
    <svg viewBox="0 0 {plan.width} {plan.height}" role="img" aria-label="Floor plan">
      <Carpet plan={@layout}/>
      for entry in @entries key entry.room.number { <GuestRoom entry={entry}/> }
      for i, fitting in @layout.doors key i { <Sweep fitting={fitting}/> }
      <Walls plan={@layout}/>
      for i, door in session.night.doors key i { <Leaves door={door}/> }
    </svg>
  </div>
}
