// The whole floor, in layers from the carpet up.
import ../duty
import ../gesture
import ../plan
import ../session
import ./doors { Cord, Latch, Leaves, Sweep }
import ./marks { Marks }
import ./rooms { GuestRoom }
import ./scenery { Carpet, Walls }
import ./shot { AimGuide, BowlingBall, Trail }

pub view FloorPlan() {
  live layout = session.floor.plan
  live entries = session.alley.ledger.entries

  <div
    class="stage"
    class.ready={session.can_bowl}
    on.pointerdown={gesture.press(event)}
    on.pointermove={gesture.follow(event)}
    on.pointerup={gesture.release(event)}
    on.pointercancel={gesture.call_off()}
  >
    <svg
      viewBox="0 0 {plan.width} {plan.height}"
      role="img"
      aria-label="Floor plan"
      key={(duty.is_on, session.level)}
    >
      <Carpet plan={@layout}/>
      for entry in @entries key entry.room.number {
        <GuestRoom entry={entry} tip={duty.shift?.tip_at(entry.room.number)}/>
      }
      for i, fitting in @layout.doors key i { <Sweep fitting={fitting} kind={@layout.kind_of(i)}/> }
      <Trail/>
      <Walls plan={@layout}/>
      for i, door in session.alley.doors key i {
        if door.fitting.cord is some(linked) {
          <Cord from={door} to={session.alley.doors[linked]}/>
        }
      }
      for i, door in session.alley.doors key i { <Leaves door={door} kind={@layout.kind_of(i)}/> }
      <Marks events={session.events} fittings={@layout.doors}/>
      if session.can_bowl { <AimGuide/> }
      for i, door in session.alley.doors key i {
        if door.is_latched and door.fitting.latch is some(strength) {
          <Latch fitting={door.fitting} strength={strength}/>
        }
      }
      <BowlingBall ball={session.alley.ball} is_spent={session.alley.phase is :settling(_)}/>
    </svg>
  </div>
}
