// Aiming by pressing on the plan, dragging, and letting go. presses.stet calls off a pinch.
import ./ball { Aim }
import ./geometry { Vector, point }
import ./plan
import ./session

// The pointer is this far from the ball for each point of power.
pub const reach_per_point = 6.0

// Letting go this close to the ball calls the shot off.
pub const mat_radius = 34.0

data Drag { pointer: Int, aim_before: Aim, is_on_mat: Bool = false }

var drag: Drag? = none

pub live is_calling_off = @drag?.is_on_mat else false

pub fn press(event: PointerEvent) {
  if event.button != 0 or @drag is not none or not session.can_bowl { return }
  @drag = Drag { pointer: event.id, aim_before: session.aim }
  follow(event)
}

pub fn follow(event: PointerEvent) {
  held = @drag else return
  if held.pointer != event.id { return }
  offset = place_on_plan(event) - session.floor.plan.start
  @drag = Drag { ..held, is_on_mat: offset.length() < mat_radius }
  session.make(:set_aim(Aim.nearest(offset.degrees(), offset.length() / reach_per_point)))
}

pub fn release(event: PointerEvent) {
  if @drag?.pointer != event.id { return }
  bowl()
}

// Bowls the shot that's showing, which ends any drag.
pub fn bowl() {
  if @is_calling_off { return call_off() }
  @drag = none
  session.make(:bowl)
}

pub fn call_off() {
  if @drag.take() is some(held) { session.make(:set_aim(held.aim_before)) }
}

// A button that's let go in another window is never reported.
task call_off_on_leaving {
  loop {
    await Window.wait_for(["blur"])
    call_off()
  }
}

// On a tall screen, floor_plan.css stands the plan on end, with the bowler at the bottom.
fn place_on_plan(event: PointerEvent) -> Vector {
  if event.height > event.width {
    point(event.height - event.y, event.x) * (plan.width / event.height)
  } else {
    point(event.x, event.y) * (plan.width / event.width)
  }
}
