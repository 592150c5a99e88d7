// The game that's being played.
import ./ball { Aim }
import ./floors { floors }
import ./forecast { extend_path }
import ./geometry { Vector }
import ./night { Event, Night, step_seconds }
import ./remarks

const first_aim = Aim { degrees: 0.0, power: 40 }

pub var level = 0
pub live floor = floors[@level]
pub var night = Night(floors[0].plan)
pub var aim = first_aim

// The path of the latest ball stays on the plan, to aim the next one by.
pub var trail: List<Vector> = []

// What has happened since the latest ball was bowled.
pub var events: List<Event> = []

data Visit { night: Night, events: List<Event> = [] }

// A floor that the bowler leaves is just as it was when they come back.
var parked = Map<Int, Visit>()

pub live can_bowl = @night.can_bowl()

pub live remark = if @night.phase == :rolling {
  "The ball is on its way…"
} else if @night.balls_bowled == 0 {
  "Press on the plan and drag to aim. Further is harder. Let go to bowl."
} else {
  remarks.remark(@night, @events)
}

pub fn go_to(wanted: Int) {
  if wanted == @level { return }
  @parked[@level] = Visit { night: @night, events: @events }
  @level = wanted
  visit = @parked.swap_remove(wanted) else Visit { night: Night(floors[wanted].plan) }
  @night = visit.night
  @events = visit.events
  @aim = first_aim
  @trail = []
}

pub fn set_aim(wanted: Aim) { @aim = wanted }

pub fn bowl() {
  if not @can_bowl { return }
  @trail = [@night.ball.place]
  @events = []
  @night.bowl(@aim)
}

task play_shot {
  run while @night.phase != :ready

  var last_frame = await Window.next_frame(), seconds_owed = 0.0
  loop {
    now = await Window.next_frame()

    // A hidden tab gets no frames, so a long gap counts as a short one.
    seconds_owed += min(now - last_frame, 100.0) / 1000.0 * pace()
    last_frame = now
    steps = (seconds_owed / step_seconds).to_int_clamped(0, 1000)
    seconds_owed -= F64(steps) * step_seconds
    advance(steps)
  }
}

// The dull end of a shot is played faster.
fn pace() -> F64 {
  if @night.phase == :rolling and @night.ball.speed() > 90.0 { 1.0 } else { 2.0 }
}

fn advance(steps: Int) {
  var news = List<Event>()
  for _ in 0..steps {
    @night.step(edit news)
    if @night.phase == :rolling { extend_path(edit @trail, @night.ball.place) }
  }

  @events.append(news)
}
