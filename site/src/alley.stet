// One floor in play, with its doors, its guests and the ball. Balls go one at a time, until every
// order is delivered.
import ./ball { Aim, Ball, Knock }
import ./door { Door, Fitting, Side }
import ./geometry { Line, Vector }
import ./ledger { Bang, Ledger }
import ./plan { Plan, Room }

part alley_terms

// Time goes in fixed steps, so a shot comes out the same on every screen. A step is short enough
// that a ball can't jump a wall.
pub const step_seconds: F64 = 1.0 / 240.0
pub const palm_radius = 20.0

// A cord is geared, so the door that it pulls moves faster than the one that was hit, up to a
// speed at which the cord slips. Anything slower than the slowest tug only takes up the slack,
// since it wouldn't open a door far enough to see.
const cord_gearing = 30.0
const slowest_tug = 0.6
const fastest_tug = 11.0

// A door whose tip is slower than this makes no bang.
const softest_bang = 90.0
const longest_reach = 380.0

// A ball that's slower than this has stopped.
const stopping_speed = 5.0

// A ball that has arrived glides to the guest at a speed of this many times the distance left.
const glide_rate = 4.0

// The next ball waits at least this many seconds, so that the bowler sees where the last one ended.
const shortest_pause = 0.9

// While the doors settle, the ball is out of play. `room` is the one that took it in, if any.
pub type Phase = ready | rolling | settling(room: Int?)

// Doors and rooms are given by their positions in the plan.
pub type Event =
  | bump(speed: F64)
  | knock(door: Int, knock: Knock)
  | tug(door: Int)
  | bang(Bang)
  | arrival(room: Int)

pub type Alley {
  pub readonly plan: Plan,
  walls: List<Line>,
  pub readonly doors: List<Door>,
  pub readonly ledger: Ledger,
  pub readonly ball: Ball,
  pub readonly balls_bowled: Int = 0,
  pub readonly phase: Phase = :ready,
  pause: F64 = 0.0,
  // In a night shift, balls are bowled even where nobody is waiting.
  is_in_shift: Bool = false,
}
  // The doors and the guests are the plan's, in its order.
  claim @doors.size == @plan.doors.size
    and every i, door in @doors { identical(door.fitting, @plan.doors[i]) }
  claim @ledger.entries.size == @plan.rooms.size
    and every i, entry in @ledger.entries { identical(entry.room, @plan.rooms[i]) }
  // Whenever a ball is put out, it's on the mat and every door is still. A door whose latch has
  // given is wide open, and any other is shut.
  claim if @phase == :ready {
    identical(@ball, Ball { place: @plan.start }) and every door in @doors {
      door.spin == 0.0 and door.angle == (if door.has_given() { door.fitting.stop } else { 0.0 })
    }
  }

pub fn Alley.new(plan: Plan) -> Alley {
  claim identical(result.plan, plan) and result.phase == :ready and result.balls_bowled == 0
  claim every door in result.doors { not door.has_given() }
  claim every entry in result.ledger.entries { entry.status is :waiting | :asleep }

  Alley {
    plan,
    walls: plan.walls(),
    doors: plan.doors.map(fitting => Door(fitting)),
    ledger: Ledger(plan.rooms),
    ball: Ball { place: plan.start },
  }
}

// A floor partway through a night shift. `given` has the doors whose latches have given, and
// `awake` the rooms whose sleepers have been woken.
pub fn Alley.in_shift(plan: Plan, given: [Int], awake: [Int]) -> Alley {
  var alley = Alley { ..Alley(plan), is_in_shift: true }
  for i, fitting in plan.doors {
    if given.has(i) and fitting.latch is not none { alley.doors[i] = Door.fallen_open(fitting) }
  }

  for i in 0..plan.rooms.size {
    if awake.has(i) { alley.ledger.wake_before_play(i) }
  }

  alley
}

pub fn Alley.can_bowl(self) -> Bool { @phase == :ready and not @is_over() }

pub fn Alley.is_over(self) -> Bool {
  @phase == :ready and @ledger.is_complete() and not @is_in_shift
}

// Sends a ball off, unless one is in play or there's nothing left to deliver.
pub fn Alley.bowl(edit self, aim: Aim) {
  // A new ball finds the doors and the ledger just as the last one left them.
  claim identical(@doors, old @doors) and identical(@ledger, old @ledger)
  claim @balls_bowled == old @balls_bowled + (if old @can_bowl() { 1 } else { 0 })

  if not @can_bowl() { return }
  @ball = Ball.bowled(@plan.start, aim)
  @balls_bowled += 1
  @phase = :rolling
  @pause = shortest_pause
}

// Moves everything on by one step, and adds what happened to `events`.
pub fn Alley.step(edit self, edit events: List<Event>) {
  claim @ledger.follows(old @ledger) and keeps_latches(@doors, old @doors)
  claim @balls_bowled == old @balls_bowled and identical(@plan, old @plan)
  claim adds_to(events, old events)

  // Nothing changes between shots.
  claim if old @phase == :ready { identical(self, old self) }

  // A shut door opens only for a push from its right side, or for one on the door that holds its
  // cord. A latch gives just when it's pushed with an impact of its strength or more.
  claim opens_for_cause(events, old events.size, self, old @doors)
  claim gives_by_impact(events, old events.size, @doors, old @doors)

  // Only a ball in play knocks on a door, or opens one.
  claim if old @phase != :rolling {
    every k in old events.size..events.size { events[k] is :bang(_) }
  }

  // A door bangs just when it slams, whether or not the ball is still in play.
  claim reports_bangs(events, old events.size, @doors, old @doors)

  // A sleeper is woken just by a bang within earshot or a ball in the room, and a guest who's
  // waiting is served just by a ball in the room.
  claim every i, before in old @ledger.entries {
    is_startled = hears_bang(events, old events.size, before.room)
    has_ball = old @phase == :rolling and @phase == :settling(i)
    @ledger.entries[i].status == match before.status {
      :asleep if has_ball or is_startled => :woken(@balls_bowled)
      :waiting if has_ball => :served(@balls_bowled)
      else => before.status
    }
  }

  // A room takes in only a ball that touches its rug, and no ball rolls on over a rug.
  claim if old @phase == :rolling {
    match @phase {
      :settling(some(room)) =>
        0 <= room < @plan.rooms.size and @ball.touches(@plan.rooms[room].rug())
      else => @phase != :ready and every room in @plan.rooms { not @ball.touches(room.rug()) }
    }
  }

  if @phase == :ready { return }
  @swing_doors(edit events)
  match @phase {
    :settling(room) => @settle(room)
    else => @roll(edit events)
  }
}

// Bowls a ball, and returns all that happens until the next can be bowled.
pub fn Alley.play(edit self, aim: Aim) -> List<Event> {
  claim @phase == :ready
  claim @ledger.follows(old @ledger) and keeps_latches(@doors, old @doors)

  @bowl(aim)
  @play_out()
}

// Plays the rest of the shot at once, and returns what happens in it.
pub fn Alley.play_out(edit self) -> List<Event> {
  claim @phase == :ready and @balls_bowled == old @balls_bowled
  claim @ledger.follows(old @ledger) and keeps_latches(@doors, old @doors)

  var events = List<Event>()
  while @phase != :ready { @step(edit events) }
  events
}

fn Alley.swing_doors(edit self, edit events: List<Event>) {
  proved require @phase != :ready
  claim identical(self, Alley { ..old self, doors: @doors, ledger: @ledger })
  claim adds_to(events, old events)
  claim every k in old events.size..events.size { events[k] is :bang(_) }
  claim every i, before in old @doors {
    @doors[i].is_latched == before.is_latched
      and (if before.is_at_rest() { identical(@doors[i], before) })
  }

  claim reports_bangs(events, old events.size, @doors, old @doors)
  claim every i, before in old @ledger.entries {
    is_woken = before.status == :asleep and hears_bang(events, old events.size, before.room)
    @ledger.entries[i].status == (if is_woken { :woken(@balls_bowled) } else { before.status })
  }

  for done, edit door in @doors {
    invariant every i in 0..done {
      if is_slamming(old @doors[i]) {
        any k in old events.size..events.size { is_bang_of(events[k], @doors[i], old @doors[i]) }
      }
    }

    invariant every k in old events.size..events.size {
      any i in 0..done { is_bang_of(events[k], @doors[i], old @doors[i]) }
    }

    speed = door.swing(step_seconds)
    if not (speed >= softest_bang) { continue }
    bang = bang_of(door, speed)
    @ledger.hear(bang, @balls_bowled)
    events.push(:bang(bang))
  }
}

// What a door sounds like when it hits a stop with its tip at this speed.
fn bang_of(door: Door, speed: F64) -> Bang {
  Bang { place: door.leaf(0).at(0.5), reach: min(20.0 + speed / 4.0, longest_reach) }
}

fn Alley.roll(edit self, edit events: List<Event>) {
  proved require @phase == :rolling
  claim adds_to(events, old events) and is_quiet(events, old events.size)
  claim keeps_angles(@doors, old @doors)
  claim opens_for_cause(events, old events.size, self, old @doors)
  claim gives_by_impact(events, old events.size, @doors, old @doors)
  claim every i, before in old @ledger.entries {
    @ledger.entries[i].status == match before.status {
      :asleep if @phase == :settling(i) => :woken(@balls_bowled)
      :waiting if @phase == :settling(i) => :served(@balls_bowled)
      else => before.status
    }
  }

  @ball.roll(step_seconds)
  for index in 0..@doors.size {
    invariant keeps_angles(@doors, old @doors)
    invariant opens_for_cause(events, old events.size, self, old @doors)
    invariant gives_by_impact(events, old events.size, @doors, old @doors)

    @meet_door(index, edit events)
  }

  // The walls come last, so that a door can't squeeze the ball through one.
  var bump = @ball.meet_latched_doorways(@doors)
  for palm in @plan.palms { bump += @ball.meet_post(palm, palm_radius) }
  for wall in @walls { bump += @ball.meet_wall(wall) }
  if bump > 0.0 { events.push(:bump(bump)) }

  if @ledger.entries.find_where(entry => @ball.touches(entry.room.rug())) is some(room) {
    @ledger.receive(room, @balls_bowled)
    @phase = :settling(room)
    events.push(:arrival(room))
  } else if @ball.speed() < stopping_speed {
    @phase = :settling(none)
  }
}

fn Alley.meet_door(edit self, index: Size, edit events: List<Event>) {
  proved require @phase != :ready
  claim adds_to(events, old events) and is_quiet(events, old events.size)
  claim keeps_angles(@doors, old @doors)
  claim opens_for_cause(events, old events.size, self, old @doors)
  claim gives_by_impact(events, old events.size, @doors, old @doors)

  for number in 0..@doors[index].leaf_count() {
    invariant adds_to(events, old events) and is_quiet(events, old events.size)
    invariant keeps_angles(@doors, old @doors)
    invariant opens_for_cause(events, old events.size, self, old @doors)
    invariant gives_by_impact(events, old events.size, @doors, old @doors)

    leaf = @doors[index].leaf(number)
    knock = @ball.meet_door(edit @doors[index], leaf) else continue
    events.push(:knock(index, knock))
    if knock.answer is :swung | :latch_gave { @pull_cord(index, knock.side, edit events) }
  }
}

fn Alley.pull_cord(edit self, index: Size, side: Side, edit events: List<Event>) {
  proved require @phase != :ready

  // A one-way door pulls its cord only while it's opening, and nothing else is moved.
  spec holder = old @doors[index]
  claim if holder.fitting.motion == :one_way and (side == :pull or holder.spin <= 0.0) {
    identical(self, old self) and identical(events, old events)
  }

  claim every i, before in old @doors { holder.fitting.cord == i or identical(@doors[i], before) }

  linked = @doors[index].fitting.cord else return
  spin = @doors[index].spin

  // The cord goes slack when a one-way door is knocked toward shut, or is still closing.
  is_one_way = @doors[index].fitting.motion == :one_way
  if is_one_way and side == :pull { return }
  pull = (if is_one_way { spin } else { spin.abs() }) * cord_gearing
  if pull < slowest_tug { return }
  if @doors[linked].tug(min(pull, fastest_tug)) { events.push(:tug(linked)) }
}

// A ball that has arrived glides to the guest. The next one is put out once all is still.
fn Alley.settle(edit self, room: Int?) {
  proved require @phase != :ready

  target = room.map(index => @plan.rooms[index].spot()) else @ball.place
  @ball.place += (target - @ball.place) * (glide_rate * step_seconds)
  @pause -= step_seconds
  if @pause <= 0.0 and @doors.all(door => door.is_at_rest()) {
    @ball = Ball { place: @plan.start }
    @phase = :ready
  }
}
