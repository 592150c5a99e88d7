// The books of one night shift, as they stand between shots. Rooms are given by their numbers.
import json { Json }
import ./roster { NightNumber, level_of }

pub const full_tip = 10
pub const cost_of_waking = 5
const most_waiting = 3

pub type Tip = Int where 1 <= it <= full_tip

// A call has one stage, so there's nowhere for it to end twice.
pub type Stage = to_ring | waiting(Tip) | served(Tip) | missed
Stage is Json

pub data Call { room: Int, stage: Stage = :to_ring }
Call is Json

pub fn Call.is_waiting(self) -> Bool { @stage is :waiting(_) }
pub fn Call.has_ended(self) -> Bool { @stage is :served(_) | :missed }

pub fn Call.offered(self) -> Int {
  if @stage is :waiting(tip) { tip } else { 0 }
}

pub fn Call.earned(self) -> Int {
  if @stage is :served(tip) { tip } else { 0 }
}

// `door` is a position among the floor's doors.
pub data Latch { level: Int, door: Int }
Latch is Json

// What a ball did: whose rug it reached, which sleepers it woke, and which latches it left open.
pub data Outcome { reached: Int? = none, woken: List<Int> = [], given: List<Latch> = [] }

// What the latest ball brought. `calls` are those that ended or rang, and `cost` is for the woken.
pub data News { calls: List<Call> = [], woken: List<Int> = [], cost: Int = 0 }
News is Json

pub type Shift {
  pub readonly night: NightNumber,
  pub readonly calls: List<Call>,
  // The id of each ball that has been bowled.
  pub readonly balls: List<Text> = [],
  // These guests are awake now, and the next have been woken at some time in the shift.
  pub readonly awake: Set<Int> = Set(),
  pub readonly woken: Set<Int> = Set(),
  pub readonly given: Set<Latch> = Set(),
  pub readonly news: News,
}

pub Shift is Json

pub fn Shift.new(night: NightNumber) -> Shift {
  var calls = roster.callers(night).map(room => Call { room })
  ring(edit calls)
  Shift { night, calls, news: News { calls: calls.filter(call => call.is_waiting()) } }
}

pub fn Shift.served(self) -> Size { @calls.count(call => call.stage is :served(_)) }
pub fn Shift.missed(self) -> Size { @calls.count(call => call.stage == :missed) }
pub fn Shift.is_over(self) -> Bool { @calls.all(call => call.has_ended()) }

pub fn Shift.takings(self) -> Int {
  @calls.sum(call => call.earned()) - cost_of_waking * @woken.size
}

// These are in the order that they rang, since every tip falls alike.
pub fn Shift.waiting(self) -> List<Call> {
  @calls.filter(call => call.is_waiting()).sorted_by(call => call.offered())
}

pub fn Shift.first_level(self) -> Int { level_of(@calls[0].room) }

pub fn Shift.tip_at(self, room: Int) -> Int? {
  @calls.first_where(call => call.room == room and call.is_waiting())?.offered()
}

pub fn Shift.waiting_on(self, level: Int) -> Size {
  @calls.count(call => call.is_waiting() and level_of(call.room) == level)
}

// The night's floors, from the bottom up.
pub fn Shift.levels(self) -> List<Int> {
  Set.of(@calls.map(call => level_of(call.room))).keys().sorted()
}

pub fn Shift.can_enter(self, ball: Str) -> Bool { not @is_over() and not @balls.has(ball) }

// Enters a ball whose doors are still, unless it has been entered before.
pub fn Shift.enter(edit self, ball: Str, outcome: Outcome) {
  if not @can_enter(ball) { return }
  var calls = @calls.map(call => call.after_ball(outcome.reached))
  ring(edit calls)

  paid_for = @woken.size
  @balls.push(ball)
  @given.extend(outcome.given)
  @woken.extend(outcome.woken)
  @awake.extend(outcome.woken)

  // A guest who rings is no longer counted as awake, and so is asleep once the call has ended.
  @awake.retain(room => not is_waiting(calls, room))
  @news = News {
    calls: ended_or_rang(calls, @calls),
    woken: outcome.woken,
    cost: cost_of_waking * (@woken.size - paid_for),
  }

  @calls = calls
}

fn ended_or_rang(calls: [Call], earlier: [Call]) -> List<Call> {
  var found = List<Call>()
  for i, call in calls {
    if call.is_waiting() != earlier[i].is_waiting() { found.push(call) }
  }

  found
}

fn Call.after_ball(self, reached: Int?) -> Call {
  :waiting(tip) = @stage else return self
  if reached == @room { return Call { ..self, stage: :served(tip) } }
  Call { ..self, stage: if tip == 1 { :missed } else { :waiting(tip - 1) } }
}

pub fn is_waiting(calls: [Call], room: Int) -> Bool {
  calls.any(call => call.room == room and call.is_waiting())
}

fn count_waiting(calls: [Call]) -> Size { calls.count(call => call.is_waiting()) }

fn ring(edit calls: List<Call>) {
  for i in 0..calls.size {
    if calls[i].stage == :to_ring
        and count_waiting(calls) < most_waiting
        and not is_waiting(calls, calls[i].room) {
      calls[i].stage = :waiting(full_tip)
    }
  }
}
