// A shift's rules as README.md gives them, on plain lists that calls move between. This shares no
// code with shift.stet, so that one slip can't change both.
data Model {
  list: List<Int>,
  waiting: List<(Int, Int)> = [],
  awake: List<Int> = [],
  charged: List<Int> = [],
  served: Int = 0,
  missed: Int = 0,
  takings: Int = 0,
}

fn Model.ring(edit self) {
  while @waiting.size < 3 {
    next = @list.find_where(room => @waiting.all(call => call.0 != room)) else return
    room = @list.remove(next)
    @waiting.push((room, 10))
    @awake.retain(other => other != room)
  }
}

fn Model.bowl(edit self, outcome: Outcome) {
  for room in outcome.woken {
    @awake.push(room)
    if @charged.has(room) { continue }
    @charged.push(room)
    @takings -= 5
  }

  for (room, tip) in replace(edit @waiting, []) {
    if outcome.reached == room {
      @served += 1
      @takings += tip
    } else if tip - 1 == 0 {
      @missed += 1
    } else {
      @waiting.push((room, tip - 1))
    }
  }

  @ring()
}

fn tips(shift: Shift) -> List<(Int, Int)> {
  shift.waiting().map(call => (call.room, call.offered()))
}

// A position in the night's list, so that balls often reach or wake a guest who also rings.
type Caller = Int where 0 <= it < 10
type Misses = Int where 0 <= it <= 9
data Step { misses_before: Misses, reached: Caller, disturbed: (Caller?, Caller?) }

fn bowl_in_both(edit shift: Shift, edit model: Model, outcome: Outcome) {
  if model.waiting.is_empty() { return }
  balls = shift.balls.size
  shift.enter("{balls}", outcome)
  model.bowl(outcome)
  expect tips(shift) == model.waiting and shift.takings() == model.takings
  expect (shift.served(), shift.missed()) == (model.served, model.missed)
  expect shift.awake.keys().sorted() == model.awake.sorted()
  expect shift.woken.size == model.charged.size and shift.balls.size == balls + 1
  expect shift.is_over() == (model.served + model.missed == 10)
}

test "a shift agrees with plain lists, ends every call, and can be saved at any point" (
  night: NightNumber,
  steps: List<Step>,
) {
  rooms = roster.callers(night)
  var shift = Shift(night), model = Model { list: rooms }
  model.ring()
  expect tips(shift) == model.waiting
  for step in steps {
    for _ in 0..step.misses_before { bowl_in_both(edit shift, edit model, Outcome {}) }
    disturbed = Set.of([step.disturbed.0, step.disturbed.1].filter_map(at => rooms[try at]))
    woken = disturbed.keys()
      .filter(room => not model.awake.has(room) and model.waiting.all(call => call.0 != room))

    bowl_in_both(edit shift, edit model, Outcome { reached: rooms[step.reached], woken })
    expect json.try_decode<Shift>(json.encode(shift)) == shift
  }

  for _ in 0..100 { bowl_in_both(edit shift, edit model, Outcome {}) }
  expect shift.is_over() and shift.served() + shift.missed() == 10
}

test "a room's second call rings as soon as its first is served, and the ball serves only one" {
  var shift = Shift(1)
  for room in [102, 104, 301] { shift.enter("{room}", Outcome { reached: room }) }
  expect tips(shift) == [(103, 8), (601, 9), (301, 10)] and shift.takings() == 10 + 9 + 8
}

test "a ball that's entered again changes nothing, and nor does one after the last call" {
  var shift = Shift(1)
  balls = each(1, 40)
  for ball in 0..balls { shift.enter("{ball}", Outcome {}) }
  before = copy shift
  shift.enter(if balls == 1 { "0" } else { "new" }, Outcome { reached: 102, woken: [101] })
  expect shift == before
}
