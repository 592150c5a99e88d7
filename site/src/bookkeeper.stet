// Keeps the logbook in the browser's storage, where every tab shares it. When a shift may begin
// or be dropped is for changeover.stet to say.
import storage
import ./logbook { Delivery, Logbook }
import ./roster { NightNumber }
import ./shift { Shift }

live saved = storage.slot(
  "shift",
  Logbook(),
  from_text: logbook.parse,
  area: :unsent,
  on.outside_change: defend_last_ball(),
)

var last_ball: Delivery? = none

pub live book = @saved.value

// Returns false if a shift is under way, other than the one whose serial is `giving_up`. That one
// goes in the same save, so other tabs never see a moment with no shift.
pub fn begin(night: NightNumber, giving_up: Int?) -> Bool {
  @saved.change(it => {
    if giving_up is some(serial) { it.drop_shift(serial) }
    it.begin(night)
  })
}

pub fn drop_shift(serial: Int) { @saved.change(it => it.drop_shift(serial)) }

// Saves a ball's whole shot, and returns the shift as it was just before, or none if the ball is
// refused. That shift is the newest, and may have a ball that this tab hadn't heard of.
pub fn enter(ball: Delivery) -> Shift? {
  before = try @saved.change(it => {
    if not it.can_enter(ball) { return none }
    earlier = copy it.shift
    it.enter(ball)
    earlier
  })

  @last_ball = ball
  before
}

// A browser has no lock on its storage, so a tab that bowls at the same moment may save over this
// tab's ball. It's then entered again, after the other's.
fn defend_last_ball() {
  ball = @last_ball else return
  if @book.can_enter(ball) { @saved.change(it => it.enter(ball)) }
}
