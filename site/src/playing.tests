// What the page's tests do again and again.
import json
import test_tabs { BoundingBox, BrowserTab, becomes_true, css, open_blank_tab, wait }
import ./first_night { whole_night }
import ./floors { shot }
import ./logbook { Delivery, Logbook }

// test_tabs opens a tab in this browser unless it's given another.
const own_browser = "tab"

// With the sound off, a test can run in the simulated browser, which is quicker.
fn open_quiet_tab(browser: Str) -> BrowserTab {
  tab = open_blank_tab(browser: browser)
  tab.store(:local, "muted", "true")
  tab
}

pub fn open_game(address: Str = "/", browser: Str = own_browser) -> BrowserTab {
  tab = open_quiet_tab(browser)
  tab.visit(address)
  tab
}

// The smallest phone that the game has to fit, held upright.
pub fn open_phone(address: Str = "/", has_touch: Bool = true) -> BrowserTab {
  tab = open_quiet_tab(own_browser)
  if has_touch { tab.add_touch_screen() }
  tab.resize(320, 568)
  tab.visit(address)
  tab
}

pub const phone_screen = BoundingBox { x: 0.0, y: 0.0, width: 320.0, height: 568.0 }

// A browser that has only what's sure to outlast a kill of this tab's, which is the area :unsent.
pub fn open_after_kill(tab: BrowserTab, address: Str) -> BrowserTab {
  // A test can reach that area only through a tab that has the page.
  filler = open_game(browser: "killed")
  for key in tab.stored_keys(:unsent) {
    filler.store(:unsent, key, tab.stored(:unsent, key), is_heard: false)
  }

  filler.close()
  open_game(address, browser: "killed")
}

pub fn take_aim(tab: BrowserTab, degrees: F64, power: Int) {
  tab.type("Aim", "{degrees}")
  tab.type("Power", "{power}")
}

pub fn aim_shown(tab: BrowserTab) -> List<Text> { tab.texts(css(".controls b")) }

pub fn is_rolling(tab: BrowserTab) -> Bool { tab.count(css(".guide")) == 0 }

pub fn finish_shot(tab: BrowserTab) {
  expect becomes_true(15s, () => tab.count(css(".ball.spent")) == 1)
  expect becomes_true(15s, () => tab.count(css(".ball.spent")) == 0)
}

pub fn bowl(tab: BrowserTab, degrees: F64, power: Int) {
  start_shot(tab, degrees, power)
  finish_shot(tab)
}

// The numbers of the rooms that the plan shows in this state.
pub fn rooms(tab: BrowserTab, state: Str) -> List<Text> { tab.texts(css(".room.{state} .number")) }

pub fn go_to(tab: BrowserTab, floor: Int) { tab.click(css(".lamp", text: "{floor}")) }

// Served, balls and woken.
pub fn score(tab: BrowserTab) -> List<Text> { tab.texts(css("aside dd")) }

pub fn remark(tab: BrowserTab) -> Text { tab.texts(css(".remark")).join("") }

pub fn latches(tab: BrowserTab) -> List<Text> { tab.texts(css(".latch text")) }

// Clicks a dialog's button, and waits until the next click can't be half of a double click.
pub fn close_by(tab: BrowserTab, button: Str) {
  tab.click(button)
  wait(500ms)
}

pub fn begin_night(tab: BrowserTab, night: Int) {
  tab.click("Night shift")
  tab.type("Night", "{night}")
  close_by(tab, "Begin shift")
}

pub fn open_shift(night: Int = 1) -> BrowserTab {
  tab = open_game()
  begin_night(tab, night)
  tab
}

// Bowls the first balls of the night 1 that takes 76, and reads the desk after each.
pub fn play_night_one(tab: BrowserTab, balls: Int = whole_night.size) {
  for row in whole_night[..balls] {
    go_to(tab, row.floor)
    bowl(tab, row.degrees, row.power)
    expect takings(tab) == "{row.takings}" and calls(tab) == row.waiting
  }
}

// Saves those balls, as if another tab had bowled them. That's far quicker than playing them.
pub fn save_night_one(tab: BrowserTab, balls: Int = whole_night.size) {
  var book = Logbook()
  expect book.begin(1)
  for i, row in whole_night[..balls] {
    aim = shot(row.degrees, row.power)
    book.enter(Delivery { id: "{i}", serial: book.serial, level: row.floor - 1, aim })
  }

  tab.store(:unsent, "shift", json.encode(book))
}

// The logbook's text, as the browser has it.
pub fn saved(tab: BrowserTab) -> Text? { tab.stored(:unsent, "shift") }

pub fn saved_book(tab: BrowserTab) -> Logbook {
  text = saved(tab) else panic("nothing is saved")
  logbook.parse(text) else panic("the logbook can't be read")
}

pub fn open_card() -> BrowserTab {
  tab = open_shift()
  save_night_one(tab)
  tab
}

// The desk's waiting calls, as in "301 at 9, 103 at 10".
pub fn calls(tab: BrowserTab) -> Text {
  (callers, tips) = (tab.texts(css(".calls .caller")), tab.texts(css(".calls .offer b")))
  List.filled_by(callers.size, i => "{callers[i]} at {tips[i]}").join(", ")
}

// A shift's served, missed, woken and balls.
pub fn totals(tab: BrowserTab) -> List<Int> { score(tab).filter_map(figure => figure.to_int()) }

pub fn takings(tab: BrowserTab) -> Text { tab.texts(css(".takings b")).join("") }

pub fn start_shot(tab: BrowserTab, degrees: F64, power: Int) {
  tab.set_frame_rate(10)
  take_aim(tab, degrees, power)
  tab.click("Bowl")
}

pub fn waste_balls(tab: BrowserTab, balls: Int) {
  for _ in 0..balls { bowl(tab, 0, 10) }
}

// The lines of the card or the question that's up, if any.
pub fn card(tab: BrowserTab) -> List<Text> { tab.texts(css("dialog :is(h2, p, li, dt, dd)")) }

pub fn title(tab: BrowserTab) -> Text { tab.texts(css(".title > h2")).join("") }

pub fn is_inside(box: BoundingBox, outer: BoundingBox) -> Bool {
  outer.x <= box.x
    and box.x + box.width <= outer.x + outer.width
    and outer.y <= box.y
    and box.y + box.height <= outer.y + outer.height
}
