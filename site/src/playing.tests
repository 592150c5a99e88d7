// What the page's tests do again and again.
import test_tabs { BrowserTab, becomes_true, css, open_tab }

// With the sound off, a test can run in the simulated browser, which is quicker.
pub fn open_game() -> BrowserTab {
  tab = open_tab("/")
  tab.store(:local, "muted", "true")
  tab
}

pub fn take_aim(tab: BrowserTab, degrees: F64, power: Int) {
  tab.type("Aim", "{degrees}")
  tab.type("Power", "{power}")
}

pub fn aim_shown(tab: BrowserTab) -> List<Text> { tab.texts(css(".controls b")) }

pub fn is_rolling(tab: BrowserTab) -> Bool { tab.count(css(".guide")) == 0 }

pub fn finish_shot(tab: BrowserTab) {
  expect becomes_true(15s, () => tab.count(css(".ball.spent")) == 1)
  expect becomes_true(15s, () => tab.count(css(".ball.spent")) == 0)
}

pub fn bowl(tab: BrowserTab, degrees: F64, power: Int) {
  tab.set_frame_rate(10)
  take_aim(tab, degrees, power)
  tab.click("Bowl")
  finish_shot(tab)
}

// The numbers of the rooms that the plan shows in this state.
pub fn rooms(tab: BrowserTab, state: Str) -> List<Text> { tab.texts(css(".room.{state} .number")) }

pub fn go_to(tab: BrowserTab, floor: Int) { tab.click(css(".lamp", text: "{floor}")) }

// Served, balls and woken.
pub fn score(tab: BrowserTab) -> List<Text> { tab.texts(css("aside dd")) }

pub fn remark(tab: BrowserTab) -> Text { tab.texts(css(".remark")).join("") }
