import test_tabs { css, role, wait }
import ./playing {
  begin_night, bowl, calls, card, go_to, open_card, open_game, open_shift, save_night_one, saved,
  saved_book, takings, title, totals,
}

with test_tabs

test "a link goes straight into its night" {
  tab = open_game("/?night=42")
  expect tab.texts(css("aside h3")) == ["Night 42"] and title(tab) == "Floor 1 Push"
  expect calls(tab) == "101 at 10, 102 at 10, 104 at 10" and tab.count(css("dialog")) == 0
  expect tab.texts(css(".lamp")) == ["1", "4", "7"] and tab.address() == "/?night=42"
  bowl(tab, -39, 50)
  expect takings(tab) == "10" and calls(tab) == "101 at 9, 104 at 9, 401 at 10"
}

test "a link keeps the stars, and the address has the night only while the shift is showing" {
  tab = open_game()
  bowl(tab, 1, 62)
  bowl(tab, -39, 50)
  records = tab.stored(:unsent, "scores") else panic("nothing is saved")
  tab.visit("/?night=7")
  expect title(tab) == "Floor 3 Latch" and calls(tab) == "304 at 10, 801 at 10, 804 at 10"
  tab.click("Leave shift")
  expect tab.address() == "/" and tab.texts(css(".stars b"))[0] == "★★★"
  tab.click("Resume shift")
  expect tab.address() == "/?night=7" and tab.stored(:unsent, "scores") == records
}

test "a night from its link is the night from the picker, and plays the same by the keys" {
  night = each(1, 2, 42, 9999)
  (linked, picked) = (open_game("/?night={night}"), open_game(browser: "other"))
  begin_night(picked, night)
  expect saved(linked) == saved(picked) and linked.screen() == picked.screen()
  for tab in [linked, picked] {
    tab.set_frame_rate(10)
    for key in ["left", "up", "h", "space"] { tab.press(key) }
  }

  wait(15s)
  expect totals(linked)[3] == 1 and linked.screen() == picked.screen()
}

test "a link's number is read as the picker reads it, and the address is then the plain link" {
  tab = open_game("/?" + each("night=042", "night=%2042+", "from=chat&night=42#top"))
  expect tab.texts(css("aside h3")) == ["Night 42"] and tab.address() == "/?night=42"
}

const out_of_range = "A night is a whole number from 1 to 9999."

test "a link that the picker would refuse opens the picker, and starts nothing" {
  night = each("0", "10000", "2.5", "soup", "", "-1", "99999999999999999999")
  tab = open_game("/?night={night}")
  expect tab.texts(role(:alert)) == [out_of_range] and tab.value("Night") == night
  tab.click("Cancel")
  expect title(tab) == "Floor 1 Push" and tab.count(css("dialog")) == 0
  expect tab.address() == "/" and saved(tab) is none
  tab.click("Night shift")
  expect tab.texts(role(:alert)) == [] and tab.value("Night") == "1"
}

test "a link that's garbled or very long is refused too" {
  tab = open_game("/?night" + each("", "=%ff%", "=%3Cb%3E4", "=" + "9".repeat(8000)))
  expect tab.texts(role(:alert)) == [out_of_range] and saved(tab) is none
}

test "a refused link can be put right in the picker, which asks if a shift is under way" {
  is_under_way = each(true, false)
  tab = if is_under_way { open_shift() } else { open_game() }
  tab.visit("/?night=soup")
  tab.type("Night", "42")
  tab.click("Begin shift")
  if is_under_way { tab.click("Give up night 1") }
  expect calls(tab) == "101 at 10, 102 at 10, 104 at 10" and tab.address() == "/?night=42"
  expect tab.count(css("dialog")) == 0
}

test "a refused link leaves a shift alone, and a card waits for the picker" {
  is_over = each(true, false)
  tab = if is_over { open_card() } else { open_shift() }
  before = (saved(tab), card(tab))
  tab.visit("/?night=0")
  expect tab.count(css("dialog")) == 1 and tab.texts(role(:alert)) == [out_of_range]
  tab.click("Cancel")
  expect (saved(tab), card(tab)) == before and tab.address() == "/?night=1"
}

test "an address with no night is left as it is" {
  tab = open_game("/?from=chat#top")
  expect tab.address() == "/?from=chat#top" and tab.is_visible("Night shift")
  expect tab.count(css("dialog")) == 0 and saved(tab) is none
}

test "the address follows a shift from the picker, and adds no step to Back" {
  tab = open_game("/?elsewhere")
  tab.visit("/")
  begin_night(tab, 2)
  expect tab.address() == "/?night=2"
  tab.click("Leave shift")
  tab.click("Resume shift")
  tab.click("Give up")
  tab.click("Give up the shift")
  expect tab.address() == "/"
  tab.back()
  expect tab.address() == "/?elsewhere"
}

test "a link to the night that's under way resumes it, and undoes no ball" {
  first = open_shift()
  bowl(first, -39, 50)
  go_to(first, 3)
  if each(true, false) { first.click("Leave shift") }
  before = saved(first)
  is_new_tab = each(true, false)
  if not is_new_tab { first.visit("/?night=1") }
  tab = if is_new_tab { open_game("/?night=1") } else { first }
  expect title(tab) == "Floor 3 Latch" and totals(tab) == [1, 0, 0, 1]
  expect saved(tab) == before and tab.count(css("dialog")) == 0
}

test "a link to another night asks first, and a no leaves the shift as it was" {
  tab = open_shift()
  bowl(tab, -39, 50)
  was_left = each(true, false)
  if was_left { tab.click("Leave shift") }
  (before, address) = (saved(tab), tab.address())
  tab.visit("/?night=42")
  expect card(tab)[0] == "Give up night 1 for night 42?" and tab.address() == address
  expect tab.is_focused("Keep night 1")
  if each(true, false) { tab.click("Keep night 1") } else { tab.press("escape") }
  expect card(tab).is_empty() and saved(tab) == before and tab.address() == address
  expect tab.is_visible("Resume shift") == was_left and tab.is_focused("Bowl")
}

test "a link asks even before it replaces a shift with no balls" {
  tab = open_game("/?night=5")
  tab.visit("/?night=6")
  expect card(tab)[0] == "Give up night 5 for night 6?"
}

test "a yes gives up the shift in every tab, records nothing, and begins the link's night" {
  first = open_shift()
  bowl(first, -39, 50)
  tab = open_game("/?night=42")
  tab.click("Give up night 1")
  expect calls(tab) == "101 at 10, 102 at 10, 104 at 10" and totals(tab) == [0, 0, 0, 0]
  expect tab.address() == "/?night=42"
    and saved_book(tab).best.get(1) is none
    and tab.is_focused("Bowl")
  expect first.address() == "/?night=42" and calls(first) == calls(tab)
}

test "a late yes doesn't give up a shift that it wasn't asked about" {
  quick = open_shift()
  slow = open_game("/?night=42")
  quick.click("Give up")
  quick.click("Give up the shift")
  begin_night(quick, 2)
  before = saved(quick)
  slow.click("Give up night 1")
  expect card(slow)[0] == "Give up night 2 for night 42?" and saved(quick) == before
}

test "a shift that's finished while the question is up keeps its best" {
  _ = open_shift()
  tab = open_game("/?night=42")
  save_night_one(tab)
  tab.click("Back to the floors")
  tab.click("Give up night 1")
  expect tab.texts(css("aside h3")) == ["Night 42"] and saved_book(tab).best.get(1) == 76
}

test "a finished shift keeps its card through a reload, and through its own link in a new tab" {
  first = open_card()
  first.reload()
  for tab in [first, open_game("/?night=1")] {
    expect card(tab)[..2] == ["Night 1 is over", "Takings of 76"] and tab.address() == "/?night=1"
  }
}

test "a finished shift gives way to another night's link, and keeps its best" {
  first = open_card()
  is_new_tab = each(true, false)
  if not is_new_tab { first.visit("/?night=2") }
  tab = if is_new_tab { open_game("/?night=2") } else { first }
  expect card(tab).is_empty() and calls(tab) == "105 at 10, 102 at 10, 701 at 10"
  expect first.address() == "/?night=2" and saved_book(tab).best.get(1) == 76
}

test "each tab's address names the night on its own screen" {
  first = open_game("/?night=42")
  (second, third) = (open_game(), open_game())
  third.click("Leave shift")
  expect second.address() == "/?night=42" and third.address() == "/"
  second.hide()
  first.click("Give up")
  first.click("Give up the shift")
  begin_night(first, 7)
  second.show()
  expect first.address() == "/?night=7" and second.address() == "/" and third.address() == "/"
  second.click("Resume shift")
  expect second.address() == "/?night=7"
}

test "a link begins on the night's first floor, wherever a shift that was lost had got to" {
  tab = open_shift()
  go_to(tab, 6)
  tab.store(:unsent, "shift", none, is_heard: false)
  tab.reload()
  expect title(tab) == "Floor 1 Push" and calls(tab) == "102 at 10, 301 at 10, 104 at 10"
}

test "whatever is pressed at random, the address names the night on the screen" {
  set_time_limit(120s)
  tab = open_shift()
  tab.set_frame_rate(10)
  tab.visit("/?night=" + each("1", "42", "soup"))
  for _ in 0..30 {
    tab.run_random_steps(1)
    shown = tab.texts(css("aside h3 b")).map(night => "?night={night}").join("")
    expect tab.address() == "/{shown}"
  }
}
