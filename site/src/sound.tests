import test_tabs { open_tab }
import ./playing { bowl, totals }

with test_tabs

test "a floor can be played with the sound on, and once it's off it stays off" {
  tab = open_tab("/")
  expect tab.attribute("Sound", "aria-pressed") == "true"
  bowl(tab, -1, 80)
  bowl(tab, -39, 50)
  tab.click("Next floor")
  tab.click("Sound")
  tab.reload()
  expect tab.attribute("Sound", "aria-pressed") == "false"
}

test "a shift's ball can be bowled with the sound on" {
  tab = open_tab("/?night=1")
  bowl(tab, -39, 50)
  expect tab.attribute("Sound", "aria-pressed") == "true" and totals(tab) == [1, 0, 0, 1]
}
