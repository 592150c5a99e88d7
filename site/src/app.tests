import test_tabs { css, open_tab }

with test_tabs

test "the plan shows who has ordered, and who's asleep" {
  tab = open_tab("/")
  expect tab.texts(css(".room.waiting .number")) == ["101", "102"]
  expect tab.texts(css(".room.asleep .number")) == ["103", "104", "105"]
}
