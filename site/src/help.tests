import test_tabs { css }
import ./playing { open_game, open_shift, score }

with test_tabs

test "the help explains every kind of door, and keys don't play behind it" {
  tab = open_game()
  tab.click("How to play")
  expect tab.texts(css("dialog li b"))
    == ["Push", "Swing", "Latched", "Pull", "Linked", "Revolving"]
  tab.press("space")
  tab.click("Back to the corridor")
  expect tab.count(css("dialog")) == 0 and score(tab)[1] == "0 par 2"
}

test "the help explains the shift, and lists only the keys that work" {
  is_in_shift = each(true, false)
  tab = if is_in_shift { open_shift() } else { open_game() }
  tab.click("How to play")
  expect tab.is_visible("The night shift")
    and tab.has_text(css("dialog"), "Each guest you wake costs 5")
  expect tab.has_text(css(".shortcuts"), "Hint") == not is_in_shift
}

test "the help mentions the link" {
  tab = open_game()
  tab.click("How to play")
  expect tab.has_text(css("dialog"), "?night=42") and tab.has_text(css("dialog"), "Share copies it")
}
