import test_tabs { css }
import ./playing { calls, open_game, saved_book, title, totals }

with test_tabs

// A real browser had these after floor 1 was finished, 76 was taken on night 1, and one ball was
// bowled on floor 7 of night 2. Players have saves like them, so they must go on opening.
const earlier_saves = [
  ("scores", `{"best":{"Push":{"balls":2,"woken":0}}}`),
  ("post", `{"is_on_duty":true,"serial":2,"level":6}`),
  (
    "shift",
    `{"shift":{"night":2,"calls":[{"room":105,"stage":{"waiting":9}},`
      + `{"room":102,"stage":{"waiting":9}},{"room":701,"stage":{"waiting":9}},`
      + `{"room":104,"stage":"to_ring"},{"room":101,"stage":"to_ring"},`
      + `{"room":103,"stage":"to_ring"},{"room":703,"stage":"to_ring"},`
      + `{"room":403,"stage":"to_ring"},{"room":403,"stage":"to_ring"},`
      + `{"room":101,"stage":"to_ring"}],"balls":["839867f8-6da7-40f1-b5ac-a9045a49fcfa"],`
      + `"awake":[],"woken":[],"given":[],"news":{"calls":[],"woken":[],"cost":0}},`
      + `"serial":2,"best":[[1,76]]}`,
  ),
]

test "what a browser has already saved opens where the bowler left it, and is left as it is" {
  filler = open_game()
  for (key, text) in earlier_saves { filler.store(:unsent, key, text, is_heard: false) }
  filler.close()

  tab = open_game(each("/", "/?night=2"))
  expect title(tab) == "Floor 7 Relay" and tab.texts(css("aside h3")) == ["Night 2"]
  expect totals(tab) == [0, 0, 0, 1] and calls(tab) == "105 at 9, 102 at 9, 701 at 9"
  for (key, text) in earlier_saves { expect tab.stored(:unsent, key) == text }
  expect saved_book(tab).best.get(1) == 76
  tab.click("Leave shift")
  expect tab.texts(css(".stars b"))[0] == "★★★"
}
