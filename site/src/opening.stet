// Opens the game where the bowler left it. After a browser is killed, its latest saves come back
// only a moment after the page has loaded, so this waits for them.
import page { Storage }
import ./progress
import ./session

task open_game {
  // There's no such file. A tab's storage works in order, so this waits for those saves.
  _ = await Storage.get_file("opening")

  progress.keep_earlier_scores()
  session.visit_floor(progress.first_unfinished())
}
