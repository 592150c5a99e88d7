// Opens the game where the bowler left it. After a browser is killed, its latest saves come back
// only a moment after the page has loaded, so nothing is shown or decided until then.
import page { Storage }
import ./ordinary
import ./post
import ./progress

pub var is_done = false

task open_game {
  // There's no such file. A tab's storage works in order, so this waits for those saves.
  _ = await Storage.get_file("opening")

  progress.keep_earlier_scores()
  ordinary.make(:ride_to(progress.first_unfinished()))
  post.restore()
  @is_done = true
}
