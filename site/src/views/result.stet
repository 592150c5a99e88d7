// The card that's shown once every room on a floor is served.
import icons { Icon }
import widgets/dialog
import ../commands
import ../floors { floors }
import ../focus
import ../ordinary
import ../progress
import ../score { Score }
import ../session

table verdict(stars: Int) -> Str {
  3    => "Impeccable service"
  2    => "Very good service"
  else => "Service, of a sort"
}

pub view Result(score: Score) {
  live par = session.floor.par()
  live is_top = session.level + 1 == floors.size

  <dialog.Dialog class="result" aria-label="Floor finished" on.close={ordinary.dismiss_result()}>
    <p class="floor">"Floor {session.level + 1} · {session.floor.title}"</p>
    <h2>{verdict(score.stars(@par))}</h2>
    <ul>
      <Star is_earned={true} words="Every room served"/>
      <Star
        is_earned={score.is_quiet()}
        words={
          if score.is_quiet() {
            "Nobody woken"
          } else {
            "{score.woken.with_noun("guest", "guests")} woken"
          }
        }
      />
      <Star
        is_earned={score.is_in_par(@par)}
        words="{score.balls.with_noun("ball", "balls")}, par {@par}"
      />
    </ul>
    <p class="total">"You have {progress.stars.sum()} of the hotel's {floors.size * 3} stars."</p>
    <footer>
      <button on.click={commands.run(:start_over)}>"Play again"</button>
      <button class="primary" autofocus on.click={play_next_floor()}>
        if @is_top { "Back to floor 1" } else { "Next floor" }
      </button>
    </footer>
  </dialog.Dialog>
}

fn play_next_floor() {
  session.make(:ride_to((session.level + 1) % floors.size))
  focus.resume_play()
}

view Star(is_earned: Bool, words: Str) {
  <li class.earned={is_earned}>
    <Icon name={icons.star}/>
    <span class="sr-only">
      if is_earned { "Star: " } else { "No star: " }
    </span>
    {words}
  </li>
}
