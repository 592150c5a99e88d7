// A night's link, which is the game's address with the night's number on the end.
import browser
import router
import widgets/dialog
import ./bookkeeper
import ./commands
import ./duty
import ./opening
import ./roster { NightNumber }

// The night that the page was opened with. From then on, the address only follows the screen.
var wanted = router.query("night")

// What the link had in place of a night, until the picker that shows it is closed.
pub live refused: Text? = if @wanted is some(text) and roster.parse_night(text) is none {
  text
} else {
  none
}

pub fn forget() { @wanted = none }

// The game may be served from any folder, so only the query is chosen here.
fn query_for(night: NightNumber) -> Href { "?night={night}" }
fn path() -> Text { router.url.cut('?').0 }

pub fn whole_link(night: NightNumber) -> Text { "{window.origin}{path()}{query_for(night)}" }

task open_link {
  run while opening.is_done

  night = roster.parse_night(@wanted else return) else return
  open(night)
}

// Only the bowler can give up a shift that's under way. Another tab may replace that shift while
// the question is up, and then it's asked again.
pub action open(night: NightNumber) {
  skip if running

  while not duty.open_night(night) {
    serial = bookkeeper.book.serial
    under_way = bookkeeper.book.shift?.night else panic("only a shift can be in the way")
    is_sure = await dialog.confirm(
      "Give up night {under_way} for night {night}?",
      detail: "Your shift on night {under_way} isn't over. If you give it up, its takings won't be recorded.",
      accept: "Give up night {under_way}",
      decline: "Keep night {under_way}",
      is_destructive: true,
    )

    commands.resume_play()
    if not is_sure or duty.begin(night, giving_up: serial) { return }
  }
}

task follow_screen {
  run while opening.is_done
  restart on duty.shift?.night, router.url

  if duty.shift is some(shift) {
    router.replace(query_for(shift.night))
  } else if router.query("night") is not none {
    // An empty query would leave its question mark showing, so it's only for a path such as "//".
    router.replace(Href.on_this_site(path()) else "?")
  }
}
