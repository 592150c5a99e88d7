// A night's link, which is the game's address with the night's number on the end.
import browser
import router
import ./changeover
import ./duty
import ./opening
import ./picker
import ./roster { NightNumber }

// The night that the page was opened with. From then on, the address only follows the screen.
var wanted = router.query("night")

// The game may be served from any folder, so only the query is chosen here.
fn query_for(night: NightNumber) -> Href { "?night={night}" }
fn path() -> Text { router.url.cut('?').0 }

pub fn whole_link(night: NightNumber) -> Text { "{window.origin}{path()}{query_for(night)}" }

task open_link {
  run while opening.is_done

  text = @wanted else return
  night = roster.parse_night(text) else return picker.open_for_link(text)
  changeover.follow_link(night)
}

task follow_screen {
  run while opening.is_done
  restart on duty.shift?.night, router.url

  if duty.shift is some(shift) {
    router.replace(query_for(shift.night))
  } else if router.query("night") is not none {
    // An empty query would leave its question mark showing, so it's only for a path such as "//".
    router.replace(Href.on_this_site(path()) else "?")
  }
}
