// A night's link, which is the game's address with the night's number on the end.
import router
import ./duty
import ./roster { NightNumber }

// The night that the page was opened with. From then on, the address only follows the screen.
var wanted = router.query("night")

// The game may be served from any folder, so only the query is chosen here.
pub fn address_of(night: NightNumber) -> Href { "?night={night}" }

task open_link {
  night = roster.parse_night(@wanted else return) else return
  _ = duty.open_night(night)
}

task follow_screen {
  restart on duty.shift?.night, router.url

  if duty.shift is some(shift) {
    router.replace(address_of(shift.night))
  } else if router.query("night") is not none {
    // An empty query would leave its question mark showing, so it's only for a path such as "//".
    router.replace(Href.on_this_site(router.url.cut('?').0) else "?")
  }
}
