// The marks that a shot leaves on the plan, each of which appears as it happens.
import ../alley { Event }
import ../ball { Knock }
import ../door { Fitting }
import ../geometry { Vector }
import ../ledger { Bang }
import ./doors { latch_place }
import ./svg

pub view Marks(events: List<Event>, fittings: List<Fitting>) {
  for i, event in events key i {
    match event {
      :bang(bang) => <Ring bang={bang}/>
      :knock(door, knock) => if caption(knock) is some(words) {
        place = if knock.answer == :latch_held { latch_place(fittings[door]) } else { knock.place }
        <Callout place={place} words={words} is_fleeting={true}/>
      }
      else => {}
    }
  }
}

// The ring stays, to show who was in earshot.
view Ring(bang: Bang) {
  <g transform={svg.translate(bang.place)}><circle class="bang" r={bang.reach.round_to(1)}/></g>
}

fn caption(knock: Knock) -> Text? {
  match knock.answer {
    :latch_gave => "Gave at {knock.impact}!"
    :latch_held if knock.impact > 0 => "Held at {knock.impact}"
    :wrong_side if knock.impact > 0 => "Wrong side"
    else => none
  }
}

pub view Callout(place: Vector, words: Str, is_fleeting: Bool = false) {
  <g transform={svg.translate(place)}>
    <g class="upright"><text class="callout" class.fleeting={is_fleeting} y="-26">{words}</text></g>
  </g>
}
