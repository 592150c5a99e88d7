// The doors, drawn as an architect would, each with the arc that it swings through.
import icons { Icon }
import ../door { Door, Fitting }
import ../geometry { Vector }
import ../plan { DoorKind }
import ./svg

pub view Sweep(fitting: Fitting, kind: DoorKind) {
  live hinge = fitting.doorway.from
  live radius = fitting.doorway.length()

  <g class="sweep kind-{kind.name}">
    if kind == :revolving {
      <circle cx={@hinge.x} cy={@hinge.y} r={@radius}/>
    } else {
      <path d={wedge(fitting)}/>
    }
  </g>
}

// The arc goes by way of the doorway, since a swing door's is more than half a circle.
fn wedge(fitting: Fitting) -> Text {
  radius = fitting.doorway.length()
  arc = "A{radius},{radius} 0 0 {if fitting.turn == :clockwise { 1 } else { 0 }}"
  tips = [fitting.back_stop(), 0.0, fitting.stop].map(angle => svg.pair(fitting.leaf_at(angle).to))
  "M{svg.pair(fitting.doorway.from)} L{tips[0]} {arc} {tips[1]} {arc} {tips[2]} Z"
}

pub view Leaves(door: Door, kind: DoorKind) {
  live outline = svg.path(List.filled_by(door.leaf_count(), number => door.leaf(number)))

  <g class="door kind-{kind.name}">
    <path class="edge" d={@outline}/>
    <path class="leaf" d={@outline}/>
    <circle class="hinge" r="5.5" transform={svg.translate(door.fitting.doorway.from)}/>
  </g>
}

// Where a latch's number is drawn. A callout that's put here stands just clear of it.
pub fn latch_place(fitting: Fitting) -> Vector { fitting.doorway.at(0.55) }

pub view Latch(fitting: Fitting, strength: Int) {
  <g class="kind-latched" transform={svg.translate(latch_place(fitting))}>
    <g class="latch upright">
      <rect x="-25" y="-12" width="50" height="24" rx="12"/>
      <g transform="translate(-19 -7)"><Icon name={icons.lock} width="14" height="14"/></g>
      <text x="8" y="5.5">"{strength}"</text>
    </g>
  </g>
}

// The cord hangs slack until the door at its far end is pulled open.
pub view Cord(from: Door, to: Door) {
  live start = if from.leaf_count() > 1 { from.fitting.doorway.from } else { from.leaf(0).at(0.5) }
  live end = to.leaf(0).at(0.6)
  live slack = 0.18 * max(1.0 - to.angle, 0.0)
  live bend = (@start + @end) / 2.0 + (@end - @start).turned(1.57) * @slack
  live curve = "M{svg.pair(@start)} Q{svg.pair(@bend)} {svg.pair(@end)}"

  <g class="cord" class.taut={to.angle > 0.0}>
    <path class="rope" d={@curve}/>
    <path class="twist" d={@curve}/>
  </g>
}
