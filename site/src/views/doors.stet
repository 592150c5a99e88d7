// The doors, drawn as an architect would, each with the arc that it swings through.
import ../door { Door, Fitting }
import ./svg

pub view Sweep(fitting: Fitting) {
  live from = fitting.leaf_at(fitting.back_stop()).to
  live to = fitting.leaf_at(fitting.stop).to
  live radius = fitting.doorway.length()
  live flags = "0 {if fitting.turn == :clockwise { 1 } else { 0 }}"

  <path
    class="sweep"
    d="M{svg.pair(fitting.doorway.from)} L{svg.pair(@from)} A{@radius},{@radius} 0 {@flags} {svg.pair(@to)} Z"
  />
}

pub view Leaves(door: Door) {
  live outline = svg.path(List.filled_by(door.leaf_count(), number => door.leaf(number)))

  <g class="door">
    <path class="edge" d={@outline}/>
    <path class="leaf" d={@outline}/>
    <circle class="hinge" r="5.5" transform={svg.translate(door.fitting.doorway.from)}/>
  </g>
}
