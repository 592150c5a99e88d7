// The parts of a floor that never move. Their colors are in scenery.css.
import ../ball
import ../geometry { Vector }
import ../gesture
import ../plan { Plan }
import ./svg

pub view Carpet(plan: Plan) {
  <defs>
    <pattern id="fans" width="48" height="48" patternUnits="userSpaceOnUse">
      <rect class="pile" width="48" height="48"/>
      <path class="fan" d="M24 0 L48 24 L24 48 L0 24 Z M24 12 L36 24 L24 36 L12 24 Z"/>
      <circle class="stud" cx="24" cy="24" r="2"/>
    </pattern>
    <pattern id="tiles" width="14" height="14" patternUnits="userSpaceOnUse">
      <rect class="grout" width="14" height="14"/>
      <path class="tile" d="M0 0 h7 v7 h-7 Z M7 7 h7 v7 h-7 Z"/>
    </pattern>
  </defs>
  <polygon fill="url(#fans)" points={svg.points(plan.hall)}/>
  for i, closet in plan.closets key i { <polygon fill="url(#tiles)" points={svg.points(closet)}/> }
  <g transform={svg.translate(plan.start)}>
    <circle class="mat" r={gesture.mat_radius}/>
    <circle class="mat-trim" r={ball.radius + 15.0}/>
  </g>
}

pub view Walls(plan: Plan) {
  live outline = svg.path(plan.walls())

  <path class="wall-shadow" d={@outline}/>
  <path class="walls" d={@outline}/>
  for i, place in plan.palms key i { <Palm place={place}/> }
}

view Palm(place: Vector) {
  <g transform={svg.translate(place)}>
    <circle class="pot" r="19"/>
    for frond in 0..9 {
      <path
        class="frond"
        class.pale={frond % 2 == 0}
        transform="rotate({frond * 80})"
        d="M0 0 Q10 -8 22 0 Q10 6 0 0"
      />
    }
  </g>
}
