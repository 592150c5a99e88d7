// The ball, the aim that's being taken, and the trail of the last shot.
import ../ball { Ball, radius }
import ../forecast { forecast }
import ../gesture
import ../session
import ./doors { latch_place }
import ./marks { Callout }
import ./svg

pub view Trail() {
  <polyline class="trail" points={svg.points(session.trail)}/>
}

pub view AimGuide() {
  live start = session.floor.plan.start
  live ahead = forecast(session.alley, session.aim)
  live reach = F64(session.aim.power) * gesture.reach_per_point

  <g class="guide" class.called-off={gesture.is_calling_off}>
    <polyline class="forecast edge" points={svg.points(@ahead.path)}/>
    <polyline class="forecast" points={svg.points(@ahead.path)}/>
    <circle
      class="gauge"
      r={gesture.mat_radius}
      pathLength="100"
      stroke-dasharray="{session.aim.power} 100"
      transform="{svg.translate(@start)} rotate({180.0 - F64(session.aim.power) * 1.8})"
    />
    <g class="handle" transform={svg.translate(@start + session.aim.direction() * @reach)}>
      <circle r="16"/>
      <text class="upright" y="5">"{session.aim.power}"</text>
    </g>
    if @ahead.latch_knock is some(knock) {
      <Callout
        place={latch_place(session.floor.plan.doors[knock.door])}
        words="Impact {knock.impact}: {if knock.gives { "gives" } else { "holds" }}"
      />
    }
  </g>
}

pub view BowlingBall(ball: Ball, is_spent: Bool) {
  // The finger holes pass over the top of the ball, and are out of sight for half of each turn.
  live turn = ball.distance / (radius * 2.5)

  <g class="ball" class.spent={is_spent} transform={svg.translate(ball.place)}>
    <radialGradient id="marble" cx="0.35" cy="0.3" r="0.8">
      <stop offset="0" stop-color="#d8fffb"/>
      <stop offset="0.3" stop-color="#3fd6d0"/>
      <stop offset="1" stop-color="#0b5f7a"/>
    </radialGradient>
    <circle class="shadow" cx="2" cy="3" r={radius + 1.0}/>
    <circle r={radius} fill="url(#marble)"/>
    if @turn.cos() > 0.0 {
      <g
        class="holes"
        transform="rotate({ball.velocity.degrees()}) translate({@turn.sin() * 9.5} 0) scale({@turn.cos()} 1)"
      >
        <circle cx="-3.5" r="2"/>
        <circle cx="3" cy="-3" r="1.7"/>
        <circle cx="3" cy="3" r="1.7"/>
      </g>
    }
  </g>
}
