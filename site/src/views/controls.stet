// The sliders and the button, which do all that a drag on the plan does.
import ../ball { Aim, least_power, widest_angle }
import ../commands
import ../focus
import ../session

fn describe(degrees: F64) -> Text {
  if degrees == 0.0 { return "straight" }
  "{degrees.abs().to_fixed(1)}° {if degrees < 0.0 { "left" } else { "right" }}"
}

pub view Controls() {
  live aim = session.aim

  <div class="controls">
    <label on.keydown={focus.keep_arrows(event)}>
      <span>"Aim" <b>{describe(@aim.degrees)}</b></span>
      <input
        type="range"
        aria-label="Aim"
        aria-valuetext={describe(@aim.degrees)}
        min={-widest_angle}
        max={widest_angle}
        step="0.5"
        value={F64(@aim.degrees)}
        on.input={session.make(:set_aim(Aim.nearest(value, F64(@aim.power))))}
      />
    </label>
    <label on.keydown={focus.keep_arrows(event)}>
      <span>"Power" <b>"{@aim.power}"</b></span>
      <input
        type="range"
        aria-label="Power"
        min={least_power}
        max="100"
        value={F64(@aim.power)}
        on.input={session.make(:set_aim(Aim.nearest(@aim.degrees, value)))}
      />
    </label>
    // A disabled button would lose the focus at every shot.
    <button
      id="bowl"
      class="primary"
      aria-disabled={not session.can_bowl}
      on.click={commands.run(:bowl)}
    >
      "Bowl"
    </button>
  </div>
}
