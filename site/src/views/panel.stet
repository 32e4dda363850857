// The controls beside the cake.
import ../controls/dials { Dials, Flavor, Rhythm }
import ../physics/piping { nozzle_area }
import ../rules/paste { Tip }
import ../session { set_dials }

table feel_of(degrees: Int) -> Str {
  ..=12   => "chilled"
  13..=25 => "soft"
  else    => "warm"
}

pub view Sliders(now: Dials) {
  <div class="sliders">
    <Slider
      label="Height"
      reading="{now.height} mm"
      min={dials.lowest}
      max={dials.highest}
      setting={now.height}
      on.slide={set_dials(Dials { ..now, height: value })}
    />
    <Slider
      label="Squeeze"
      reading="{(F64(now.squeeze) * nozzle_area / 1000.0).to_fixed(1)} mL a second"
      min={dials.gentlest}
      max={dials.hardest}
      step="5"
      setting={now.squeeze}
      on.slide={set_dials(Dials { ..now, squeeze: value })}
    />
    <Slider
      label="Spin"
      reading={
        if now.spin == 0 { "still" } else { "{(F64(now.spin) / 10.0).to_fixed(1)} turns a minute" }
      }
      min="0"
      max={dials.fastest}
      setting={now.spin}
      on.slide={set_dials(Dials { ..now, spin: value })}
    />
    <Slider
      label="Warmth"
      reading="{feel_of(now.degrees)}, {now.degrees} °C"
      min={dials.coldest}
      max={dials.warmest}
      setting={now.degrees}
      on.slide={set_dials(Dials { ..now, degrees: value })}
    />
  </div>
}

view Slider(label: Str, reading: Str, setting: Int, on.slide: Int, ...input) {
  <label class="slider">
    <span>{label}</span>
    <span class="reading" aria-hidden="true">{reading}</span>
    <input
      type="range"
      aria-label={label}
      aria-valuetext={reading}
      ...
      value={setting}
      on.input={on.slide(value)}
    />
  </label>
}

pub view Flavors(now: Dials) {
  <div class="flavors" role="group" aria-label="Flavor">
    for flavor in Flavor.all {
      color = flavor.color * 255
      <button
        class="plain swatch"
        aria-label={flavor.label}
        data-tip={flavor.label}
        aria-pressed={now.flavor == flavor}
        style.background-color="rgb({color.r} {color.g} {color.b})"
        on.click={set_dials(Dials { ..now, flavor })}
      ></button>
    }
  </div>
}

pub view Tips(now: Dials) {
  <div class="segmented" role="group" aria-label="Tip">
    for tip in Tip.all {
      <button aria-pressed={now.tip == tip} on.click={set_dials(Dials { ..now, tip })}>
        match tip {
          :star => "Star tip"
          :round => "Round tip"
        }
      </button>
    }
  </div>
}

pub view Rhythms(now: Rhythm) {
  <div class="segmented" role="group" aria-label="Flow">
    for rhythm in Rhythm.all {
      <button aria-pressed={now == rhythm} on.click={session.set_rhythm(rhythm)}>
        {rhythm.label}
      </button>
    }
  </div>
}
