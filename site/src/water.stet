// The settings of the water, which are kept from one visit to the next.
import json { Json }
import storage
import ./springs { Linger }

type Percent = Int where 0 <= it <= 100

pub data Settings { linger: Linger = 2400, echo: Percent = 40, volume: Percent = 70 }
Settings is Json

live saved = storage.slot("water", Settings {})
pub live settings = @saved.value

pub view Water() {
  <section aria-labelledby="water-title">
    <header><h2 id="water-title">"The water"</h2></header>
    <Slider
      label="Ripples last"
      least={400}
      most={4000}
      step={100}
      amount={@settings.linger}
      on.slide={set_linger(value)}
    />
    <Slider label="Echo" amount={@settings.echo} on.slide={set_echo(value)}/>
    <Slider label="Volume" amount={@settings.volume} on.slide={set_volume(value)}/>
  </section>
}

view Slider(
  label: Str,
  amount: Int,
  least: Int = 0,
  most: Int = 100,
  step: Int = 1,
  on.slide: Int,
) {
  <label class="slider">
    <span>{label}</span>
    <input
      type="range"
      min={least}
      max={most}
      step={step}
      value={amount}
      on.input={on.slide(value)}
    />
  </label>
}

fn set_linger(linger: Linger) { @saved.change(it => it.linger = linger) }
fn set_echo(echo: Percent) { @saved.change(it => it.echo = echo) }
fn set_volume(volume: Percent) { @saved.change(it => it.volume = volume) }
