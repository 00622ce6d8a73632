// The choice of tuning, which is kept from one visit to the next.
import icons { Icon }
import storage
import ./notes { PitchClass }
import ./tuning { ConcertA, Scale, Tuning }

live saved = storage.slot("tuning", Tuning {})
pub live chosen = @saved.value

// These are buttons and a slider, since a select or a text field would want the piano's letters.
pub view Tuner() {
  <section aria-labelledby="tuning-title">
    <header><h2 id="tuning-title">"Tuning"</h2></header>
    <div class="setting" role="radiogroup" aria-labelledby="scale-title">
      <span id="scale-title">"Scale"</span>
      <div class="choices">
        for scale in Scale.all {
          <Choice
            group="scale"
            label={scale.label}
            is_chosen={@chosen.scale == scale}
            on.choose={set_scale(scale)}
          />
        }
      </div>
    </div>
    <div class="setting" role="radiogroup" aria-labelledby="root-title">
      <span id="root-title">"Root"</span>
      <div class="choices roots">
        for root in 0..12 {
          <Choice
            group="root"
            label={notes.names[root]}
            is_chosen={@chosen.root == root}
            on.choose={set_root(root)}
          />
        }
      </div>
    </div>
    <div class="setting">
      <span>"Concert A"</span>
      <button class="ghost icon small" aria-label="Lower concert A" on.click={step_concert_a(-1)}>
        <Icon name={icons.minus}/>
      </button>
      <input
        type="range"
        aria-label="Concert A"
        aria-valuetext="{@chosen.concert_a} hertz"
        min="415"
        max="466"
        value={@chosen.concert_a}
        on.input={set_concert_a(value)}
      />
      <button class="ghost icon small" aria-label="Raise concert A" on.click={step_concert_a(1)}>
        <Icon name={icons.plus}/>
      </button>
      <span class="concert-a">"{@chosen.concert_a} Hz"</span>
    </div>
  </section>
}

view Choice(group: Literal, label: Str, is_chosen: Bool, on.choose) {
  <label>
    <input type="radio" name={group} checked={is_chosen} on.change={on.choose()}/>
    {label}
  </label>
}

pub fn set_root(root: PitchClass) { @saved.change(it => it.root = root) }

fn set_scale(scale: Scale) { @saved.change(it => it.scale = scale) }
fn set_concert_a(hertz: ConcertA) { @saved.change(it => it.concert_a = hertz) }

fn step_concert_a(by: Int) {
  set_concert_a(ConcertA.of(@chosen.concert_a + by) else return)
}
