// A card below each arm, which shows its note and one cycle of its wave.
import icons { Icon }
import ./holds { ArmIndex, arm_count }
import ./notes { Note }
import ./player
import ./sea
import ./squid { Pair }
import ./tuner
import ./tuning { Cents }
import ./wave { Wave, steps_in_cycle }

pub view Cards() {
  <ol class="cards" aria-label="The arms">
    for index in 0..arm_count { <Card index={index}/> }
  </ol>
}

// Its buttons do without a pointer what a hand does on the canvas.
view Card(index: ArmIndex) {
  live owner = player.held.owners[index]
  live is_next = player.next_arm == some(index)

  <li
    class.held={@owner is not none}
    class.next={@is_next}
    style.--hue={@owner.map(note => notes.hue(note)) else 0}
  >
    <button
      class="plain face"
      aria-label="{sea.tool.label} arm {index + 1}"
      aria-describedby="owner-{index}"
      on.click={sea.use_on(index, sea.tool)}
    >
      <svg viewBox="0 -24 {steps_in_cycle} 48" preserveAspectRatio="none" aria-hidden="true">
        <polyline points={points_of(sea.waves[index])}/>
      </svg>
      <span class="owner" id="owner-{index}">
        match @owner {
          some(note) => <Pitch note={note} nudge={player.held.nudges[index]}/>
          none => if @is_next { "next" } else { "free" }
        }
      </span>
    </button>
    if Pair.of(index) is some(pair) { <ClingButton pair={pair}/> }
  </li>
}

view Pitch(note: Note, nudge: Cents) {
  {notes.name(note)}
  <small>" {tuner.chosen.pitch(note, nudge).to_fixed(0)} Hz"</small>
}

view ClingButton(pair: Pair) {
  live is_clinging = sea.animal.is_clinging(pair)
  live label = "{if @is_clinging { "Tug apart" } else { "Join" }} arms {pair + 1} and {pair + 2}"

  <button
    class="plain cling"
    class.clinging={@is_clinging}
    aria-label={@label}
    data-tip={@label}
    on.click={sea.toggle_cling(pair)}
  >
    <Icon name={icons.link_2}/>
  </button>
}

fn points_of(levels: Wave) -> Text {
  List
    .filled_by(steps_in_cycle + 1, step => {
      "{step},{(-22.0 * wave.level_at(levels, step)).round_to(1) + 0.0}"
    })
    .join(" ")
}
