// A card below each arm, which shows its note and one cycle of its wave.
import ./holds { ArmIndex, arm_count }
import ./notes
import ./player
import ./sea
import ./wave { Wave, steps_in_cycle }

pub view Cards() {
  <ol class="cards" aria-label="The arms">
    for index in 0..arm_count { <Card index={index}/> }
  </ol>
}

view Card(index: ArmIndex) {
  live owner = player.held.owners[index]

  <li
    class.held={@owner is not none}
    class.next={player.next_arm == some(index)}
    style.--hue={@owner.map(note => notes.hue(note)) else 0}
  >
    <div class="face">
      <svg viewBox="0 -24 {steps_in_cycle} 48" preserveAspectRatio="none" aria-hidden="true">
        <polyline points={points_of(sea.waves[index])}/>
      </svg>
      if @owner is some(note) {
        <span class="owner">
          {notes.name(note)} <small>" {notes.frequency(note).to_fixed(0)} Hz"</small>
        </span>
      } else {
        <span class="owner">
          if player.next_arm == some(index) { "next" } else { "free" }
        </span>
      }
    </div>
  </li>
}

fn points_of(levels: Wave) -> Text {
  List
    .filled_by(steps_in_cycle + 1, step => {
      "{step},{(-22.0 * wave.level_at(levels, step)).round_to(1) + 0.0}"
    })
    .join(" ")
}
