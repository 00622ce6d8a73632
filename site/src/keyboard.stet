// The piano on the screen.
import icons { Icon }
import ./chords { Chord }
import ./keys { Key }
import ./notes
import ./player

pub view Keyboard() {
  <section aria-labelledby="notes-title">
    <header>
      <h2 id="notes-title">"Hold notes"</h2>
      <button
        class="ghost icon small"
        aria-label="Octave down"
        aria-keyshortcuts="Z"
        disabled={player.octave == 2}
        on.click={player.shift_octave(-1)}
      >
        <Icon name={icons.chevron_left}/>
      </button>
      <span class="octave">"Octave {player.octave}"</span>
      <button
        class="ghost icon small"
        aria-label="Octave up"
        aria-keyshortcuts="X"
        disabled={player.octave == 4}
        on.click={player.shift_octave(1)}
      >
        <Icon name={icons.chevron_right}/>
      </button>
    </header>
    <div class="piano">
      for key in keys.in_octave(player.octave) key key.code { <PianoKey piano_key={key}/> }
    </div>
    <p class="aside keys-only">
      "A click keeps a note on. A letter holds it while it’s down, or keeps it on with Shift. Z and X change the octave. C and V move the drone down and up."
    </p>
    <div class="chords">
      for chord in Chord.all {
        <button class="small" on.click={player.play_chord(chord)}>{chord.label}</button>
      }
      <button
        class="small"
        aria-keyshortcuts="Escape"
        disabled={not player.is_holding}
        on.click={player.release_all()}
      >
        "Let go"
      </button>
    </div>
    <div class="moves">
      <button
        class="small"
        aria-keyshortcuts="C"
        disabled={not player.held.can_move(:down)}
        on.click={player.move_drone(:down)}
      >
        <Icon name={icons.arrow_down}/>
        "Drone down"
      </button>
      <button
        class="small"
        aria-keyshortcuts="V"
        disabled={not player.held.can_move(:up)}
        on.click={player.move_drone(:up)}
      >
        <Icon name={icons.arrow_up}/>
        "Drone up"
      </button>
    </div>
  </section>
}

view PianoKey(piano_key: Key) {
  note = piano_key.note

  <button
    class="plain"
    class.sharp={notes.is_sharp(note)}
    style.--hue={notes.hue(note)}
    aria-label={notes.name(note)}
    aria-pressed={player.held.has(note)}
    on.click={player.toggle(note)}
  >
    <kbd class="keys-only">{piano_key.letter}</kbd>
    if not notes.is_sharp(note) { <span>{notes.name(note)}</span> }
  </button>
}
