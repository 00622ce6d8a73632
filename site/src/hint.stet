// A line beside the squid that says what to try next, or why nothing is heard.
import ./notes
import ./player
import ./sea
import ./touches { most_motion }

// An arm with less motion than this bends by a tenth of a pixel or so, and can hardly be heard.
const faintest_motion = most_motion / 2_000_000

pub view Hint() {
  live still_notes = notes_on_still_arms()
  live is_any_clinging = sea.animal.contacts.any(contact => contact is :clinging(_))

  <div class="hint">
    <p role="status">
      if player.was_refused {
        "All eight arms have notes. Let one go first."
      } else if not player.is_holding {
        "Hold a note, and the liveliest arm will sing it."
      } else if @still_notes is [only] {
        "{only} has a still arm, so it’s silent. Flick it."
      } else if not @still_notes.is_empty() {
        "{@still_notes.size} notes have still arms, so they’re silent. Flick them."
      } else if @is_any_clinging {
        "Clinging arms trade ripples. Pinch one and tug to part them."
      } else if not sea.has_been_touched {
        "Now sweep across the glowing arms, and listen."
      }
    </p>
    if not player.is_holding {
      <button class="primary" on.click={player.play_chord(:fifths)}>"Start a drone"</button>
    }
  </div>
}

// This goes by motion and not by the wave, since a swinging arm is straight for a moment at a time.
fn notes_on_still_arms() -> List<Text> {
  var names = List<Text>()
  for index, owner in player.held.owners {
    if owner is some(note) and sea.motions[index] < faintest_motion { names.push(notes.name(note)) }
  }

  names
}
