// The list of held notes, where each can be nudged or let go.
import icons { Icon }
import extra/data_table
import ./listing { Entry }
import ./notes { Note }
import ./player
import ./tuner
import ./tuning { Cents, Scale }

pub view HeldList() {
  live entries = listing.of(player.held, tuner.chosen)
  live columns = columns_for(tuner.chosen.scale)

  // Rows don't go by name, so that the focus stays with a note that's moved.
  live table = data_table.table(@entries, entry => "{entry.arm} {entry.turn}", @columns)

  <div class="held-list">
    <data_table.Table
      table={@table}
      label="Held notes"
      empty="The notes that you hold are listed here."
      cards={false}
    >
      view cell(entry, field) { <Cell entry={entry} field={field}/> }
    </data_table.Table>
  </div>
}

fn columns_for(scale: Scale) -> List<data_table.Column> {
  var columns: List<data_table.Column> = [
    data_table.column("note", "Note", sortable: false),
    data_table.column("ratio", "Ratio", has_data: false),
    data_table.column("nudge", "Nudge", sortable: false),
    data_table.column("pitch", "Hz", sortable: false),
    data_table.actions_column("Let go"),
  ]
  if scale == :equal { columns.retain(column => column.field != "ratio") }
  columns
}

view Cell(entry: Entry, field: Str) {
  name = notes.name(entry.note)

  match field {
    "note" => <b class="name" style.--hue={notes.hue(entry.note)}>{name}</b>
    "ratio" => if entry.ratio is some((over, under)) { <span class="ratio">"{over}/{under}"</span> }
    "nudge" => <Nudge note={entry.note} cents={entry.nudge}/>
    "pitch" => <span class="pitch">{entry.pitch.to_fixed(2)}</span>
    else => <button
      class="ghost icon"
      aria-label="Let {name} go"
      on.click={player.release(entry.note)}
    >
      <Icon name={icons.x}/>
    </button>
  }
}

view Nudge(note: Note, cents: Cents) {
  name = notes.name(note)

  fn step(by: Int) { player.nudge(note, Cents.of(cents + by) else return) }

  <div class="nudge">
    <input
      type="range"
      aria-label="Nudge {name}"
      aria-valuetext="{signed(cents)} cents"
      min="-50"
      max="50"
      value={cents}
      on.input={player.nudge(note, value)}
    />
    <button class="ghost icon" aria-label="Nudge {name} down" on.click={step(-1)}>
      <Icon name={icons.minus}/>
    </button>
    <span class="cents" class.nudged={cents != 0}>"{signed(cents)}¢"</span>
    <button class="ghost icon" aria-label="Nudge {name} up" on.click={step(1)}>
      <Icon name={icons.plus}/>
    </button>
    <button class="ghost icon" aria-label="Nudge {name} back to 0" on.click={player.nudge(note, 0)}>
      <Icon name={icons.rotate_ccw}/>
    </button>
  </div>
}

fn signed(cents: Cents) -> Text {
  if cents > 0 { "+{cents}" } else if cents < 0 { "−{-cents}" } else { "0" }
}
