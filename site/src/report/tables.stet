// The log's two tables: what each pipe cost, and what starved each of the biggest chords.
import fields
import extra/data_table { Table, column }
import ../rules/bottleneck { Shortfalls }
import ../rules/log { Chord }
import ../rules/notes
import ../rules/pipes { Pipe }
import ../session

data PipeRow { pipe: Pipe, shortfall: Int }
PipeRow is fields.Fields

data ChordRow { notes: Text, percent_short: Int, starved_by: Text }
ChordRow is fields.Fields

pub view PipeTable(shortfalls: Shortfalls) {
  live rows = Pipe.all.map(pipe => PipeRow { pipe, shortfall: shortfalls.of_pipe(pipe) })
  live longest_bar = max(1, @rows.map(row => row.shortfall).max() else 0)
  live columns = [
    column("pipe", "Pipe"),
    column("shortfall", "Shortfall, in units"),
    column("wide", "Wide", has_data: false),
  ]
  live table = data_table.table(@rows, row => row.pipe.name, @columns)

  <Table table={@table} label="Shortfall in each pipe" cards={false} class="pipes">
    view cell(row, field) {
      match field {
        "pipe" => "{row.pipe.label}"
        "wide" => <input
          type="checkbox"
          aria-label="Widen the {row.pipe.label}"
          checked={session.organ.refit.wide.has(row.pipe)}
          disabled={not session.organ.refit.can_toggle(row.pipe)}
          on.change={session.toggle_width(row.pipe)}
        />
        else => <span class="amount" class.worst={shortfalls.bottleneck() == row.pipe}>
          <span class="track"><i style.width="{100 * row.shortfall / @longest_bar}%"></i></span>
          <span class="units">{row.shortfall.with_commas()}</span>
        </span>
      }
    }
  </Table>
}

fn chord_row(chord: Chord) -> ChordRow {
  ChordRow {
    notes: chord.notes.map(note => notes.name(note)).join(" "),
    percent_short: chord.percent_short(),
    starved_by: chord.shortfalls.bottleneck()?.label else "No pipe",
  }
}

pub view ChordTable(chords: List<Chord>) {
  live columns = [
    column("notes", "Biggest chords", sortable: false, cell_class: "wrap"),
    column("percent_short", "Short by"),
    column("starved_by", "Starved by"),
  ]
  live table = data_table.table(chords.map(chord_row), row => row.notes, @columns)

  <Table
    table={@table}
    label="Your biggest chords"
    empty="No chords yet. Hold three or more keys together."
    cards={false}
    class="chords"
  >
    view cell(row, field) {
      if field == "percent_short" {
        "{row.percent_short}%"
      } else {
        "{@table.cell_text(row, field)}"
      }
    }
  </Table>
}
