// The rack, where the player finds the rolls that she has kept.
import fields
import icons { Icon }
import storage
import extra/data_table { Table, column }
import widgets/dialog { Dialog }
import ../dialog_header { DialogHeader }
import ../rules/performance { KeptRoll, RollId }
import ../rules/pipes { Pipe, Refit }
import ../rules/rack { most_rolls }
import ../rules/refusal { Refusal }
import ../rules/roll_file
import ../session
import ./listing
import ./opener { Opener }
import ./saved

data RollRow { id: Text, name: Text, best: Text, wide: Text }
RollRow is fields.Fields

fn wide_pipes(refit: Refit) -> Text {
  labels = Pipe.all.filter(pipe => refit.wide.has(pipe)).map(pipe => pipe.label)
  if labels.is_empty() { "No wide pipes" } else { labels.join(" and ") }
}

fn row_of(roll: KeptRoll) -> RollRow {
  playing = roll.best.playing
  RollRow {
    id: roll.id,
    name: roll.name,
    best: "{playing.score}%",
    wide: wide_pipes(playing.refit),
  }
}

pub view MyRolls() {
  var refusal: Refusal? = none
  live other_tabs = storage.watch(saved.key_prefix, on.outside_change: listing.reload())
  live columns = [
    column("name", "Roll", sortable: false, cell_class: "wrap"),
    column("best", "Best", sortable: false, numeric: true),
    column("wide", "Wide pipes", sortable: false, cell_class: "wrap"),
    column("buttons", "", sortable: false, has_data: false),
  ]
  live table = data_table.table(listing.rack.rolls.map(row_of), row => row.id, @columns)

  action remove(ids: List<RollId>, what: Text) {
    skip if running

    @refusal = none
    detail = "This can't be undone."
    if not await dialog.confirm(
      "Remove {what}?",
      detail: detail,
      accept: "Remove",
      is_destructive: true,
    ) {
      return
    }

    saved.remove(ids) catch why { @refusal = why }
    listing.reload()
  }

  <Dialog class="rack" aria-label="Your rack of rolls" on.close={session.close_overlay()}>
    <DialogHeader
      overline="{listing.rack.rolls.size} of {most_rolls} in your rack"
      title="My rolls"
      on.close={session.close_overlay()}
    />
    <div class="toolbar">
      <Opener refusal={edit @refusal}/>
      <p class="fitted" role="status">
        "On the organ now: " <b>{wide_pipes(session.organ.refit)}</b>
      </p>
    </div>
    if @refusal is some(why) { <p class="alert danger" role="alert">{why.sentence}</p> }
    if not listing.rack.unreadable.is_empty() {
      lost = listing.rack.unreadable.size.with_noun("saved roll", "saved rolls")
      <div class="unreadable">
        <p class="danger" role="alert">"{lost} can't be read."</p>
        <button
          class="ghost"
          on.click={remove(listing.rack.unreadable, "{lost} that can't be read")}
        >
          "Remove what can't be read"
        </button>
      </div>
    }
    if listing.rack.rolls.is_empty() {
      <p class="hint">
        if listing.rack.unreadable.is_empty() { "Your rack is empty. " }
        "Play something, read the log and press “Keep this roll”, or open a roll from a friend."
      </p>
    } else {
      <Table table={@table} label="Your rolls" class="kept">
        view cell(row, field) {
          if field != "buttons" {
            <span class="fact">"{@table.cell_text(row, field)}"</span>
          } else if listing.rack.rolls.first_where(roll => roll.id == row.id) is some(roll) {
            <Buttons roll={roll} on.remove={remove([roll.id], "“{roll.name}”")}/>
          }
        }
      </Table>
    }
  </Dialog>
}

fn download(roll: KeptRoll) {
  text = roll_file.write(roll.name, roll.best)
  Files.download(Files.from_bytes(roll_file.file_name(roll.name), "application/json", text))
}

view Buttons(roll: KeptRoll, on.remove) {
  <div class="buttons">
    <button aria-label="Play {roll.name}" on.click={session.play_kept(roll)}>
      <Icon name={icons.play}/>
      "Play"
    </button>
    <button
      class="ghost"
      aria-label="Fit its pipes: {roll.name}"
      on.click={session.fit(roll.best.playing.refit)}
    >
      "Fit its pipes"
    </button>
    <button class="ghost" aria-label="Download {roll.name}" on.click={download(roll)}>
      "Download"
    </button>
    <button class="ghost" aria-label="Remove {roll.name}" on.click={on.remove()}>"Remove"</button>
  </div>
}
