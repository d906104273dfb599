// "Open a roll", which adds a downloaded roll to the rack.
import icons { Icon }
import page
import uploads { FileButton }
import worker
import ../rules/performance { Performance }
import ../rules/refusal { Refusal }
import ../rules/roll_file { Opened, largest_file_bytes }
import ./listing
import ./naming { Naming }
import ./saved

type Reading = opened(Opened) | refused(Refusal)

fn read_text(text: Str) -> Reading {
  :opened(roll_file.open(text) catch why { return :refused(why) })
}

fn read(file: File) -> Reading {
  if Files.size(file) > largest_file_bytes { return :refused(:not_a_roll) }
  text = await Files.read_text(file) else return :refused(:not_a_roll)

  // Finding a long roll's score takes seconds, so it's done on another thread if there is one.
  await worker.run(() => read_text(text)) else read_text(text)
}

// There's room for one file, which is being read or is waiting for another name.
type Stage = free | reading(File) | unnamed(Performance, Refusal)

pub view Opener(edit refusal: Refusal?) {
  var stage = Stage.free

  // Unlike an action, a task stops when its view goes, so closing the rack gives the file up.
  task open {
    run while @stage is :reading(_)

    :reading(file) = @stage else return
    @refusal = none
    match await read(file) {
      :opened(opened) => add(opened.name, opened.performance)
      :refused(why) => refuse(why)
    }
  }

  fn add(name: Str, performance: Performance) {
    _ = saved.add(page.uuid(), name, performance) catch why {
      if why.is_about_name() { @stage = :unnamed(performance, why) } else { refuse(why) }
      return
    }

    listing.reload()
    finish()
  }

  fn refuse(why: Refusal) {
    @refusal = why
    finish()
  }

  // The button lost the focus when it was dimmed, and gets it back unless she has moved on.
  fn finish() {
    if @stage is :unnamed(_, _) or not page.exists(".rack :focus") { Window.focus("open-roll") }
    @stage = :free
  }

  <FileButton
    id="open-roll"
    accept=".json,application/json"
    multiple={false}
    aria-busy={@stage is :reading(_)}
    disabled={@stage is not :free}
    on.files={if @stage is :free and value.first() is some(file) { @stage = :reading(file) }}
  >
    <Icon name={icons.folder_open}/>
    "Open a roll"
  </FileButton>
  if @stage is :unnamed(performance, why) {
    <Naming
      title="Give this roll another name"
      accept="Add"
      refusal={why}
      on.name={add(value, performance)}
      on.close={finish()}
    />
  }
}
