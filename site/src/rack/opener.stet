// "Open a roll", which adds a downloaded roll to the rack.
import icons { Icon }
import page
import uploads { FileButton }
import worker
import ../rules/performance { Performance }
import ../rules/refusal { Refusal }
import ../rules/roll_file { Opened, largest_file_bytes }
import ./naming { Naming }
import ./saved

type Reading = opened(Opened) | refused(Refusal)

fn read_text(text: Str) -> Reading {
  :opened(roll_file.open(text) catch why { return :refused(why) })
}

fn read(file: File) -> Reading {
  if Files.size(file) > largest_file_bytes { return :refused(:not_a_roll) }
  text = await Files.read_text(file) else return :refused(:not_a_roll)

  // Finding a long roll's score takes seconds, so it's done on another thread if there is one.
  await worker.run(() => read_text(text)) else read_text(text)
}

pub view Opener(edit refusal: Refusal?, on.added) {
  var unnamed: Performance? = none
  var why_unnamed: Refusal? = none

  action open(file: File) {
    queue if running

    @refusal = none
    match await read(file) {
      :opened(opened) => add(opened.name, opened.performance)
      :refused(why) => @refusal = why
    }
  }

  fn add(name: Str, performance: Performance) {
    @unnamed = none
    _ = saved.add(page.uuid(), name, performance) catch why {
      if why.is_about_name() {
        (@unnamed, @why_unnamed) = (performance, why)
      } else {
        @refusal = why
      }

      return
    }

    on.added()
  }

  <FileButton
    accept=".json,application/json"
    multiple={false}
    aria-busy={open.running}
    on.files={for file in value { open(file) }}
  >
    <Icon name={icons.folder_open}/>
    "Open a roll"
  </FileButton>
  if @unnamed is some(performance) {
    <Naming
      title="Give this roll another name"
      accept="Add"
      refusal={@why_unnamed}
      on.name={add(value, performance)}
      on.close={@unnamed = none}
    />
  }
}
