// The engineer's log, which the player reads after a performance.
import icons { Icon }
import widgets/dialog { Dialog }
import ../dialog_header { DialogHeader }
import ../rack/keeping { Kept, keep_page }
import ../rack/naming { Naming }
import ../rules/log { Logbook, Overrun, kept_ticks, longest_repeated_silence }
import ../rules/log_page { LogPage }
import ../rules/pipes { Pipe, Refit, most_wide_pipes }
import ../rules/refusal { Refusal }
import ../rules/units { ticks_per_second }
import ../rules/verdict { Verdict }
import ../session
import ./chart { Chart }
import ./tables { ChordTable, PipeTable }

table remedy(fault: Verdict?) -> Str {
  some(:cold)       => "Cold brass was the main fault. Draining warms it before a phrase."
  some(:sagging)    => "Low pressure was the main fault. Stoke in the rests, or thin the chords."
  some(:sputtering) => "Water was the main fault. Drain the whistles before you begin."
  some(:choked)     => "Choked whistles were the main fault. Keep steam up, or thin the chords."
  _                 => "Not a sour note. They'll have heard that in the next county."
}

fn excess(overrun: Overrun) -> Text {
  match overrun {
    :too_long => "A performance of over {kept_ticks / ticks_per_second} seconds"
    :long_silence => "A silence of over {longest_repeated_silence / ticks_per_second} seconds"
  }
}

fn why_not_compared(overrun: Overrun) -> Text {
  "{excess(overrun)} was too long for a comparison, so this replay didn't put the organ back."
}

fn spare_bore(refit: Refit) -> Text {
  spare = most_wide_pipes - refit.wide.size
  if spare == 0 {
    return "All the wide bore is in use. Untick one pipe to widen another."
  }

  "There's wide bore for {spare.with_noun("more pipe", "more pipes")}. A wide pipe loses a quarter as much pressure."
}

// This follows another sentence, if there's anything to say.
fn left_off_remark(left_off: [Pipe]) -> Text {
  if left_off.is_empty() { return "" }
  " It didn't need the {left_off.map(pipe => pipe.label).join(" or the ")}."
}

pub view Report() {
  live page = session.recital.page

  <Dialog class="report" aria-label="The engineer's log" on.close={session.close_overlay()}>
    <DialogHeader
      overline="The engineer's log"
      title={if @page.logbook.is_empty() { "A blank page" } else { @page.title }}
      on.close={session.close_overlay()}
    />
    if @page.logbook.is_empty() {
      <p>"Play some chords or a roll, and come back to see which pipe starved them."</p>
    } else {
      <div class="findings">
        <Blame log={@page.logbook}/>
        <Tuning page={@page}/>
      </div>
      <Chart log={@page.logbook}/>
      <div class="tables">
        <PipeTable shortfalls={@page.logbook.shortfalls}/>
        <ChordTable chords={@page.logbook.biggest_chords()}/>
      </div>
      <footer>
        <p class="spare">{spare_bore(session.organ.refit)}</p>
        <Keep obstacle={@page.overrun()}/>
        <button class="primary" on.click={session.play_again()}>
          <Icon name={icons.rotate_ccw}/>
          if @page.is_cut_short() { "Play all the notes again" } else { "Play these notes again" }
        </button>
      </footer>
    }
  </Dialog>
}

view Keep(obstacle: Overrun?) {
  var is_naming = false
  var refusal: Refusal? = none
  var kept: Kept? = none

  action keep(typed: Text) {
    skip if running

    @refusal = none
    @kept = await keep_page(typed) catch Refusal(why) {
      @refusal = why
      return
    }

    @is_naming = false
  }

  fn give_up() {
    keep.stop()
    @is_naming = false
  }

  <p class="keeping" role="status">
    if obstacle is some(overrun) {
      "{excess(overrun)} was too long for this roll to be kept."
    } else if @kept is some(kept) {
      "It's in My rolls, as “{kept.name}”.{left_off_remark(kept.left_off)}"
    }
  </p>
  <button disabled={obstacle is not none} on.click={(@is_naming, @refusal) = (true, none)}>
    <Icon name={icons.scroll}/>
    "Keep this roll"
  </button>
  if @is_naming {
    <Naming
      title="Name this roll"
      accept="Keep"
      refusal={@refusal}
      is_busy={keep.running}
      on.name={keep(value)}
      on.close={give_up()}
    />
  }
}

view Blame(log: Logbook) {
  <section class="blame">
    if log.shortfalls.bottleneck() is some(pipe) {
      <h3>"Bottleneck: " <b>{pipe.label}</b></h3>
      <p>
        "The pipes left your whistles {log.shortfalls.total().with_commas()} units of steam short,"
        " and this one accounts for {log.shortfalls.of_pipe(pipe).with_commas()} of them."
      </p>
    } else {
      <h3>"No bottleneck"</h3>
      <p>"The pipes brought every whistle all that the boiler had. Try a bigger chord."</p>
    }
  </section>
}

view Tuning(page: LogPage) {
  <section class="tuning">
    <h3>
      <b>"{page.logbook.percent_judged(:in_tune)}%"</b>
      " in tune"
      match page.score_to_beat() {
        some(:best(score)) => <small>" (best {score}%)"</small>
        some(:last_time(score)) => <small>" ({score}% last time)"</small>
        none => {}
      }
    </h3>
    for attempt in page.attempts key attempt.id {
      match attempt.outcome {
        :no_better => {}
        :new_best => <p class="new-best">
          <b>"A new best"</b> " for “{attempt.name}”.{left_off_remark(attempt.left_off)}"
        </p>
        :not_saved => <p class="new-best" role="alert">
          "That beat the best for “{attempt.name}”, but this browser wouldn't save it."
        </p>
      }
    }
    <p>{remedy(page.logbook.worst_fault())}</p>
    if page.replayed_overrun() is some(cause) { <p class="overrun">{why_not_compared(cause)}</p> }
  </section>
}
