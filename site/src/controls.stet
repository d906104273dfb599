// The engineer's side of the console.
import icons { Icon }
import widgets/shortcuts { KeyCaps }
import ./audio/speaker { Volume }
import ./rack/listing
import ./rolls { Rolls }
import ./session

pub view Controls() {
  <div class="controls">
    <div class="row chores">
      <button
        class="stoke"
        aria-label="Stoke"
        aria-disabled={not session.organ.fire.can_stoke()}
        on.click={session.stoke()}
      >
        <Icon name={icons.flame}/>
        "Stoke"
        <KeyCaps keys="up"/>
      </button>
      <button
        class="drain"
        aria-label="Drain"
        aria-disabled={session.organ.is_draining()}
        on.click={session.drain()}
      >
        <Icon name={icons.droplets}/>
        "Drain"
        <KeyCaps keys="down"/>
      </button>
    </div>
    <Rolls/>
    <div class="row end">
      <button class="my-rolls" on.click={listing.open()}>
        <Icon name={icons.scroll}/>"My rolls"
      </button>
      <button class="primary" aria-label="Read the log" on.click={session.open_log()}>
        <Icon name={icons.book_open}/>
        "Log"
      </button>
      <button class="ghost icon" aria-label="How it works" on.click={session.show(:guide)}>
        <Icon name={icons.circle_question_mark}/>
      </button>
      <Volume/>
    </div>
  </div>
}

pub view Ledger() {
  live boiler = session.organ.boiler

  <p class="ledger">
    <Entry amount={@boiler.made} label="units of steam made"/>
    " = "
    <Entry amount={@boiler.stored} label="stored"/>
    " + "
    <Entry amount={@boiler.vented} label="vented"/>
    " + "
    <Entry amount={@boiler.condensed} label="condensed"/>
  </p>
}

view Entry(amount: Int, label: Str) {
  <span><b>{amount.with_commas()}</b> " {label}"</span>
}
