// The top of the log and of the rack: a title with a small line over it, and a button to close it.
import icons { Icon }

pub view DialogHeader(overline: Str, title: Str, on.close) {
  <header>
    <hgroup>
      <p>{overline}</p>
      <h2>{title}</h2>
    </hgroup>
    <button class="ghost icon" aria-label="Close" on.click={on.close()}>
      <Icon name={icons.x}/>
    </button>
  </header>
}
