// Asks for a roll's name. A key that's pressed in a dialog never reaches the organ.
import widgets/dialog { Dialog }
import ../rules/refusal { Refusal }

pub view Naming(
  title: Str,
  accept: Str,
  refusal: Refusal?,
  is_busy: Bool = false,
  on.name: Text,
  on.close,
) {
  var typed = ""

  <Dialog aria-label={title} on.close={on.close()}>
    <form on.submit={on.name(@typed)}>
      <h2>{title}</h2>
      <label>"Name" <input autofocus autocomplete="off" value={edit @typed}/></label>
      if refusal is some(why) { <p class="danger" role="alert">{why.sentence}</p> }
      <footer>
        <button type="button" on.click={on.close()}>"Cancel"</button>
        <button class="primary" aria-busy={is_busy}>{accept}</button>
      </footer>
    </form>
  </Dialog>
}
