// The parts of a dialog that holds one form.
import widgets/dialog

pub view FormDialog(title: Str, on.close, children: view()) {
  <dialog.Dialog aria-label={title} on.close={on.close()}>
    <h2>{title}</h2>
    children()
  </dialog.Dialog>
}

pub view FormButtons(accept: Str, on.cancel) {
  <footer>
    <button type="button" on.click={on.cancel()}>"Cancel"</button>
    <button class="primary">{accept}</button>
  </footer>
}
