// The button that copies a post's address.
import browser
import icons { Icon }
import widgets/toasts
import ../../share/addresses { Target }
import ./form_dialog { FormDialog }
import ./layout { Field }

pub view CopyLinkButton(to: Target) {
  // A browser may refuse, as it does for a board that's served without TLS.
  var refused: Text? = none

  fn copy_address() {
    address = "{window.origin}{to.path()}"
    if await Clipboard.write(address) {
      toasts.show("Link copied", kind: :success)
    } else {
      @refused = address
    }
  }

  <button class="ghost small" on.click={await copy_address()}>
    <Icon name={icons.link}/>"Copy link"
  </button>
  if @refused is some(address) {
    <FormDialog title="This browser wouldn't copy the link" on.close={@refused = none}>
      <form on.submit={@refused = none}>
        <Field label="Copy it from here" value={address} readonly autofocus/>
        <footer><button class="primary">"Done"</button></footer>
      </form>
    </FormDialog>
  }
}
