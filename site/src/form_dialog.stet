// The frame and the footer of a dialog that has a form. The form itself stays with the caller,
// since it has to be in the same view as its draft.
import widgets/dialog

pub view FormDialog(title: Str, children: view(), on.close) {
  <dialog.Dialog aria-label={title} on.close={on.close()}>
    <h2>{title}</h2>
    children()
  </dialog.Dialog>
}

// This goes inside the form, so that Cancel can't be pressed while that's being sent.
pub view DialogFooter(submit: Str, on.cancel) {
  <footer>
    <button type="button" on.click={on.cancel()}>"Cancel"</button>
    <button class="primary">{submit}</button>
  </footer>
}
