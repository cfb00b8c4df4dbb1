// The frame of every form that opens over a screen.
import widgets/dialog

// `label` names the dialog for a screen reader. Its children are the heading and the form, which
// ends with `FormButtons`.
pub view FormDialog(label: Str, children: view(), on.close) {
  <dialog.AlertDialog class="form-dialog" aria-label={label} on.close={on.close()}>
    children()
  </dialog.AlertDialog>
}

pub view FormButtons(accept: Str, on.cancel, is_blocked: Bool = false) {
  <footer>
    <button type="button" on.click={on.cancel()}>"Cancel"</button>
    <button class="primary" disabled={is_blocked}>{accept}</button>
  </footer>
}
