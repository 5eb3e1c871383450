// The frame of a form that adds or edits something.
import widgets/dialog

pub const outdated_form =
  "This has changed since you opened it, most likely in another tab. Cancel, and open it again."

// It's an AlertDialog so that a stray click outside doesn't throw away a half-filled form.
pub view FormDialog(
  noun: Str,
  is_new: Bool,
  mistake: Text?,
  children: view(),
  on.save,
  on.remove,
  on.close,
) {
  live title = if is_new { "New {noun}" } else { "Edit {noun}" }

  <dialog.AlertDialog aria-label={@title} on.close={on.close()}>
    <form on.submit={on.save()}>
      <h2>{@title}</h2>
      <div class="fields">children()</div>
      if mistake is some(message) {
        <p class="alert danger" role="alert">{message}</p>
      }
      <footer>
        if not is_new {
          <button type="button" class="ghost remove" on.click={on.remove()}>"Remove"</button>
        }
        <button type="button" on.click={on.close()}>"Cancel"</button>
        <button class="primary">"Save"</button>
      </footer>
    </form>
  </dialog.AlertDialog>
}
