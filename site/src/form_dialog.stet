// A dialog around a form. Escape or a click outside may be a slip, so it asks before losing text.
import form_state
import widgets/dialog

// `form_id` is the id of the form inside it.
pub view FormDialog(form_id: Str, on.close, children: view(), ...dialog) {
  action dismiss() {
    skip if running

    if not form_state.is_dirty(form_id)
        or await dialog.confirm(
          "Discard what you've written?",
          accept: "Discard it",
          decline: "Keep writing",
          is_destructive: true,
        ) {
      await on.close()
    }
  }

  <dialog.Dialog on.close={dismiss()} ...>children()</dialog.Dialog>
}
