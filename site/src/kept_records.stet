// How a clerk keeps today's record for the minutes, and how it leads to those that were kept.
import icons { Icon }
import locale
import widgets/dialog
import widgets/toasts
import ../../src/minutes { Listed }

pub view KeptList(proposal_id: Text, kept: List<Listed>) {
  if kept.is_empty() { return }
  <div class="kept">
    <strong>"Kept for the minutes"</strong>
    <ol>
      for listed in kept {
        <li>
          <a href="/proposals/{proposal_id}/kept/{listed.id}">{locale.date_time(listed.kept_at)}</a>
        </li>
      }
    </ol>
  </div>
}

pub view KeepButton(proposal_id: Text) {
  fn keep() {
    if await dialog.confirm(
      "Keep this record for the minutes?",
      detail: "Anyone will be able to read it as it stands now, at an address of its own. This can't be undone. An objection can still leave it later, if its author says fair, takes it back, or changes or withdraws their comment.",
      accept: "Keep it",
    ) {
      _ = await Server.minutes.keep(proposal_id)
      toasts.show("It's kept, and listed at the top of this record.", kind: :success)
    }
  }

  <button class="screen-only" on.click={await keep()}>
    <Icon name={icons.archive}/>"Keep for the minutes"
  </button>
}
