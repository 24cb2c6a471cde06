// What a summary used to say. Rewording clears its ratings, and this keeps that in plain sight.
import locale
import extra/diff_view
import extra/prose_diff
import ../../src/record { EarlierWording }

pub view WordingHistory(earlier: List<EarlierWording>) {
  if earlier.is_empty() { return }
  <details class="aside">
    <summary>
      "Reworded {earlier.size.with_noun("time", "times")}, which cleared its ratings"
    </summary>
    <ol>
      for i, past in earlier key i {
        <li>
          <p class="verbatim">"“{past.text}”"</p>
          <small class="muted">
            "Replaced {locale.moment_date(past.replaced_at)}, with {past.confirmed} confirmed and {past.disputed} disputed"
          </small>
        </li>
      }
    </ol>
  </details>
}

pub view WordingChange(before: Str, after: Str) {
  <details class="aside">
    <summary>"This has changed since you answered, so we're asking again"</summary>
    <diff_view.Prose
      before={prose_diff.from_text(before)}
      after={prose_diff.from_text(after)}
      whole_text
    />
  </details>
}
