// What a proposal said before each change that was made while it had comments.
import locale
import ../../src/proposals { Change }

// The history itself comes after the summaries, so that no number of changes can bury an objection.
pub view HistoryNotice(changes: List<Change>) {
  if changes.is_empty() { return }
  <p class="alert warning">
    <span>
      "This proposal was changed {changes.size.with_noun("time", "times")} after residents had commented. "
      <a href="#history">"Read what it said before"</a>
    </span>
  </p>
}

pub view ProposalHistory(changes: List<Change>) {
  if changes.is_empty() { return }
  <section id="history" class="stack history">
    <hgroup>
      <h2>"Changes to this proposal"</h2>
      <p>"These were made after residents had commented. The oldest comes first."</p>
    </hgroup>
    for change in changes {
      <article class="card stack">
        <h3>"Changed {locale.date_time(change.changed_at)}"</h3>
        <dl>
          if change.title is some(title) { <dt>"The title was"</dt><dd>{title}</dd> }
          if change.description is some(description) {
            <dt>"The description was"</dt><dd class="written">{description}</dd>
          }
          if change.closes_at is some(closes_at) {
            <dt>"The deadline was"</dt><dd>{locale.date_time(closes_at)}</dd>
          }
        </dl>
      </article>
    }
  </section>
}
