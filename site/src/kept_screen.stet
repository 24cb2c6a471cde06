// A record as it stood when a clerk kept it for the minutes.
import icons { Icon }
import locale
import ../../src/minutes
import ./layout { PublicShell }
import ./record_views { Overview, SummariesHeader, SummaryCard, WithheldNotice }

view KeptScreen(
  proposal_id: Text,
  id: Text,
) at "/proposals/{proposal_id}/kept/{id}" in PublicShell {
  live kept = await Server.minutes.get(proposal_id, id)
  live heading: Text = "As it stood on {locale.date_time(@kept.kept_at)}"

  <title>"{@heading}: {@kept.title}"</title>
  <header>
    <hgroup>
      <h1>{@heading}</h1>
      <p>
        "The clerk kept this record for the minutes. "
        <a class="screen-only" href="/proposals/{proposal_id}">"See today's record"</a>
      </p>
    </hgroup>
  </header>
  <h2 class="proposal-title">{@kept.title}</h2>
  <p class="written description">{@kept.description}</p>
  <WithheldNotice summaries={@kept.summaries.map(it => it.summary)}/>
  <Overview tally={@kept.tally}/>
  <SummariesHeader is_empty={@kept.summaries.is_empty()}>
    <button class="screen-only" on.click={Window.print()}>
      <Icon name={icons.printer}/>"Print"
    </button>
  </SummariesHeader>
  for shown in @kept.summaries key shown.summary.wording.summary_id {
    <SummaryCard summary={shown.summary}>
      view footnote() {
        if shown.ended > 0 { <EndedObjections count={shown.ended}/> }
      }
    </SummaryCard>
  }
}

view EndedObjections(count: Size) {
  who = if count == 1 { "Its author" } else { "Each author" }

  <p class="muted ended">
    "{count.with_noun("objection that was here is", "objections that were here are")} no longer shown. {who} has since answered again, taken it back, or changed or withdrawn their comment."
  </p>
}
