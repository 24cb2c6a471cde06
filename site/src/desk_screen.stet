// Where a clerk summarizes a proposal's comments, and mends the summaries that miss.
import widgets/tabs
import ../../src/desk
import ./comment_table { CommentTable }
import ./desk_summary { DeskSummaryCard }
import ./proposal_layout { ProposalLayout }
import ./redaction_dialog { RedactionDialog }
import ./tally_views { TallyLine }

type Part = comments | summaries

view DeskScreen(id: Text, edit show: Part = :comments) at "/proposals/{id}/desk" in ProposalLayout {
  live work = await Server.desk.get(id)
  live to_mend = @work.summaries.count(summary => summary.advice.needs_work())

  // The id of the author whose comment is being redacted. The dialog is drawn here, and not by the
  // comment, so that it stays open if an answer or a move puts the comment somewhere else.
  var redacting: Text? = none

  <div class="row">
    <tabs.Tabs
      id="desk"
      aria-label="The desk"
      items={Part.all}
      selected={@show}
      on.select={@show = value}
    >
      view label(part) {
        match part {
          :comments => <TabLabel
            title="Comments"
            count={@work.tally.unsummarized}
            chore="to summarize"
          />
          :summaries => <TabLabel title="Summaries" count={@to_mend} chore="to fix"/>
        }
      }
    </tabs.Tabs>
    <div class="end wide-only"><TallyLine tally={@work.tally}/></div>
  </div>
  <tabs.Panel id="desk" class="stack">
    if @show is :comments {
      <CommentTable proposal_id={id} desk={@work} on.redact={@redacting = value}/>
    } else {
      if @work.summaries.is_empty() {
        <p class="empty">"There are no summaries yet. Start by ticking some comments."</p>
      }
      for summary in @work.summaries.sorted_by(it => Int(it.advice))
          key summary.wording.summary_id {
        held =
          @work.comments.filter(comment => comment.pick.summary_id == summary.wording.summary_id)
        <DeskSummaryCard
          proposal_id={id}
          summary={summary}
          comments={held}
          on.redact={@redacting = value}
        />
      }
    }
  </tabs.Panel>
  if @redacting is some(author_id) {
    <RedactionDialog
      proposal_id={id}
      comment={@work.comments.first_where(comment => comment.pick.author_id == author_id)}
      on.close={@redacting = none}
    />
  }
}

view TabLabel(title: Str, count: Int, chore: Str) {
  "{title} "
  if count > 0 {
    <span class="badge warning">"{count}" <span class="wide-only">" {chore}"</span></span>
  }
}
