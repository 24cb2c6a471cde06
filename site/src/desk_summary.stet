// One summary on the clerk's desk: how it's been rated, and what to do about that.
import calls
import icons { Icon }
import ../../src/desk { DeskComment, DeskSummary }
import ../../src/summaries
import ./desk_quotation { DeskQuotation, has_objection }
import ./quotation { earlier_objections_heading }
import ./redaction_list { RedactionList }
import ./summary_dialogs { RewordDialog, SplitDialog }
import ./tally_views { TallyLine }

// `on.redact` is given the id of a comment's author.
pub view DeskSummaryCard(
  proposal_id: Text,
  summary: DeskSummary,
  comments: List<DeskComment>,
  on.redact: Text,
) {
  live advice = summary.advice
  live objected_earlier = comments.filter(comment => comment.earlier_objection is not none)
  live others = comments.filter(it => not has_objection(it))

  <article class="card stack">
    <div class="row">
      <span
        class="badge advice"
        class.warning={@advice.needs_work()}
        class.success={@advice is :keep}
      >
        {@advice.label}
      </span>
      <small class="muted">{@advice.reason}</small>
    </div>
    <h2 class="summary-text">{summary.wording.text}</h2>
    <div class="row">
      <TallyLine tally={summary.tally}/>
      <SummaryButtons proposal_id={proposal_id} summary={summary} comments={comments}/>
    </div>
    <Redactable
      proposal_id={proposal_id}
      comments={comments.filter(comment => comment.standing is :disputed)}
      on.redact={on.redact(value)}
    />
    if not @objected_earlier.is_empty() {
      <h3 class="earlier">{earlier_objections_heading(@objected_earlier.size)}</h3>
      <Redactable
        proposal_id={proposal_id}
        comments={@objected_earlier}
        on.redact={on.redact(value)}
      />
    }
    if not @others.is_empty() {
      <details class="aside">
        other = if @objected_earlier.is_empty() { "" } else { "other " }
        <summary>"Read the {other}confirmed and unanswered comments ({@others.size})"</summary>
        <div class="stack">
          <Redactable proposal_id={proposal_id} comments={@others} on.redact={on.redact(value)}/>
        </div>
      </details>
    }
  </article>
}

view SummaryButtons(proposal_id: Text, summary: DeskSummary, comments: List<DeskComment>) {
  live text = summary.wording.text
  live decision = calls.deciding_on(summary.wording)
  var is_rewording = false
  var is_splitting = false

  <div class="row end">
    <button
      class="small"
      class.primary={summary.advice is :rewrite}
      aria-label="Reword {@text}"
      on.click={@is_rewording = true}
    >
      <Icon name={icons.pencil}/>"Reword"
    </button>
    if comments.size > 1 {
      <button
        class="small"
        class.primary={summary.advice is :split}
        aria-label="Split {@text}"
        on.click={@is_splitting = true}
      >
        <Icon name={icons.split}/>"Split"
      </button>
    } else if comments.is_empty() {
      <button
        class="small"
        aria-label="Delete {@text}"
        on.click={await Server.summaries.delete(proposal_id, @decision.seen)}
      >
        "Delete"
      </button>
    }
  </div>
  if @is_rewording {
    <RewordDialog
      proposal_id={proposal_id}
      wording={summary.wording}
      comments={comments}
      on.close={@is_rewording = false}
    />
  }
  if @is_splitting {
    <SplitDialog proposal_id={proposal_id} comments={comments} on.close={@is_splitting = false}/>
  }
}

view Redactable(proposal_id: Text, comments: List<DeskComment>, on.redact: Text) {
  for comment in comments key comment.pick.author_id {
    <div>
      <DeskQuotation comment={comment}/>
      <RedactionList
        proposal_id={proposal_id}
        comment={comment}
        on.redact={on.redact(comment.pick.author_id)}
      />
    </div>
  }
}
