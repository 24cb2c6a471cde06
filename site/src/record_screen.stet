// A proposal's public record, which board members and visitors read.
import icons { Icon }
import ../../share/tally { Tally }
import ../../src/account
import ../../src/minutes
import ../../src/proposals
import ../../src/record { EarlierQuote, Objection, PublicSummary }
import ./full_words { FullWords }
import ./kept_records { KeepButton, KeptList }
import ./proposal_history { HistoryNotice, ProposalHistory }
import ./proposal_layout { ProposalLayout, ProposalText }
import ./quotation { Quotation, earlier_objections_heading }
import ./tally_views { TallyBubbles, TallyFigures, TallyLine }
import ./wording_history { WordingHistory }

view RecordScreen(id: Text) at "/proposals/{id}" in ProposalLayout {
  live me = await Server.account.me()
  live proposal = await Server.proposals.one(id)
  live shown = await Server.record.get(id)
  live changes = await Server.proposals.history(id)
  live kept = await Server.minutes.list(id)

  <KeptList proposal_id={id} kept={@kept}/>
  <ProposalText proposal={@proposal} has_history_notice={not @changes.is_empty()}/>
  <HistoryNotice changes={@changes}/>
  <WithheldNotice summaries={@shown.summaries}/>
  <Overview tally={@shown.tally}/>
  <SummariesHeader is_empty={@shown.summaries.is_empty()}>
    if @me?.is_clerk == true { <KeepButton proposal_id={id}/> }
    <button class="screen-only wide-only" on.click={Window.print()}>
      <Icon name={icons.printer}/>"Print for the meeting"
    </button>
  </SummariesHeader>
  for summary in @shown.summaries key summary.wording.summary_id {
    <SummaryCard proposal_id={id} summary={summary} may_open={@me?.is_board_member == true}/>
  }
  <ProposalHistory changes={@changes}/>
}

pub view Overview(tally: Tally) {
  <div class="card stack overview">
    if tally.total() == 0 {
      <h2>"No comments yet"</h2>
    } else {
      <h2>"{tally.total().with_noun("resident has", "residents have")} commented"</h2>
      <TallyBubbles tally={tally}/>
    }
    <TallyFigures tally={tally}/>
  </div>
}

pub view SummariesHeader(is_empty: Bool, children: view()) {
  <header>
    <hgroup>
      <h2>"What residents said"</h2>
      <p>"The clerk wrote these summaries. Only the people under each one can confirm it."</p>
    </hgroup>
    children()
  </header>
  if is_empty {
    <p class="empty">"The clerk hasn't written any summaries yet."</p>
  }
}

pub view WithheldNotice(summaries: List<PublicSummary>) {
  live count = summaries.sum(
    summary => summary.disputes.count(it => it.quote.has_mark())
      + summary.earlier_objections.count(it => it.objection.quote.has_mark())
  )

  if @count == 0 { return }
  <p class="alert">
    "{@count.with_noun("objection has", "objections have")} words withheld by the clerk. A mark shows where, and why."
  </p>
}

// `ended` is how many objections a kept record no longer shows under it.
pub view SummaryCard(proposal_id: Text, summary: PublicSummary, may_open: Bool, ended: Size = 0) {
  live confirmed = summary.tally.confirmed

  <article class="card summary">
    <p class="supporters" class.nobody={@confirmed == 0}>
      <strong>{@confirmed.with_commas()}</strong>
      if @confirmed == 1 { " confirmed supporter" } else { " confirmed supporters" }
    </p>
    <div class="stack">
      <h3 class="summary-text">{summary.wording.text}</h3>
      <TallyLine tally={summary.tally}/>
      <WordingHistory earlier={summary.earlier}/>
      if not summary.disputes.is_empty() {
        <Disputes disputes={summary.disputes} proposal_id={proposal_id} may_open={may_open}/>
      }
      if not summary.earlier_objections.is_empty() {
        <EarlierObjections
          quotes={summary.earlier_objections}
          proposal_id={proposal_id}
          may_open={may_open}
        />
      }
      if ended > 0 { <EndedObjections count={ended}/> }
    </div>
  </article>
}

view EndedObjections(count: Size) {
  who = if count == 1 { "Its author" } else { "Each author" }

  <p class="muted ended">
    "{count.with_noun("objection that was here is", "objections that were here are")} no longer shown. {who} has since answered again, taken it back, or changed or withdrawn their comment."
  </p>
}

view Disputes(proposal_id: Text, disputes: List<Objection>, may_open: Bool) {
  <div class="stack disputes">
    <h4>"{disputes.size.with_noun("resident says", "residents say")} they were misheard"</h4>
    for i, dispute in disputes key i {
      <QuotedObjection proposal_id={proposal_id} objection={dispute} may_open={may_open}/>
    }
  </div>
}

view EarlierObjections(proposal_id: Text, quotes: List<EarlierQuote>, may_open: Bool) {
  <div class="stack earlier-objections">
    <h4>{earlier_objections_heading(quotes.size)}</h4>
    for i, quote in quotes key i {
      <QuotedObjection
        proposal_id={proposal_id}
        objection={quote.objection}
        may_open={may_open}
        objected_to={quote.objected_to}
      />
    }
  </div>
}

view QuotedObjection(
  proposal_id: Text,
  objection: Objection,
  may_open: Bool,
  objected_to: Text? = none,
) {
  <Quotation
    quote={objection.quote}
    verdict={objection.verdict}
    objected_to={objected_to}
    is_note_taken_down={objection.is_note_taken_down}
  />
  if may_open and objection.handle is some(handle) {
    <FullWords key={handle} proposal_id={proposal_id} handle={handle} verdict={objection.verdict}/>
  }
}
