// A proposal's public record, which board members and visitors read.
import icons { Icon }
import ../../src/account
import ../../src/minutes
import ../../src/proposals
import ../../src/record
import ./full_words { FullWords }
import ./kept_records { KeepButton, KeptList }
import ./proposal_history { HistoryNotice, ProposalHistory }
import ./proposal_layout { ProposalLayout, ProposalText }
import ./record_views { Overview, SummariesHeader, SummaryCard, WithheldNotice }

view RecordScreen(id: Text) at "/proposals/{id}" in ProposalLayout {
  live me = await Server.account.me()
  live proposal = await Server.proposals.one(id)
  live shown = await Server.record.get(id)
  live changes = await Server.proposals.history(id)
  live kept = await Server.minutes.list(id)

  <KeptList proposal_id={id} kept={@kept}/>
  <ProposalText proposal={@proposal} has_history_notice={not @changes.is_empty()}/>
  <HistoryNotice changes={@changes}/>
  <WithheldNotice summaries={@shown.summaries}/>
  <Overview tally={@shown.tally}/>
  <SummariesHeader is_empty={@shown.summaries.is_empty()}>
    if @me?.is_clerk == true { <KeepButton proposal_id={id}/> }
    <button class="screen-only wide-only" on.click={Window.print()}>
      <Icon name={icons.printer}/>"Print for the meeting"
    </button>
  </SummariesHeader>
  for summary in @shown.summaries key summary.wording.summary_id {
    <SummaryCard summary={summary}>
      view under_objection(objection) {
        if @me?.is_board_member == true and objection.handle is some(handle) {
          <FullWords key={handle} proposal_id={id} handle={handle} verdict={objection.verdict}/>
        }
      }
    </SummaryCard>
  }
  <ProposalHistory changes={@changes}/>
}
