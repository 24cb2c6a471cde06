// A proposal's public record, which board members and visitors read.
import locale
import ../../src/proposals { ShownProposal }
import ./proposal_layout { ProposalLayout }

view RecordScreen(id: Text) at "/proposals/{id}" in ProposalLayout {
  live proposal = await Server.proposals.one(id)

  <ProposalText proposal={@proposal}/>
}

pub view ProposalText(proposal: ShownProposal) {
  <div>
    <p class="written description">{proposal.details.description}</p>
    if proposal.edited_at is some(edited_at) {
      <small class="muted">
        "The clerk edited this proposal on {locale.moment_date(edited_at)}."
      </small>
    }
  </div>
}
