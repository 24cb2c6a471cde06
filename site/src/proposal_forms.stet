// The clerk's forms for a proposal.
import editing { Draft }
import router
import ../../src/proposals { Details, ShownProposal }
import ./form_dialog { FormDialog }
import ./layout { Field, LongField }

pub view NewProposalDialog(on.close) {
  var draft = Draft<Details>.blank()

  <FormDialog form_id="new-proposal" class="roomy" aria-label="New proposal" on.close={on.close()}>
    <form
      id="new-proposal"
      edits={edit @draft}
      key="new proposal"
      on.submit={
        id = await Server.proposals.add(form)
        router.push("/proposals/{id}")
      }
    >
      <h2>"New proposal"</h2>
      <ProposalFields details={edit @draft}/>
      <footer>
        <button type="button" on.click={on.close()}>"Cancel"</button>
        <button class="primary">"Post it"</button>
      </footer>
    </form>
  </FormDialog>
}

pub view EditProposalDialog(proposal: ShownProposal, on.close) {
  var draft = Draft.of(proposal.details)

  <FormDialog
    form_id="edit-proposal"
    class="roomy"
    aria-label="Edit the proposal"
    on.close={on.close()}
  >
    <form
      id="edit-proposal"
      edits={edit @draft}
      key={proposal.id}
      on.submit={
        await Server.proposals.update(proposal.id, form)
        on.close()
      }
    >
      <h2>"Edit the proposal"</h2>
      <ProposalFields details={edit @draft}/>
      if proposal.tally.total() > 0 {
        <p class="alert warning">
          "Residents have commented, so what you replace stays in the proposal's public history."
        </p>
      }
      <footer>
        <button type="button" on.click={on.close()}>"Cancel"</button>
        <button class="primary">"Save"</button>
      </footer>
    </form>
  </FormDialog>
}

view ProposalFields(edit details: Draft<Details>) {
  <Field label="Title" value={edit @details.title} required/>
  <LongField label="What the board proposes" value={edit @details.description} required/>
  <Field label="Comments close" type="datetime-local" value={edit @details.closes_at} required/>
}
