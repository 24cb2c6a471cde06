// The first screen says how the app works, and lists the proposals.
import icons { Icon }
import ../../src/account
import ../../src/comments
import ../../src/proposals { ShownProposal }
import ./layout { Shell }
import ./prompts { RatingPrompt }
import ./proposal_forms { NewProposalDialog }
import ./proposal_layout { Deadline }
import ./tally_views { TallyLine }

view HomeScreen() at "/" in Shell {
  live me = await Server.account.me()
  live listed = await Server.proposals.list()
  live mine = await Server.comments.standings()
  var is_posting = false

  for own in @mine if own.standing is :unanswered { <RatingPrompt waiting={own}/> }
  <Introduction/>
  <header>
    <h2>"Proposals before the board"</h2>
    if @me?.is_clerk == true {
      <button class="primary" on.click={@is_posting = true}>
        <Icon name={icons.plus}/>"Post a proposal"
      </button>
    }
  </header>
  if @listed.is_empty() {
    <p class="empty">"The board hasn't posted any proposals yet."</p>
  }
  <div class="stack">
    for proposal in @listed {
      <ProposalCard
        proposal={proposal}
        has_commented={@mine.any(own => own.proposal_id == proposal.id)}
      />
    }
  </div>
  if @is_posting { <NewProposalDialog on.close={@is_posting = false}/> }
}

view Introduction() {
  <div class="introduction">
    <h1>"The board reads a summary of what you said. You say whether it's fair."</h1>
    <ol>
      <li><strong>"You comment"</strong>"Tell the school board what you think of a proposal."</li>
      <li>
        <strong>"The clerk summarizes"</strong>
        "Comments that make the same point share a short summary."
      </li>
      <li>
        <strong>"You have the last word"</strong>
        "If it misses your point, the board reads your words in full."
      </li>
    </ol>
  </div>
}

view ProposalCard(proposal: ShownProposal, has_commented: Bool) {
  <article class="card stack proposal">
    <h3><a href="/proposals/{proposal.id}">{proposal.details.title}</a></h3>
    <p class="excerpt muted">{proposal.details.description}</p>
    <TallyLine tally={proposal.tally}/>
    <div class="row">
      <Deadline proposal={proposal}/>
      if has_commented { <span class="badge primary end">"You commented"</span> }
    </div>
  </article>
}
