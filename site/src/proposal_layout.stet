// What goes around each of a proposal's screens.
import calls
import icons { Icon }
import locale
import router
import widgets/dialog
import widgets/menus
import ../../src/account
import ../../src/comments
import ../../src/proposals { ShownProposal }
import ./layout { Shell }
import ./prompts { CommentPrompt, RatingPrompt }
import ./proposal_forms { EditProposalDialog }

pub view ProposalLayout(id: Text, children: view()) at "/proposals/{id}" in Shell {
  live me = await Server.account.me()
  live proposal = await Server.proposals.one(id)
  live mine = await Server.comments.standings()
  live own = @mine.first_where(it => it.proposal_id == id)
  live is_official = @me is some(me) and me.role is not :resident
  live section: Text = router.segments().get(2) else ""

  <title>{@proposal.details.title}</title>
  <header class="proposal-header">
    <div class="stack">
      <nav><a href="/"><Icon name={icons.arrow_left}/>"All proposals"</a></nav>
      <h1>{@proposal.details.title}</h1>
      <Deadline proposal={@proposal}/>
    </div>
    if @me?.is_clerk == true { <ProposalMenu proposal={@proposal}/> }
  </header>
  <nav class="sections" aria-label="This proposal">
    <a href="/proposals/{id}" aria-current={if @section == "" { "page" }}>
      "Public record"
    </a>
    if not @is_official or @own is not none {
      <a href="/proposals/{id}/my-comment" aria-current={if @section == "my-comment" { "page" }}>
        "Your comment"
      </a>
    }
    if @me?.is_clerk == true {
      <a href="/proposals/{id}/desk" aria-current={if @section == "desk" { "page" }}>
        "Clerk's desk"
      </a>
    }
  </nav>
  if @section == "" {
    if @own is some(own) {
      if own.standing is :unanswered { <RatingPrompt waiting={own}/> }
    } else if @proposal.is_open and not @is_official {
      <CommentPrompt proposal_id={id}/>
    }
  }
  children()
}

pub view Deadline(proposal: ShownProposal) {
  closes_at = proposal.details.closes_at

  if proposal.is_open {
    <span class="status success">"Open for comment until {locale.date_time(closes_at)}"</span>
  } else {
    <span class="status">"Comments closed {locale.moment_date(closes_at)}"</span>
  }
}

view ProposalMenu(proposal: ShownProposal) {
  live decision = calls.deciding_on(proposal.details)
  var is_editing = false

  action delete() {
    skip if running

    if await dialog.confirm("Delete this proposal?", accept: "Delete", is_destructive: true) {
      await Server.proposals.delete(proposal.id, @decision.seen)
      router.push("/")
    }
  }

  <menus.Menu class="icon screen-only" aria-label="Manage the proposal">
    view label() { <Icon name={icons.ellipsis}/> }
    <menus.MenuItem on.click={@is_editing = true}>"Edit the proposal"</menus.MenuItem>
    <menus.MenuItem on.click={delete()}>"Delete the proposal"</menus.MenuItem>
  </menus.Menu>
  if @is_editing {
    <EditProposalDialog proposal={proposal} on.close={@is_editing = false}/>
  }
}

// The history's notice says more than this one, so the two aren't shown together.
pub view ProposalText(proposal: ShownProposal, has_history_notice: Bool = false) {
  <div>
    <p class="written description">{proposal.details.description}</p>
    if not has_history_notice and proposal.edited_at is some(edited_at) {
      <small class="muted">
        "The clerk edited this proposal on {locale.moment_date(edited_at)}."
      </small>
    }
  </div>
}
