// Lets a board member open an objection that has marks. None of this is printed, and it isn't a
// dialog, since an open one would be printed in place of the record.
import icons { Icon }
import ../../share/standing { Verdict }
import ../../src/board
import ./quotation { Quotation }

pub view FullWords(proposal_id: Text, handle: Text, verdict: Verdict) {
  var is_open = false

  <div class="screen-only">
    <button class="small" aria-expanded={@is_open} on.click={@is_open = not @is_open}>
      <Icon name={icons.eye}/>if @is_open { "Close the full words" } else { "Read it in full" }
    </button>
    if @is_open {
      <Opened proposal_id={proposal_id} handle={handle} verdict={verdict}/>
    }
  </div>
}

view Opened(proposal_id: Text, handle: Text, verdict: Verdict) {
  live opened = Server.board.in_full(proposal_id, handle)

  if @opened is some(some(words)) {
    <div class="in-full">
      <small class="muted">
        "For the board only. The public sees the marks, and so does a printout."
      </small>
      <Quotation quote={words.unmarked()} verdict={verdict}/>
    </div>
  }
}
