// Where a resident sends their comment, and follows what becomes of it.
import ../../share/marks { Quote }
import ../../share/standing { is_objection }
import ../../src/comments { OwnComment }
import ../../src/proposals
import ./comment_forms { CommentCard, NewCommentForm }
import ./proposal_layout { ProposalLayout, ProposalText }
import ./quotation { Quotation, quoted_answer }
import ./rating_card { EarlierObjectionNotice, RatingCard }

view CommentScreen(id: Text) at "/proposals/{id}/my-comment" in ProposalLayout {
  live proposal = await Server.proposals.one(id)
  live mine = await Server.comments.mine(id)

  if @mine.comment is some(comment) {
    // On a phone, a long comment would push this off the first screen if it were in a column.
    if comment.earlier_objection is some(objection) {
      <EarlierObjectionNotice proposal_id={id} objection={objection}/>
    }
    <div class="columns">
      <div class="stack">
        <CommentCard proposal={@proposal} comment={comment}/>
        if comment.redacted is some(quote) { <RedactedCard comment={comment} quote={quote}/> }
      </div>
      if comment.summary is some(wording) {
        <RatingCard
          proposal_id={id}
          wording={wording}
          answer={comment.answer}
          set_aside={if comment.earlier_objection is none { comment.set_aside } else { none }}
          rated_before={comment.rated_before}
        />
      } else {
        <div class="empty">
          <h2>"Not yet summarized"</h2>
          <p>
            "Once the clerk puts your comment under a summary, we'll email you to ask whether it's fair."
          </p>
        </div>
      }
    </div>
  } else if @mine.refusal is some(reason) {
    <p class="empty">{reason}</p>
  } else {
    <ProposalText proposal={@proposal}/>
    <NewCommentForm proposal_id={id}/>
  }
}

view RedactedCard(comment: OwnComment, quote: Quote) {
  verdict = quoted_answer(comment.answer, comment.earlier_objection)?.verdict

  <article class="card stack redacted">
    <hgroup>
      <h2>"The clerk has withheld some of your words"</h2>
      if is_objection(verdict) {
        <p>"This is what the public sees. Board members can read it in full."</p>
      } else {
        <p>
          "This is what the public would see if you objected. Board members could then read it in full."
        </p>
      }
    </hgroup>
    <Quotation quote={quote} verdict={verdict}/>
  </article>
}
