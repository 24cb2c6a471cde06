// What tells a resident that it's their turn.
import ../../src/comments { OwnStanding }

pub view RatingPrompt(waiting: OwnStanding) {
  <div class="prompt">
    <p>
      <strong>"Did we hear you right?"</strong>
      "The summary of your comment on “{waiting.title}” is waiting for your answer."
    </p>
    <a class="button primary" href="/proposals/{waiting.proposal_id}/my-comment">
      "Read your summary"
    </a>
  </div>
}

pub view CommentPrompt(proposal_id: Text) {
  <div class="prompt">
    <p><strong>"Have your say"</strong>"The board is still taking comments from residents."</p>
    <a class="button primary" href="/proposals/{proposal_id}/my-comment">"Write a comment"</a>
  </div>
}
