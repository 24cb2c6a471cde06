// What the saved rows mean, for claims to compare the code with. These read the rows directly, and
// share no helper with the code, so that one slip can't change both.
import ../share/standing { Standing }
import ./state { CommentKey, State }

// Which of the four counts a comment is in.
pub spec fn standing(db: State, key: CommentKey) -> Standing {
  id = db.placements.row(key) else return :unsummarized
  summary = db.summaries.row((key.0, id)) else return :unsummarized
  rating = db.ratings.row(key) else return :unanswered
  is_of_these_words = rating.wording.summary_id == id
    and rating.wording.revision == summary.earlier.size
    and rating.wording.text == summary.text
  if not is_of_these_words { return :unanswered }
  if rating.verdict is :fair { :confirmed } else { :disputed }
}
