// What the server saves. Rows are held in memory, and each change is synced to a log on disk before
// the reply is sent. rules.stet has the rules that every change has to follow.
import server/members
import server/private_rows { Private }
import server/saved_state
import server/store
import ../share/marks { Withheld }
import ../share/standing { Verdict }
import ../share/tally { Tally }
import ./roles { Role }
import ./rules

// A form shows the message that follows each `where`.
pub type UserName = Text
  where not it.is_blank() and it.char_count() <= 100, "Enter a name of up to 100 characters."

pub type Title = Text
  where not it.is_blank() and it.char_count() <= 150, "Enter a title of up to 150 characters."

pub type Description = Text
  where not it.is_blank() and it.char_count() <= 5_000, "Describe it in up to 5,000 characters."

pub type CommentText = Text
  where not it.is_blank() and it.char_count() <= 5_000, "Write a comment of up to 5,000 characters."

pub type SummaryText = Text
  where not it.is_blank() and it.char_count() <= 300, "Write a summary of up to 300 characters."

pub type Note = Text where it.char_count() <= 1_000, "Keep it to 1,000 characters."

// What each part of a proposal was before one change, or none if that part stayed the same.
pub data ProposalChange {
  changed_at: Moment,
  title: Title?,
  description: Description?,
  closes_at: Moment?,
}

// `edited_at` is when its words last changed, since people may have commented on the earlier ones.
pub data Proposal {
  title: Title,
  description: Description,
  closes_at: Moment,
  edited_at: Moment? = none,
}

// Whether it's still taking comments.
pub fn Proposal.is_open(self, now: Moment) -> Bool { now < @closes_at }

// A proposal's id and then the author's, so nobody can have two comments on one proposal.
pub type CommentKey = (Text, Text)

pub data Comment { text: CommentText, written_at: Moment }

pub data Redaction { id: Text, withheld: Withheld, clerk_id: Text, made_at: Moment }

pub const max_redactions = 20

// One comment's, oldest first.
pub type Redactions = List<Redaction> where it.size <= max_redactions

// A proposal's id, and then the summary's own.
pub type SummaryKey = (Text, Text)

// A wording that has been replaced, and how it stood at that moment.
pub data PastWording { text: SummaryText, replaced_at: Moment, confirmed: Size, disputed: Size }

pub data Summary { text: SummaryText, earlier: List<PastWording> = [] }

// A summary as it reads at one time. `revision` keeps cleared ratings from coming back, if it's
// later changed back to the same text.
pub data Wording { summary_id: Text, revision: Int, text: SummaryText }

pub fn Summary.wording(self, id: Str) -> Wording {
  Wording { summary_id: id, revision: @earlier.size, text: @text }
}

// A rating names the wording that it judged, and never counts for any other.
pub data Rating { wording: Wording, verdict: Verdict, note: Note }

// A proposal's id, and then the kept record's own.
pub type KeptKey = (Text, Text)

pub const max_kept_records = 10

pub data KeptSummary { id: Text, summary: Summary, tally: Tally, objection_count: Size }

// A record as it stood, with its summaries in their order. It never changes, so it holds no
// resident's name or words, which have to stay theirs to take back.
pub data KeptRecord {
  kept_at: Moment,
  title: Title,
  description: Description,
  tally: Tally,
  summaries: List<KeptSummary>,
}

// A comment's key, and then a kept record's id.
pub type KeptObjectionKey = (Text, Text, Text)

// Whether an objector's note is the one that they had when a record was kept. If it isn't, they had
// none then, or have taken that one down.
pub type KeptNote = same | added_since | taken_down

pub data KeptAnswer { verdict: Verdict, objected_to: SummaryText, note: KeptNote }

// Where an objection was when a record was kept. Until its author answers again, their rating says
// what it was, and `answer` is none.
pub data KeptObjection { summary_id: Text, is_earlier: Bool, answer: KeptAnswer? = none }

// Takes its author's latest rating.
pub fn KeptObjection.answer_when_kept(self, latest: Rating) -> KeptAnswer {
  @answer else KeptAnswer { verdict: latest.verdict, objected_to: latest.wording.text, note: :same }
}

pub data KeptIndexes { place: store.Index<(Text, Text, Text, Bool)> }

pub KeptIndexes is store.Indexes<KeptObjectionKey, KeptObjection> {
  fn add_keys(edit self, key: KeptObjectionKey, kept: KeptObjection) {
    @place.add((key.0, key.2, kept.summary_id, kept.is_earlier))
  }
}

pub data PlacementIndexes { summary: store.Index<SummaryKey> }

pub PlacementIndexes is store.Indexes<CommentKey, Text> {
  fn add_keys(edit self, key: CommentKey, summary_id: Text) { @summary.add((key.0, summary_id)) }
}

pub data RatingIndexes { summary: store.Index<SummaryKey> }

pub RatingIndexes is store.Indexes<CommentKey, Rating> {
  fn add_keys(edit self, key: CommentKey, rating: Rating) {
    @summary.add((key.0, rating.wording.summary_id))
  }
}

pub type State {
  // By user id. Show these to others, and not email addresses.
  pub names: store.Table<Text, UserName> = store.Table(),
  pub proposals: store.Table<Text, Proposal> = store.Table(),  // by id
  pub comments: store.Table<CommentKey, Private<Comment>> = store.Table(),
  pub summaries: store.Table<SummaryKey, Summary> = store.Table(),

  // The id of the summary that each comment is under, if it's under one.
  pub placements: store.Table<CommentKey, Text, store.InMemory, PlacementIndexes> = store.Table(),

  // Each author's latest rating. `counting.answer_at` says whether it still counts. An objection
  // stays public either way. Only answers.stet changes these.
  pub ratings: store.Table<CommentKey, Rating, store.InMemory, RatingIndexes> = store.Table(),

  // Each change that was made while its proposal had a comment, by proposal id and position.
  pub history: store.Table<(Text, Int), ProposalChange> = store.Table(),

  // A passage is as private as the comment that it's from, so each row's owner is that author.
  pub redactions: store.Table<CommentKey, Private<Redactions>> = store.Table(),

  pub kept_records: store.Table<KeptKey, KeptRecord> = store.Table(),

  // Who is on each kept record, and has objected ever since. Their words come from today's rows.
  pub kept_objections: store.Table<KeptObjectionKey, KeptObjection, store.InMemory, KeptIndexes> =
    store.Table(),
}

pub State is store.Tables

pub const database = saved_state.Database<State>.new()

// Users sign in with an email address that they've shown is theirs. Their session is in a cookie.
pub const store_options: saved_state.Options = saved_state.Options {
  members: members.Options {
    token_transport: :cookie,
    names: :confirmed_emails,
    top_role: Role.admin.rank(),  // so that an admin who leaves can be removed by another
  },
}

pub State is saved_state.Stored {
  keeps_members = true
  keeps_jobs = true

  // Only admins manage accounts, so that a clerk can't disable a resident who objects.
  staff_role = Role.admin.rank()

  // A change that breaks a rule saves nothing. A `proved require` also has the prover show that no
  // mutation can break it.
  fn rules(before: State, after: State, edit tx: saved_state.Tx) {
    // A new table won't compile until it's listed here. Give it a rule too.
    State {
      names: _,
      proposals: _,
      comments: _,
      summaries: _,
      placements: _,
      ratings: _,
      history: _,
      redactions: _,
      kept_records: _,
      kept_objections: _,
    } = after

    tx.guard_rule(
      "only an admin can set someone else's name",
      rules.only_own_name(before, after, tx),
    )

    proposals_by_clerk = tx.keeps_rule(
      "only a clerk can change a proposal",
      rules.proposals_by_clerk(before, after, tx),
    )
    proved require proposals_by_clerk

    commented_proposals_stay = tx.keeps_rule(
      "a proposal that has comments stays",
      rules.commented_proposals_stay(before, after),
    )
    proved require commented_proposals_stay

    history_is_true = tx.keeps_rule(
      "a proposal's history has just the changes made under its comments",
      rules.history_is_true(before, after, tx),
    )
    proved require history_is_true

    comments_by_author = tx.keeps_rule(
      "only its author can change a comment",
      rules.comments_by_author(before, after, tx),
    )
    proved require comments_by_author

    comments_from_residents = tx.keeps_rule(
      "only a resident can send a comment",
      rules.comments_from_residents(before, after, tx),
    )
    proved require comments_from_residents

    comments_in_time =
      tx.keeps_rule("comments are fixed at the deadline", rules.comments_in_time(before, after, tx))
    proved require comments_in_time

    changed_comments_start_over = tx.keeps_rule(
      "a changed comment starts over",
      rules.changed_comments_start_over(before, after),
    )
    proved require changed_comments_start_over

    summaries_by_clerk =
      tx.keeps_rule("only a clerk can summarize", rules.summaries_by_clerk(before, after, tx))
    proved require summaries_by_clerk

    unplaced_by_author = tx.keeps_rule(
      "a clerk can't unsummarize a comment",
      rules.unplaced_by_author(before, after, tx),
    )
    proved require unplaced_by_author

    earlier_wordings_stay = tx.keeps_rule(
      "a summary keeps its earlier wordings",
      rules.earlier_wordings_stay(before, after),
    )
    proved require earlier_wordings_stay

    ratings_by_author = tx.keeps_rule(
      "only its author can change a rating",
      rules.ratings_by_author(before, after, tx),
    )
    proved require ratings_by_author

    ratings_of_own_summary = tx.keeps_rule(
      "a rating is of the summary over one's own comment",
      rules.ratings_of_own_summary(before, after),
    )
    proved require ratings_of_own_summary

    redactions_by_clerk = tx.keeps_rule(
      "only a clerk can redact, and that changes nothing else",
      rules.redactions_by_clerk(before, after, tx),
    )
    proved require redactions_by_clerk

    redactions_go_with_comment = tx.keeps_rule(
      "a withdrawn comment leaves no redactions",
      rules.redactions_go_with_comment(before, after),
    )
    proved require redactions_go_with_comment

    records_kept_by_clerk = tx.keeps_rule(
      "only a clerk can keep a record, and that changes nothing else",
      rules.records_kept_by_clerk(before, after, tx),
    )
    proved require records_kept_by_clerk

    kept_records_are_fixed = tx.keeps_rule(
      "a kept record never changes, and lasts as long as its proposal",
      rules.kept_records_are_fixed(before, after),
    )
    proved require kept_records_are_fixed

    kept_objections_last_until_ended = tx.keeps_rule(
      "an objection joins a record only as it's kept, and leaves just when it ends",
      rules.kept_objections_last_until_ended(before, after),
    )
    proved require kept_objections_last_until_ended

    kept_objections_stay_as_they_were = tx.keeps_rule(
      "a kept objection stays as it was, apart from losing a note that's replaced",
      rules.kept_objections_stay_as_they_were(before, after),
    )
    proved require kept_objections_stay_as_they_were

    // No mutation can make valid rows invalid. Only tests skip this, as package.stet ensures.
    if not tx.skips_proof {
      proved require if before.is_valid() { after.is_valid() }
      proved require if before.is_valid() { rules.new_wordings_start_unanswered(before, after) }
      proved require if before.is_valid() { rules.objections_stay(before, after, tx.user_id) }
    }
  }

  fn invariants(before: State, after: State, edit checks: saved_state.Checks) {
    checks.guard_rule(
      "a placement has a comment and a summary",
      rules.placements_are_whole(before, after),
    )

    checks.guard_rule(
      "a rated comment is under a summary",
      rules.rated_comments_are_placed(before, after),
    )

    checks.guard_rule(
      "no rating is of a wording that's yet to be written",
      rules.ratings_are_not_ahead(before, after),
    )

    // A start runs these checks on all the rows, and they let through none that are invalid. The
    // prover needs that a part at a time.
    proved require if before.is_valid() and checks.have_passed() { after.placements_are_whole() }
    proved require if before.is_valid() and checks.have_passed() {
      after.rated_comments_are_placed()
    }

    proved require if before.is_valid() and checks.have_passed() { after.ratings_are_not_ahead() }
    proved require if before.is_valid() and checks.have_passed() { after.is_valid() }
  }
}

// What's true of all the saved rows, at a start and after every change. Claims may rest on it.
pub spec fn State.is_valid(self) -> Bool {
  @placements_are_whole() and @rated_comments_are_placed() and @ratings_are_not_ahead()
}

spec fn State.placements_are_whole(self) -> Bool {
  every key: CommentKey {
    if @placements.row(key) is some(id) { @comments.has(key) and @summaries.has((key.0, id)) }
  }
}

spec fn State.rated_comments_are_placed(self) -> Bool {
  every key: CommentKey {
    if @ratings.has(key) { @placements.has(key) }
  }
}

spec fn State.ratings_are_not_ahead(self) -> Bool {
  every key: CommentKey {
    if @ratings.row(key) is some(rating)
        and @summaries.row((key.0, rating.wording.summary_id)) is some(summary) {
      rating.wording.revision <= summary.earlier.size
    }
  }
}

pub proof fn new_state_is_valid() { claim State {}.is_valid() }
