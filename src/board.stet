// How a board member reads an objection that has words withheld from the public.
import server/backend { User }
import ../share/marks { Words }
import ./access
import ./facts
import ./roles { Role }
import ./state { CommentKey, State }

// Takes the handle that the record gives. It's none once the objection has ended or lost its marks.
export query in_full(user: User, db: State, proposal_id: Text, handle: Text) -> Words? {
  claim succeeds == (user.role == Role.board_member.rank())

  // They're sent the words of a standing objection that has a mark, and nothing else.
  claim if succeeds and result is not none {
    any key: CommentKey {
      key.0 == proposal_id
        and facts.handle(db, key) == handle
        and result == facts.all_words(db, key)
    }
  }

  // No such objection is kept from them.
  claim if succeeds and result is none {
    every author_id: Text { facts.handle(db, (proposal_id, author_id)) != handle }
  }

  access.check_board_member(user)
  redacted = db.redactions.all().under(proposal_id).keys()
  prove every key in redacted { key.0 == proposal_id }
  key = try redacted.first_where(
    it => access.handle(db, it) == handle and access.has_public_mark(db, it)
  )
  prove key.0 == proposal_id and facts.handle(db, key) == handle
  access.words(db, user, key)
}
