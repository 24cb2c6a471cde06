// Where a clerk summarizes a proposal's comments.
import ../../src/desk
import ./comment_table { CommentTable }
import ./proposal_layout { ProposalLayout }
import ./tally_views { TallyLine }

view DeskScreen(id: Text) at "/proposals/{id}/desk" in ProposalLayout {
  live work = await Server.desk.get(id)

  <TallyLine tally={@work.tally}/>
  <CommentTable proposal_id={id} desk={@work}/>
}
