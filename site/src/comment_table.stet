// Every comment on a proposal, for the clerk to search, pick and put under a summary.
import calls { Seen }
import fields
import icons { Icon }
import extra/data_table { DataTable }
import widgets/menus
import widgets/toasts
import ../../src/desk { Desk, DeskComment }
import ../../src/summaries { Wording }
import ./compact { compact }
import ./redaction_list { RedactionList }
import ./summary_dialogs { NewSummaryDialog }

data Row { author: Text, text: Text, counted_as: Text, summary: Text, comment: DeskComment }

Row is fields.Fields

// The comments that still need a summary come first.
fn rows_of(desk: Desk) -> List<Row> {
  texts = Map.of(desk.summaries, summary => (summary.wording.summary_id, summary.wording.text))
  desk.comments.sorted_by(comment => comment.standing is not :unsummarized).map(comment => Row {
    author: comment.author,
    text: comment.text,
    counted_as: comment.standing.label,
    summary: if comment.pick.summary_id is some(id) and texts.get(id) is some(text) {
      text
    } else {
      ""
    },
    comment,
  })
}

// `on.redact` is given the id of a comment's author.
pub view CommentTable(proposal_id: Text, desk: Desk, on.redact: Text) {
  live columns = [
    data_table.column("author", "Resident"),
    data_table.column("text", "Comment", sortable: false, cell_class: "wrap"),
    data_table.column("counted_as", "Counted as", filter: true),
    data_table.column("summary", "Summary", cell_class: "wrap"),
  ]
  live rows = rows_of(desk)
  live table =
    data_table.table(@rows, row => row.comment.pick.author_id, @columns, selectable: true)
  var is_writing = false

  // These are as they were when they were ticked, so the server notices if one has changed since.
  live picked = @table.rows_when_selected().map(row => row.comment)

  action move_under(target: Wording) {
    skip if running

    picks = @picked.map(comment => comment.pick)

    // allow(unchecked-edit): the picks are as ticked, and the wording is what was just pressed.
    await Server.summaries.move_under(proposal_id, Seen.of(picks), Seen.of(target))
    @table.clear_selection()
    toasts.show("Moved {picks.size.with_noun("comment", "comments")}.", kind: :success)
  }

  <p class="muted">"Tick the comments that make the same point, and give them one summary."</p>
  <DataTable
    table={@table}
    label="Comments"
    class="comment-table"
    empty="No comments have come in yet."
  >
    view buttons() {
      <menus.Menu
        disabled={@picked.is_empty() or desk.summaries.is_empty()}
        popup_class="summary-menu"
      >
        view label() { "Put under" <Icon name={icons.chevron_down}/> }
        for summary in desk.summaries key summary.wording.summary_id {
          <menus.MenuItem on.click={move_under(summary.wording)}>
            <span class="verbatim">{summary.wording.text}</span>
          </menus.MenuItem>
        }
      </menus.Menu>
      <button class="primary" disabled={@picked.is_empty()} on.click={@is_writing = true}>
        "Write a summary"
      </button>
    }
    view cell(row, field) {
      match field {
        "author" => <span class="verbatim">{row.author}</span>
        "text" => <div class="words">
          <blockquote class="written">{compact(row.text)}</blockquote>
          <RedactionList
            proposal_id={proposal_id}
            comment={row.comment}
            on.redact={on.redact(row.comment.pick.author_id)}
          />
        </div>
        "counted_as" => <span
          class="badge"
          class.success={row.comment.standing is :confirmed}
          class.warning={row.comment.standing is :disputed}
          class.primary={row.comment.standing is :unsummarized}
        >
          {row.counted_as}
        </span>
        "summary" => <small class="muted verbatim">{row.summary}</small>
        else => "{@table.cell_text(row, field)}"
      }
    }
  </DataTable>
  if @is_writing {
    <NewSummaryDialog
      proposal_id={proposal_id}
      comments={@picked}
      on.save={@table.clear_selection()}
      on.close={@is_writing = false}
    />
  }
}
