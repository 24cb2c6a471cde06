// What today's record and a kept one both draw.
import ../../share/tally { Tally }
import ../../src/record { Objection, PublicSummary }
import ./quotation { Quotation, earlier_objections_heading }
import ./tally_views { TallyBubbles, TallyFigures, TallyLine }
import ./wording_history { WordingHistory }

pub view Overview(tally: Tally) {
  <div class="card stack overview">
    if tally.total() == 0 {
      <h2>"No comments yet"</h2>
    } else {
      <h2>"{tally.total().with_noun("resident has", "residents have")} commented"</h2>
      <TallyBubbles tally={tally}/>
    }
    <TallyFigures tally={tally}/>
  </div>
}

pub view SummariesHeader(is_empty: Bool, children: view()) {
  <header>
    <hgroup>
      <h2>"What residents said"</h2>
      <p>"The clerk wrote these summaries. Only the people under each one can confirm it."</p>
    </hgroup>
    children()
  </header>
  if is_empty {
    <p class="empty">"The clerk hasn't written any summaries yet."</p>
  }
}

pub view WithheldNotice(summaries: List<PublicSummary>) {
  live count = summaries.sum(
    summary => summary.disputes.count(it => it.quote.has_mark())
      + summary.earlier_objections.count(it => it.objection.quote.has_mark())
  )

  if @count == 0 { return }
  <p class="alert">
    "{@count.with_noun("objection has", "objections have")} words withheld by the clerk. A mark shows where, and why."
  </p>
}

// A screen can add to it under each objection, and at its end.
pub view SummaryCard(
  summary: PublicSummary,
  under_objection: view(Objection) = view(_) {},
  footnote: view() = view() {},
) {
  live confirmed = summary.tally.confirmed

  <article class="card summary">
    <p class="supporters" class.nobody={@confirmed == 0}>
      <strong>{@confirmed.with_commas()}</strong>
      if @confirmed == 1 { " confirmed supporter" } else { " confirmed supporters" }
    </p>
    <div class="stack">
      <h3 class="summary-text">{summary.wording.text}</h3>
      <TallyLine tally={summary.tally}/>
      <WordingHistory earlier={summary.earlier}/>
      if not summary.disputes.is_empty() {
        <div class="stack disputes">
          <h4>
            "{summary.disputes.size.with_noun("resident says", "residents say")} they were misheard"
          </h4>
          for i, dispute in summary.disputes key i {
            <QuotedObjection objection={dispute}/>
            under_objection(dispute)
          }
        </div>
      }
      if not summary.earlier_objections.is_empty() {
        <div class="stack earlier-objections">
          <h4>{earlier_objections_heading(summary.earlier_objections.size)}</h4>
          for i, earlier in summary.earlier_objections key i {
            <QuotedObjection objection={earlier.objection} objected_to={earlier.objected_to}/>
            under_objection(earlier.objection)
          }
        </div>
      }
      footnote()
    </div>
  </article>
}

view QuotedObjection(objection: Objection, objected_to: Text? = none) {
  <Quotation
    quote={objection.quote}
    verdict={objection.verdict}
    objected_to={objected_to}
    is_note_taken_down={objection.is_note_taken_down}
  />
}
