// The four counts, as figures and as pictures. Each has a shape as well as a color.
import ../../share/standing { Standing }
import ../../share/tally { Tally }

pub view TallyFigures(tally: Tally) {
  <dl class="figures">
    for kind in Standing.all key kind {
      <div>
        <dt><span class="bubble {kind.name}"></span>{kind.label}</dt>
        <dd class="figure">{tally.count(kind).with_commas()}</dd>
        <dd><small class="muted">{kind.meaning}</small></dd>
      </div>
    }
  </dl>
}

// Draws a speech bubble for each comment.
pub view TallyBubbles(tally: Tally) {
  <div class="bubbles" class.crowded={tally.total() > 150} role="img" aria-label={describe(tally)}>
    for kind in Standing.all key kind {
      for i in 0..tally.count(kind) key i { <span class="bubble {kind.name}"></span> }
    }
  </div>
}

pub view TallyLine(tally: Tally) {
  <div class="tally-line">
    if tally.total() > 0 { <TallyBubbles tally={tally}/> }
    <small class="muted counts">{describe(tally)}</small>
  </div>
}

fn describe(tally: Tally) -> Text {
  if tally.total() == 0 { return "No comments" }
  Standing.all
    .filter(kind => tally.count(kind) > 0)
    .map(kind => "{tally.count(kind).with_commas()} {kind.label.lower_ascii()}")
    .join(", ")
}
