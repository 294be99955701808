// The trail pulled straight, with the pieces of it that each page has.
import ../commands
import ../desk
import ../land/marram_way { route }
import ../rules/coverage { Span }
import ../rules/shelving

// A page's number doesn't fit on a run that's shorter than this many meters.
const shortest_labeled = 900

fn percent(meters: Int) -> F64 { (100.0 * F64(meters) / F64(route.trail.length)).round_to(2) }

view Stretch(span: Span, children: view(), ...div) {
  <div
    role="presentation"
    style.left="{percent(span.from)}%"
    style.width="{percent(span.length())}%"
    ...
  >
    children()
  </div>
}

pub view Ribbon() {
  rows = shelving.rows(desk.runs)

  <div
    class="ribbon"
    role="img"
    aria-label="The trail from end to end, with the pages that have it"
  >
    <div class="runs" style.--rows={max((rows.max() else 0) + 1, shelving.usual_rows)}>
      for i, run in desk.runs key i {
        <Stretch
          span={run.span}
          class="run"
          style.--row={rows[i]}
          class.selected={run.opening == desk.selected}
          data-tip="Page {run.page()}"
          on.click={commands.go_to(run.opening.spread.id)}
        >
          if run.span.length() >= shortest_labeled { "{run.page()}" }
        </Stretch>
      }
    </div>
    <div class="line">
      for i, gap in desk.coverage.gaps key i { <Stretch span={gap} class="missing">""</Stretch> }
      for place in route.places {
        <div
          class="stop {place.kind.name}"
          class.lost={desk.lost_places.has(place)}
          style.left="{percent(place.distance)}%"
          data-tip={place.name}
        ></div>
      }
    </div>
    <div class="ticks">
      for meters in 0..route.trail.length by 10_000 {
        <span style.left="{percent(meters)}%">"{meters / 1000} km"</span>
      }
    </div>
  </div>
}
