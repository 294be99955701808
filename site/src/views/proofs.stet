// The spreads as they'll look in the bound book.
import icons { Icon }
import ../desk
import ../land/labels { Labels, binding_arrows }
import ../land/marram_way { route }
import ../rules/arrow_placement { SidedArrow, place_arrows, under_marks }
import ../rules/book { Opening }
import ../rules/ground { Point, sheet }
import ../rules/leaf { Leaf, Medium, folio_height, folio_width }
import ../rules/spread { Side }
import ./frames { ArrowSymbol, ArrowsBesideTrail, Rectangle }
import ./places { Gaps, MarksOn, NamesOn }
import ./toolbar { CommandButton }

// Its children are the arrows.
view Proof(opening: Opening, children: view()) {
  frame = opening.spread.frame(desk.format)

  <div class="proof {opening.spread.orientation.name}" style.--scale={desk.format.scale}>
    <svg
      viewBox="{frame.left} {frame.top} {frame.width()} {frame.height()}"
      role="img"
      aria-label="Proof of pages {opening.pages()}"
    >
      <svg width={sheet.width()} height={sheet.height()}><use href="#landscape"/></svg>
      // The line is drawn over the names, so that none can hide it.
      <NamesOn spread={opening.spread}/>
      <use href="#trail"/>
      for side in Side.all { <Folio opening={opening} side={side}/> }
      <Gaps/>
      <MarksOn spread={opening.spread}/>
      <Rectangle class="swallowed" area={opening.spread.strip(desk.format)}/>
      children()
    </svg>
  </div>
}

// A page's number, in the corner that rules/leaf gives it. The trail shows through its plate,
// and places' marks are drawn over it.
view Folio(opening: Opening, side: Side) {
  frame = opening.spread.frame(desk.format)
  (corner, x, y) = match (side, opening.spread.orientation) {
    (:first, _) => (Point(frame.left, frame.top), 0, 0)
    (:second, :upright) => (Point(frame.right, frame.top), -folio_width, 0)
    (:second, :sideways) => (Point(frame.left, frame.bottom), 0, -folio_height)
  }

  <g class="folio" transform="translate({corner.x} {corner.y})">
    <g class="pixels">
      <rect x={x} y={y} width={folio_width} height={folio_height}/>
      <text class="haloed" x={x + folio_width / 2} y={y + folio_height / 2}>
        {opening.page_number(side)}
      </text>
    </g>
  </g>
}

fn arrow_tips(opening: Opening, arrows: [SidedArrow], medium: Medium) -> List<Point> {
  leaf = Leaf { spread: opening.spread, format: desk.format, medium }
  place_arrows(leaf, arrows, under_marks(leaf, route.places, desk.lost_places), route.trail)
}

// Each arrow is given its shift from its crossing in both media, and the style sheet picks one.
view PlacedArrows(labels: Labels) {
  opening = labels.opening

  // Those at the outer edges choose their spots first.
  arrows = labels.arrows + binding_arrows(opening, desk.runs, desk.format)
  (on_screen, in_print) =
    (arrow_tips(opening, arrows, :screen), arrow_tips(opening, arrows, :print))

  for i, sided in arrows key i {
    Point { x, y } = sided.arrow.point
    <g
      class="placed"
      style.--on-screen="{on_screen[i].x - x}px {on_screen[i].y - y}px"
      style.--in-print="{in_print[i].x - x}px {in_print[i].y - y}px"
    >
      <ArrowSymbol arrow={sided.arrow}/>
    </g>
  }
}

// The places that can be read on a spread.
view Contents(opening: Opening) {
  names = route.places
    .filter(place => opening.spread.shows(desk.format, place.point))
    .map(place => place.name)

  <p class="contents muted">
    if names.is_empty() { "No village or junction" } else { {names.join(", ")} }
  </p>
}

pub view SelectedSpread() {
  <section class="selection">
    if desk.selected_labels is some(labels) {
      opening = labels.opening
      <Proof opening={opening}><ArrowsBesideTrail labels={labels}/></Proof>
      <div class="details">
        <h2>"Pages {opening.pages()}"</h2>
        <CommandButton command={:turn} class="small"><Icon name={icons.rotate_cw}/></CommandButton>
        <CommandButton command={:remove} class="small"><Icon name={icons.trash_2}/></CommandButton>
        <CommandButton command={if opening.spread.is_pinned { :unpin } else { :pin }} class="small">
          <Icon name={if opening.spread.is_pinned { icons.pin_off } else { icons.pin }}/>
        </CommandButton>
        <Contents opening={opening}/>
      </div>
      if desk.selected_worth is some(worth) { <p class="worth">{worth.in_words()}</p> }
    } else {
      <p class="hint">
        if desk.openings.is_empty() {
          "The book is empty. Add a spread to begin."
        } else {
          "Drag the blue spreads until nothing is red. The binding swallows each one’s shaded strip. Click a spread to turn, pin or remove it."
        }
      </p>
    }
  </section>
}

pub view Proofs(on.choose: Int) {
  <div
    class="proofs"
    style.--screen-dot-microns={Medium.screen.dot_microns}
    style.--print-dot-microns={Medium.print.dot_microns}
  >
    <header>
      if desk.openings.is_empty() {
        <p>"There are no spreads to print yet."</p>
      } else {
        <p>
          "The book in walking order. Each spread prints at its true size, on a sheet of its own."
        </p>
        <button on.click={Window.print()}><Icon name={icons.printer}/>"Print"</button>
      }
    </header>
    for labels in desk.labeled key labels.opening.spread.id {
      opening = labels.opening
      <figure
        class="leaf-{opening.spread.orientation.name}"
        class.selected={opening == desk.selected}
      >
        <button
          class="plain"
          id="spread-{opening.spread.id}"
          aria-label="Find pages {opening.pages()} on the map"
          on.click={on.choose(opening.spread.id)}
        >
          <Proof opening={opening}><PlacedArrows labels={labels}/></Proof>
        </button>
        <figcaption>
          <h2>"Pages {opening.pages()}" <small>" · {desk.format.ratio()}"</small></h2>
          <Contents opening={opening}/>
          <p class="tags">
            if opening.spread.is_pinned {
              <span class="badge pin"><Icon name={icons.pin}/>"Pinned"</span>
            }
            if desk.spare_ids.has(opening.spread.id) { <span class="badge spare">"Spare"</span> }
          </p>
        </figcaption>
      </figure>
    }
  </div>
}
