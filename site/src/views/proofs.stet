// The spreads as they'll look in the bound book.
import icons { Icon }
import ../desk
import ../land/labels { Labels }
import ../land/marram_way { route }
import ../rules/book { Opening }
import ../rules/ground { sheet }
import ./frames { Continuations, Rectangle }
import ./places { Gaps, Places }
import ./toolbar { CommandButton }

view Proof(labels: Labels) {
  opening = labels.opening
  frame = opening.spread.frame(desk.format)

  <div class="proof {opening.spread.orientation.name}" style.--scale={desk.format.scale}>
    <svg
      viewBox="{frame.left} {frame.top} {frame.width()} {frame.height()}"
      role="img"
      aria-label="Proof of pages {opening.pages()}"
    >
      <svg width={sheet.width()} height={sheet.height()}><use href="#landscape"/></svg>
      <Gaps/>
      <Places within={frame} name_length={50 * desk.format.scale}/>
      <Rectangle class="swallowed" area={opening.spread.strip(desk.format)}/>
      <Continuations labels={labels}/>
    </svg>
    <span class="folio first">{opening.page_number(:first)}</span>
    <span class="folio second">{opening.page_number(:second)}</span>
  </div>
}

// The places that can be read on a spread.
view Contents(opening: Opening) {
  names = route.places
    .filter(place => opening.spread.shows(desk.format, place.point))
    .map(place => place.name)

  <p class="contents muted">
    if names.is_empty() { "No village or junction" } else { {names.join(", ")} }
  </p>
}

pub view SelectedSpread() {
  <section class="selection">
    if desk.selected_labels is some(labels) {
      opening = labels.opening
      <Proof labels={labels}/>
      <div class="details">
        <h2>"Pages {opening.pages()}"</h2>
        <CommandButton command={:turn} class="small"><Icon name={icons.rotate_cw}/></CommandButton>
        <CommandButton command={:remove} class="small"><Icon name={icons.trash_2}/></CommandButton>
        <Contents opening={opening}/>
      </div>
    } else {
      <p class="hint">
        if desk.openings.is_empty() {
          "The book is empty. Add a spread to begin."
        } else {
          "Drag the blue spreads until nothing is red. The binding swallows each one’s shaded strip. Click a spread to turn or remove it."
        }
      </p>
    }
  </section>
}

pub view Proofs(on.choose: Int) {
  <div class="proofs">
    <header>
      if desk.openings.is_empty() {
        <p>"There are no spreads to print yet."</p>
      } else {
        <p>
          "The book in walking order. Each spread prints at its true size, on a sheet of its own."
        </p>
        <button on.click={Window.print()}><Icon name={icons.printer}/>"Print"</button>
      }
    </header>
    for labels in desk.labeled key labels.opening.spread.id {
      opening = labels.opening
      <figure
        class="leaf-{opening.spread.orientation.name}"
        class.selected={opening == desk.selected}
      >
        <button
          class="plain"
          id="spread-{opening.spread.id}"
          aria-label="Find pages {opening.pages()} on the map"
          on.click={on.choose(opening.spread.id)}
        >
          <Proof labels={labels}/>
        </button>
        <figcaption>
          <h2>"Pages {opening.pages()}" <small>" · {desk.format.ratio()}"</small></h2>
          <Contents opening={opening}/>
        </figcaption>
      </figure>
    }
  </div>
}
