// How much of the trail the book has, and what's left to mend.
import icons { Icon }
import ../desk
import ../land/marram_way { route }
import ../rules/faults
import ../rules/findings { in_kilometers }
import ../rules/ground { Point }

pub view Summary() {
  live km = in_kilometers(desk.coverage.covered, desk.coverage.missing)

  <section>
    <h2 class="verdict" class.ready={desk.readiness.is_ready()} aria-live="polite">
      if desk.readiness.is_ready() { <Icon name={icons.book_open_check}/> }
      {desk.readiness.in_words()}
    </h2>
    <dl class="figures">
      <Figure label="Covered">"{@km.covered} km"</Figure>
      <Figure label="Missing" class="plus" class.bad={desk.coverage.missing > 0}>
        "{@km.missing} km"
      </Figure>
      <Figure label="Whole trail" class="equals">"{@km.whole} km"</Figure>
      <Figure label="Places" class.bad={not desk.lost_places.is_empty()}>
        "{route.places.size - desk.lost_places.size} of {route.places.size}"
      </Figure>
      <Figure label="Spreads">"{desk.openings.size}"</Figure>
      <Figure label="Pages" class.bad={desk.readiness.pages_over > 0}>
        "{desk.layout.page_count()} of {desk.layout.allowance}"
      </Figure>
    </dl>
  </section>
}

view Figure(label: Str, children: view(), ...div) {
  <div ...><dt>{label}</dt><dd>children()</dd></div>
}

pub view FaultList(on.choose: Point, on.choose_spread: Int) {
  live places =
    desk.lost_places.map(place => faults.of_lost_place(place, desk.openings, desk.format))
  live gaps = desk.coverage.gaps.map(gap => faults.of_gap(gap, route))
  live overhanging = faults.hanging_over(desk.openings, desk.format)

  <section>
    <h2>"To mend"</h2>
    if desk.readiness.loses_nothing() and @overhanging.is_empty() {
      <p class="muted">"Nothing. Every village, junction and meter of trail is on a page."</p>
    }
    <ul class="faults">
      for i, fault in (@places + @gaps).sorted_by(it => it.distance) key i {
        <li>
          <button class="plain" on.click={on.choose(fault.point)}>
            <strong>{fault.title}</strong>" "<span>{fault.detail}</span>
          </button>
        </li>
      }
      for opening in @overhanging key opening.spread.id {
        <li>
          <button class="plain overhang" on.click={on.choose_spread(opening.spread.id)}>
            {faults.overhang_warning(opening, desk.format)}
          </button>
        </li>
      }
    </ul>
  </section>
}
