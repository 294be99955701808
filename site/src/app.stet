import ./rules/ground { sheet }
import ./land/marram_way { route }
import ./views/landscape { Landscape }
import ./views/margins { Margins }
import ./views/places { PlaceMark }

view Page() {
  <main class="light">
    <svg viewBox="0 0 {sheet.right} {sheet.bottom}" role="img" aria-label="The Marram Way">
      <Landscape/>
      <Margins/>
      for place in route.places { <PlaceMark place={place} standing={:covered}/> }
    </svg>
  </main>
}
