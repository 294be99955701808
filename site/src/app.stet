import ./rules/ground { sheet }
import ./views/landscape { Landscape }

view Page() {
  <main class="light">
    <svg viewBox="0 0 {sheet.right} {sheet.bottom}" role="img" aria-label="The Marram Way">
      <Landscape/>
    </svg>
  </main>
}
