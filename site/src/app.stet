import ./views/map { MapTable }

view Page() {
  <div class="planner light">
    <header>
      <h1>"Trail Atlas " <span>"Page Planner"</span></h1>
    </header>
    <main><MapTable/></main>
    <aside aria-label="The book"></aside>
  </div>
}
