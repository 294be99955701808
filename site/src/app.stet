import widgets/tabs
import widgets/toasts
import widgets/tooltips
import ./commands
import ./desk
import ./keys
import ./views/landscape { Landscape }
import ./views/map { MapTable }
import ./views/paper { PaperSettings }
import ./views/proofs { Proofs, SelectedSpread }
import ./views/report { FaultList, Summary }
import ./views/ribbon { Ribbon }
import ./views/toolbar { Toolbar }
import ./views/viewport

table Tab | label: Str {
  map     | "Map"
  proofs  | "Proofs"
}

view Page() {
  var showing = Tab.map

  // A finger that's still on the map when it goes is never heard from again.
  fn show(tab: Tab) {
    desk.put_back()
    @showing = tab
  }

  fn show_spread(id: Int) {
    show(:map)
    commands.go_to(id)
  }

  <div class="planner light" on.keydown={keys.press(event, @showing == :map)}>
    <header>
      <h1>"Trail Atlas " <span>"Page Planner"</span></h1>
      <tabs.Tabs
        id="views"
        aria-label="Views"
        items={Tab.all}
        selected={@showing}
        on.select={show(value)}
      >
        view label(tab) { {tab.label} }
      </tabs.Tabs>
      <Toolbar/>
    </header>
    <main>
      <Landscape/>
      <tabs.Panel id="views" class="panel">
        match @showing {
          :map => <MapTable/>
          :proofs => <Proofs on.choose={show_spread(value)}/>
        }
      </tabs.Panel>
      <Ribbon/>
      <div class="working" role="status">
        if commands.is_fitting { <p><span class="spinner"></span>"Fitting the book…"</p> }
      </div>
    </main>
    <aside aria-label="The book">
      <Summary/>
      <PaperSettings/>
      <SelectedSpread/>
      <FaultList
        on.choose={
          show(:map)
          viewport.zoom_to(value)
        }
        on.choose_spread={show_spread(value)}
      />
    </aside>
    <toasts.ToastList/>
    <tooltips.Tooltips/>
  </div>
}
