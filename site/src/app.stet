import widgets/shortcuts
import widgets/toasts
import widgets/tooltips
import ./commands
import ./views/map { MapTable }
import ./views/paper { PaperSettings }
import ./views/report { FaultList, Summary }
import ./views/toolbar { Toolbar }

view Page() {
  var keyboard = shortcuts.Listener()

  <div
    class="planner light"
    on.keydown={
      if @keyboard.press(event, commands.available) is some(command) { commands.run(command) }
    }
  >
    <header>
      <h1>"Trail Atlas " <span>"Page Planner"</span></h1>
      <Toolbar/>
    </header>
    <main><MapTable/></main>
    <aside aria-label="The book">
      <Summary/>
      <PaperSettings/>
      <FaultList/>
    </aside>
    <toasts.ToastList/>
    <tooltips.Tooltips/>
  </div>
}
