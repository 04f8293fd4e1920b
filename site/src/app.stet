// The page: a map, with its controls and its family tree round it.
import widgets/tooltips { Tooltips }
import ./ui/calendar { Calendar }
import ./ui/family_tree { FamilyTree, News }
import ./ui/keys
import ./ui/map { MapView }
import ./ui/toolbar { Toolbar }

view Page() {
  <main class="dark" on.keydown={keys.press(event)}>
    <MapView/>
    <div class="controls"><Calendar/><Toolbar/></div>
    <aside>
      <h1>"Lakes Within Islands"</h1>
      <FamilyTree/>
      <News/>
    </aside>
    <Tooltips/>
  </main>
}
