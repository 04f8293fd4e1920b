// The page: a map, with its controls and its family tree round it.
import widgets/toasts { ToastList }
import widgets/tooltips { Tooltips }
import ./ui/calendar { Calendar }
import ./ui/commission { CommissionCard, Title }
import ./ui/family_tree { FamilyTree, News }
import ./ui/gauge_panel { GaugePanel }
import ./ui/keys
import ./ui/ledger { Ledger }
import ./ui/map { MapView }
import ./ui/shield { Shield }
import ./ui/timeline { Timeline }
import ./ui/toolbar { Toolbar }

view Page() {
  <main class="dark" on.keydown={keys.press(event)}>
    <MapView/>
    <div class="controls"><Calendar/><Toolbar/></div>
    <Timeline/>
    <aside>
      <Title/>
      <CommissionCard/>
      <FamilyTree/>
      <GaugePanel/>
      <News/>
      <Ledger/>
    </aside>
    <Shield/>
    <ToastList/>
    <Tooltips/>
  </main>
}
