// The page: a map, with its controls and its family tree round it.
import ./ui/map { MapView }

view Page() {
  <main class="dark">
    <MapView/>
  </main>
}
