// Reads what the panels round the map show.
import test_tabs { BrowserTab, css }
import ../../rules/commissions { Commission }
import ../../rules/play { run_until }
import ../../rules/world { World }

pub fn figure(text: Str) -> Int {
  text.replace(",", "").to_int() else panic("{text} isn't a number")
}

// Each row of the family tree, with a dot for each shore that encloses it.
pub fn tree_rows(tab: BrowserTab) -> List<Text> {
  tab.texts(css(".family .name")).map(name => {
    level = tab.attribute(css("[role=treeitem]", showing: name), "aria-level")?.to_int() else 0
    ".".repeat(level - 1) + name
  })
}

pub fn areas_shown(tab: BrowserTab) -> List<Text> { tab.texts(css(".family .area")).sorted() }

pub fn choose_name(tab: BrowserTab, name: Str) { tab.click(css(".name", text: name)) }

pub fn trial_progress(tab: BrowserTab) -> List<Text?> {
  [tab.attribute(css(".wet progress"), "value"), tab.attribute(css(".dry progress"), "value")]
}

// The lineage's picture ends at the step that the panels show.
pub fn step_shown(tab: BrowserTab) -> Int {
  box = tab.attribute(css(".strands svg"), "viewBox") else panic("the lineage has no viewBox")
  [start, _, width, _] = box.words().list() else panic("{box} isn't a viewBox")
  figure(start) + figure(width)
}

// The first commission's world, left alone for as long as the page's has been.
pub fn world_shown(tab: BrowserTab) -> World {
  var world = Commission.knoll.world()
  run_until(edit world, step_shown(tab))
  world
}

// What a person would miss if it went. Time has to be stopped.
pub fn work_shown(tab: BrowserTab) -> List<Text> {
  tab.press("1")
  has_placed_cloud = not tab.is_disabled("Free the clouds")
  tab.press("2")
  areas_shown(tab) + tab.texts(css(".commission h2, .barrow, .ledger b")) + ["{has_placed_cloud}"]
}
