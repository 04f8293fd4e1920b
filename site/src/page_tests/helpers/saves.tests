// Reads the map that the browser has saved.
import json
import test_tabs { BrowserTab }
import ../../rules/land { Land }
import ../../rules/saved_map { SavedMap }

pub fn saved_text(tab: BrowserTab) -> Text {
  tab.stored(:local, "map") else panic("no map is saved")
}

pub fn map_saved(tab: BrowserTab) -> SavedMap { json.decode<SavedMap>(saved_text(tab)) }

// The ground as the last stroke or change of map left it.
pub fn land_saved(tab: BrowserTab) -> Land { map_saved(tab).world().land }
