// Who is on the map just now, as the panels and the labels need it.
import ./family { Family, Member }
import ./grid { Cell, cell_count, columns }
import ./survey { Survey }

// `parent` is an id. `anchor` is a cell at which to write its name, with about `room` cells clear
// on either side.
pub data Entry { member: Member, parent: Size?, area: Size, anchor: Cell, room: Int }

// Anything smaller than this is listed after its larger siblings.
const minor_area = 25

// The entries are otherwise in order of age. A name stays where it was in `earlier` while there's
// room for it, so that it doesn't hop about.
pub fn take_census(family: Family, earlier: [Entry]) -> List<Entry> {
  // Each region is listed once, under its parent.
  claim result.size == family.ids.size
  claim every region in 0..family.ids.size {
    any entry in result { is_entry_for(entry, family, region) }
  }

  survey = family.survey
  room = room_round(survey)
  var anchors = survey.regions.map(region => region.first)
  for cell in 0..cell_count {
    edit anchor = anchors[survey.labels[cell]]
    if room[cell] > room[anchor] { anchor = cell }
  }

  for entry in earlier {
    region = survey.labels[entry.anchor]
    is_roomy = 4 * room[entry.anchor] >= 3 * room[anchors[region]]
    if is_roomy and family.ids[region] == entry.member.id { anchors[region] = entry.anchor }
  }

  entries = List.filled_by(anchors.size, region => Entry {
    member: family.member(region),
    parent: survey.regions[region].parent.map(parent => family.ids[parent]),
    area: survey.regions[region].area,
    anchor: anchors[region],
    room: room[anchors[region]],
  })

  entries.sorted_by(entry => (entry.area < minor_area, entry.member.id))
}

pub spec fn is_entry_for(entry: Entry, family: Family, at: Int) -> Bool {
  region = family.survey.regions.get(at) else return false
  entry.member.id == family.ids[at]
    and entry.member.depth == region.depth
    and entry.area == region.area
    and match region.parent {
      none => entry.parent is none
      some(parent) => entry.parent == family.ids[parent]
    }
}

// How far each cell is from a shore or the edge. A name is wider than it's tall, so a row counts
// for as much as three columns.
fn room_round(survey: Survey) -> List<Int> {
  var room = List.filled_by(cell_count, cell => if grid.is_on_edge(cell) { 0 } else { columns })
  for step in 0..2 * cell_count {
    cell = if step < cell_count { step } else { 2 * cell_count - 1 - step }
    if room[cell] == 0 { continue }
    for side in grid.sides_of(cell) {
      beyond = if survey.wet[side] == survey.wet[cell] { room[side] } else { 0 }
      room[cell] = min(room[cell], beyond + (if (side - cell).abs() == 1 { 1 } else { 3 }))
    }
  }

  room
}

// What something at this depth is, in a map lover's words.
pub fn describe(depth: Size) -> Text {
  if depth == 0 { return "the open sea" }
  var words: Text = if depth % 2 == 0 { "a lake" } else { "an island" }
  for outer in reverse 1..depth {
    words.add(if outer % 2 == 0 { " in a lake" } else { " on an island" })
  }

  words
}
