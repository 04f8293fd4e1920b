// The arrangements that map lovers have asked for, in order of difficulty.
import json { Json }
import ./arrangement { Arrangement }
import ./land { Height }
import ./landscape { Landscape }
import ./maps
import ./world { World }

pub type Commission = knoll | castaway | lagoon | sisters | spillway | spectacles | dolls
Commission is Json

pub data Brief { title: Str, request: Str, hint: Str, counts: List<Size>, cloud_count: Size }

pub fn Commission.brief(self) -> Brief {
  match self {
    :knoll => Brief {
      title: "The Knoll",
      request: "An island in a lake on an island in a lake on an island.",
      hint: "Drag a cloud until its dashed ring is on the violet lake, and leave it there until the water surrounds the knoll.",
      counts: [1, 1, 1, 1, 1],
      cloud_count: 2,
    }
    :castaway => Brief {
      title: "Castaway",
      request: "An island in a lake on an island.",
      hint: "Dig anywhere to fill the barrow, and heap it in the lake. Build high, because the rains will raise the water.",
      counts: [1, 1, 1],
      cloud_count: 2,
    }
    :lagoon => Brief {
      title: "The Lagoon",
      request: "Two islands in a lake on an island in the sea.",
      hint: "A bay is only a lake with a gap in it.",
      counts: [1, 1, 2],
      cloud_count: 2,
    }
    :sisters => Brief {
      title: "Three Sisters",
      request: "Three lakes on one island in the sea.",
      hint: "Dam the lake where it's narrow. Sisters may spill into each other, so long as they never merge.",
      counts: [1, 3],
      cloud_count: 1,
    }
    :spillway => Brief {
      title: "The Spillway",
      request: "Three islands in a lake on an island in the sea.",
      hint: "Each wet season drowns them. A lake rises no higher than its lowest gap, so cut one, but not down to the sea.",
      counts: [1, 1, 3],
      cloud_count: 2,
    }
    :spectacles => Brief {
      title: "Spectacles",
      request: "Two lakes on one island in the sea, each with an island of its own.",
      hint: "Dig a moat round each hill. There's only one cloud, so dig deep enough to outlast the sun.",
      counts: [1, 2, 1],
      cloud_count: 1,
    }
    :dolls => Brief {
      title: "Nesting Dolls",
      request: "An island in a lake on an island in a lake on an island in a lake on an island.",
      hint: "A small brush digs narrow moats. Rain on the innermost, and let it spill outward.",
      counts: [1, 1, 1, 1, 1, 1, 1],
      cloud_count: 2,
    }
  }
}

table landscape_for(commission: Commission) -> Landscape {
  :knoll      => maps.crater()
  :castaway   => maps.empty_lake()
  :lagoon     => maps.lagoon()
  :sisters    => maps.long_lake()
  :spillway   => maps.bowl()
  :spectacles => maps.twin_hills()
  :dolls      => maps.moated_hill()
}

pub fn Commission.goal(self) -> Arrangement { Arrangement { counts: @brief().counts } }

pub fn Commission.world(self) -> World {
  World(landscape_for(self), @brief().cloud_count, goal: @goal())
}

pub fn Commission.first_heights(self) -> List<Height> { landscape_for(self).build().0.heights }

pub fn Commission.next(self) -> Commission? { Commission.all.get(Int(self) + 1) }
