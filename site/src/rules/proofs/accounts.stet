// Why the events account for every member. A new region's first overlap either hands it an old id
// or is recorded as a split, and one that has no overlap is recorded as appearing. In the same way,
// an old region hands its id on, merges or vanishes.
part of family

spec fn have_ids(members: [Member], ids: [Size]) -> Bool {
  members.size == ids.size and every region, member in members { member.id == ids[region] }
}

spec fn have_distinct_ids(members: [Member]) -> Bool {
  every later in 0..members.size {
    every earlier in 0..later { members[earlier].id != members[later].id }
  }
}

spec fn are_in_range(overlaps: [Overlap], old_count: Int, new_count: Int) -> Bool {
  every overlap in overlaps {
    0 <= overlap.before < old_count and 0 <= overlap.after < new_count
  }
}

// Each new region has the id of the old one that it's the same as, or else one that's never been
// used.
spec fn are_passed_on(
  old_ids: [Size],
  ids: [Size],
  first_new_id: Int,
  overlaps: [Overlap],
  bonds: [Bond],
) -> Bool {
  bonds.size == overlaps.size
    and are_in_range(overlaps, old_ids.size, ids.size)
    and are_distinct(ids)
    and (every k, overlap in overlaps {
      if bonds[k] == :same { ids[overlap.after] == old_ids[overlap.before] }
    })
    and every region, id in ids {
      id >= first_new_id
        or any k, overlap in overlaps { bonds[k] == :same and overlap.after == region }
    }
}

// Whether one of these bonds is a split that gives rise to the member.
spec fn comes_by(overlaps: [Overlap], bonds: [Bond], heirs: [Member], id: Int) -> Bool {
  any k, bond in bonds {
    bond == :split and k < overlaps.size and heirs.get(overlaps[k].after)?.id == id
  }
}

// Whether one of these bonds is a merger that ends the member.
spec fn goes_by(overlaps: [Overlap], bonds: [Bond], elders: [Member], id: Int) -> Bool {
  any k, bond in bonds {
    bond == :merger and k < overlaps.size and elders.get(overlaps[k].before)?.id == id
  }
}

// Whether the member is one of these, and has no overlap.
spec fn is_left(members: [Member], overlapping: Set<Int>, id: Int) -> Bool {
  any region, member in members { member.id == id and not overlapping.has(region) }
}

proof fn arrivals_are_new(
  old_ids: [Size],
  ids: [Size],
  first_new_id: Int,
  overlaps: [Overlap],
  bonds: [Bond],
  heirs: [Member],
  descended: Set<Int>,
) {
  require kinship.are_bonds_of(overlaps, bonds)
    and are_passed_on(old_ids, ids, first_new_id, overlaps, bonds)
  require have_ids(heirs, ids) and every old_id in old_ids { old_id < first_new_id }
  require every region: Int {
    descended.has(region) == any overlap in overlaps { overlap.after == region }
  }

  claim every id: Size {
    Int(comes_by(overlaps, bonds, heirs, id)) + Int(is_left(heirs, descended, id))
      == Int(ids.has(id) and not old_ids.has(id))
  }
}

proof fn departures_are_gone(
  old_ids: [Size],
  ids: [Size],
  first_new_id: Int,
  overlaps: [Overlap],
  bonds: [Bond],
  elders: [Member],
  survived: Set<Int>,
) {
  require kinship.are_bonds_of(overlaps, bonds)
    and are_passed_on(old_ids, ids, first_new_id, overlaps, bonds)
  require have_ids(elders, old_ids)
    and are_distinct(old_ids)
    and every old_id in old_ids { old_id < first_new_id }
  require every region: Int {
    survived.has(region) == any overlap in overlaps { overlap.before == region }
  }

  claim every id: Size {
    Int(goes_by(overlaps, bonds, elders, id)) + Int(is_left(elders, survived, id))
      == Int(old_ids.has(id) and not ids.has(id))
  }
}
