// Changing a rule, and clearing or repairing some of its cells.
part of rules

// Returns `rule` as this one's replacement, with what the edits have made of the kept references.
pub fn PlacedRule.changed_to(self, take rule: Rule, like: Cell?) -> PlacedRule {
  proved require @is_consistent()

  claim result.reads_as(old rule) and result.carries_on(self, like)
  claim result.is_consistent()
  claim every extent: Extent {
    if every area in old rule.areas { extent.encloses(area) } { lie_in(result.pieces, extent) }
  }

  Rule { name, priority, areas, conditions, needs, sets, stops } = take rule
  (test, written) = Test.of(conditions, needs)
  old_slots = written.map(link => @written.find(link))
  rewritten = @pieces.map(piece => Piece {
    area: piece.area,
    links: carried_over(piece.links, written, old_slots),
  })

  gained = if like is some(cell) and @links_at(cell) is some(links) {
    carried_over(links, written, old_slots)
  } else {
    written
  }

  prove all_stem_from(rewritten, written)
  prove stem_from(gained, written) and gained.size == written.size
  prove every piece in rewritten { piece.links.size == written.size }
  pieces = reshaped(rewritten, areas, gained)
  prove every piece in pieces {
    stem_from(piece.links, written) and piece.links.size == written.size
  }

  PlacedRule { name, priority, test, written, sets, stops, pieces }
}

// Returns a cell's references after a change. Each that's kept has the slot where it used to be. If
// it was in several, any will do, since the edits treat equal references alike.
fn carried_over(before: [Link], written: [Link], old_slots: [Int?]) -> List<Link> {
  proved require old_slots.size == written.size
  proved require every found in old_slots {
    if found is some(old_slot) { 0 <= old_slot < before.size }
  }

  List.filled_by(written.size, slot => {
    if old_slots[slot] is some(old_slot) { before[old_slot] } else { written[slot] }
  })
}

pub fn PlacedRule.clear(edit self, area: Area) {
  claim @is_cleared(old self, area)
  claim every extent: Extent {
    if (old self).is_valid(extent) { @is_valid(extent) }
  }

  @pieces = rejoined(outside(@pieces, area))
}

pub fn PlacedRule.repair(edit self, area: Area, axis: Axis) {
  proved require @is_consistent()

  claim @is_repaired(old self, area, axis)
  claim every extent: Extent {
    if (old self).is_valid(extent) { @is_valid(extent) }
  }

  @pieces = rejoined(outside(@pieces, area) + repaired_parts(@pieces, @written, area, axis))
}

// Returns the parts of the pieces that are in `area`, with their references repaired.
fn repaired_parts(pieces: [Piece], written: [Link], area: Area, axis: Axis) -> List<Piece> {
  proved require agree(pieces), all_stem_from(pieces, written)

  claim agree(result) and all_stem_from(result, written)
  claim every part in result {
    area.encloses(part.area)
      and part.links.size == written.size
      and any piece in pieces { piece.area.encloses(part.area) }
  }

  claim every cell: Cell {
    covers(result, cell) == (covers(pieces, cell) and area.has(cell))
  }

  claim every cell: Cell, links: List<Link>, old_links: List<Link> {
    if gives(result, cell, links) and gives(pieces, cell, old_links) {
      are_repaired(links, old_links, written, axis)
    }
  }

  inside(pieces, area)
    .map(piece => Piece { area: piece.area, links: all_repaired(piece.links, written, axis) })
}

fn all_repaired(links: [Link], written: [Link], axis: Axis) -> List<Link> {
  proved require links.size == written.size

  claim are_repaired(result, links, written, axis)
  claim if stem_from(links, written) { stem_from(result, written) }

  List.filled_by(written.size, slot => links[slot].repaired(written[slot], axis))
}

// The rest of this file defines the words that the claims use.

// Whether each cell has the references that it should, if this rule replaced `before`. A cell takes
// after itself if it was in that rule, and otherwise after `like`, if there is one.
pub spec fn PlacedRule.carries_on(self, before: PlacedRule, like: Cell?) -> Bool {
  every cell: Cell, links: List<Link> {
    if gives(@pieces, cell, links) {
      model = if covers(before.pieces, cell) { some(cell) } else { like }
      if model is some(origin) {
        every old_links: List<Link> {
          if gives(before.pieces, origin, old_links) {
            are_carried_over(links, @written, old_links, before.written)
          }
        }
      } else {
        links == @written
      }
    }
  }
}

// Whether each reference that's written as it was before is what it was, and any other is as
// written.
pub spec fn are_carried_over(
  links: [Link],
  written: [Link],
  old_links: [Link],
  old_written: [Link],
) -> Bool {
  links.size == written.size and old_links.size == old_written.size and every slot, link in links {
    (old_written.has(written[slot]) or link == written[slot])
      and every old_slot, old_link in old_links {
        if old_written[old_slot] == written[slot] { link == old_link }
      }
  }
}

pub spec fn PlacedRule.is_cleared(self, before: PlacedRule, area: Area) -> Bool {
  differ_only_in_region(before, self) and every cell: Cell, links: List<Link> {
    gives(@pieces, cell, links) == (gives(before.pieces, cell, links) and not area.has(cell))
  }
}

pub spec fn PlacedRule.is_repaired(self, before: PlacedRule, area: Area, axis: Axis) -> Bool {
  differ_only_in_region(before, self)
    and (every cell: Cell { covers(@pieces, cell) == covers(before.pieces, cell) })
    and every cell: Cell, links: List<Link>, old_links: List<Link> {
      if gives(@pieces, cell, links) and gives(before.pieces, cell, old_links) {
        if area.has(cell) {
          are_repaired(links, old_links, @written, axis)
        } else {
          links == old_links
        }
      }
    }
}

// For rows, whether each row that was written as relative is as written, and all else is as it was.
spec fn are_repaired(links: [Link], old_links: [Link], written: [Link], axis: Axis) -> Bool {
  links.size == written.size and old_links.size == written.size and every slot, link in links {
    source = if written[slot].coordinate(axis) is some(:relative(_)) {
      written[slot]
    } else {
      old_links[slot]
    }

    link.coordinate(axis) == source.coordinate(axis)
      and link.coordinate(axis.other()) == old_links[slot].coordinate(axis.other())
  }
}
