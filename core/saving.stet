// A sheet as bytes. Its rules are saved as it keeps them, so nothing that an edit depends on is
// lost.
import bytes { Bytes }
import ./grid { Extent }
import ./overlaps { have_no_overlap }
import ./references { Link, lost_link, stem_from }
import ./rejoining { rejoined }
import ./rules { PlacedRule }

pub data Saved { extent: Extent, rules: List<PlacedRule> }
pub Saved is Bytes

// Whether this keeps every rule that a sheet does. Nothing about bytes from outside can be trusted.
pub fn Saved.is_sheet(self) -> Bool {
  claim if result {
    are_ranked(@rules) and every rule in @rules { rule.is_valid(@extent) }
  }

  has_ranking(@rules) and @rules.all(rule => is_sound(rule, @extent))
}

// Whether the priorities never rise, and no name is used twice.
pub spec fn are_ranked(rules: [PlacedRule]) -> Bool {
  every i, later in rules {
    every earlier in rules[..i] {
      earlier.priority >= later.priority and earlier.name != later.name
    }
  }
}

fn has_ranking(rules: [PlacedRule]) -> Bool {
  claim if result { are_ranked(rules) }

  var names = Set<Text>()
  for at, rule in rules {
    invariant are_ranked(rules[..at]) and every earlier in rules[..at] { names.has(earlier.name) }

    if names.has(rule.name) or (at > 0 and rules[at - 1].priority < rule.priority) { return false }
    names.add(rule.name)
  }

  true
}

fn is_sound(rule: PlacedRule, extent: Extent) -> Bool {
  claim if result { rule.is_valid(extent) }

  // Overlaps are ruled out before rejoining, which would pay for each place where two pieces cross.
  rule.test.has_slots_for(rule.written)
    and rule.written.all(link => link == lost_link or not link.is_lost())
    and rule.pieces.all(piece => {
      extent.encloses(piece.area)
        and not piece.area.is_empty()
        and could_stem_from(piece.links, rule.written)
    })
    and have_no_overlap(rule.pieces.map(piece => piece.area))
    and rejoined(rule.pieces) == rule.pieces
}

// Whether edits could have made `links` of the `written` ones.
fn could_stem_from(links: [Link], written: [Link]) -> Bool {
  claim if result { links.size == written.size and stem_from(links, written) }

  if links.size != written.size { return false }
  var became = Map<Link, Link>()
  for at, link in links {
    invariant every i in 0..at {
      links[i].stems_from(written[i]) and became.get(written[i]) == links[i]
    }

    if not link.could_stem_from(written[at]) or became.get_or_insert(written[at], link) != link {
      return false
    }
  }

  true
}
