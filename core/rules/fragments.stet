// Showing a rule's pieces to a user, as fragments.
part of rules

// The part of a rule's region in which its conditions read the same.
pub data Fragment { areas: List<Area>, conditions: List<Condition> }

pub fn PlacedRule.fragments(self) -> List<Fragment> {
  proved require @has_every_link()

  // What's left of a lost reference can keep pieces apart, but mustn't show in a fragment. So it's
  // dropped, and the pieces with lost references are rejoined.
  has_remains = @pieces.any(piece => piece.links.any(link => link.is_lost() and link != lost_link))
  var groups = Map<List<Link>, List<Area>>(), with_losses = List<Piece>()
  for piece in @pieces {
    invariant @can_show(groups) and every other in with_losses { @test.fits(other.links) }

    if has_remains and piece.links.any(link => link.is_lost()) {
      links = piece.links.map(link => if link.is_lost() { lost_link } else { link })
      with_losses.push(Piece { area: piece.area, links })
    } else {
      groups.get_or_insert(piece.links, []).push(piece.area)
    }
  }

  for piece in rejoined(with_losses) {
    invariant @can_show(groups)

    groups.get_or_insert(piece.links, []).push(piece.area)
  }

  // With `groups.map`, a user's release can't prove that each key is the references of a piece.
  var fragments = List<Fragment>()
  for links, areas in groups {
    fragments.push(Fragment { areas, conditions: @test.conditions(links) })
  }

  // Rejoining all the pieces would give this order too, but take 20 times as long.
  fragments.sort_by(fragment => fragment.areas[0].sort_key(:rows))
  fragments
}

spec fn PlacedRule.can_show(self, groups: Map<List<Link>, List<Area>>) -> Bool {
  every links, areas in groups { @test.fits(links) and areas.size > 0 }
}
