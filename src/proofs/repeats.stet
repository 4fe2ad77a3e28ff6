// Why a search that has found nothing is within any allowance.
part of repeats

// No square has two survivors.
spec fn are_apart(survivors: [Survivor]) -> Bool {
  every one in survivors, other in survivors { one.at != other.at or one == other }
}

proof fn nothing_disagrees_at_first(survivors: [Survivor], trivial: Group) {
  require are_apart(survivors)
  require trivial.lattice.repeats.is_empty(), trivial.moves == [Move {}]
  claim survivors.count(survivor => disagrees(survivor, trivial, survivors)) == 0

  prove every survivor in survivors { not disagrees(survivor, trivial, survivors) } by {
    prove every color: Color {
      ballots_for(survivor.at, trivial, survivors).has(color) == (color == survivor.color)
    } by {
      prove every other: Point {
        trivial.relates(survivor.at, other) == (survivor.at == other)
      }
    }
  }
}
