// Lemmas on what the search has accepted.
part of search

proof fn nothing_disagrees_at_first(chart: Chart, survivors: [Survivor], plain: Group) {
  require chart.is_listed_by(survivors)
  require plain.lattice.repeats.is_empty(), plain.moves == [Move {}]
  claim survivors.count(survivor => disagrees(survivor, plain, survivors)) == 0

  prove every survivor in survivors { not disagrees(survivor, plain, survivors) } by {
    prove every color: Color {
      ballots_for(survivor.at, plain, survivors).has(color) == (color == survivor.color)
    } by {
      every_survivor_votes(chart, survivors, plain, survivor.at, color)
      prove every other: Point { plain.relates(survivor.at, other) == (survivor.at == other) }
    }
  }
}
