// Lemmas on whose votes a square gets.
part of poll

// A color is on a square's ballots exactly when the chart has it on a related square.
pub proof fn every_survivor_votes(
  chart: Chart,
  survivors: [Survivor],
  group: Group,
  point: Point,
  color: Color,
) {
  require chart.is_listed_by(survivors)
  claim ballots_for(point, group, survivors).has(color)
    == any other: Point { group.relates(point, other) and chart.square(other) == color }

  prove every other: Point {
    if group.relates(point, other) and chart.square(other) == color {
      ballots_for(point, group, survivors).has(color)
    }
  } by {
    prove survivors.has(Survivor { at: other, color })
  }
}

pub proof fn relatives_share_ballots(group: Group, a: Point, b: Point, survivors: [Survivor]) {
  require group.relates(a, b)
  claim identical(ballots_for(a, group, survivors), ballots_for(b, group, survivors))

  prove every survivor in survivors {
    group.relates(a, survivor.at) == group.relates(b, survivor.at)
  } by {
    relatives_alike(group, a, b, survivor.at)
  }

  // Without this step the search takes many seconds.
  filter_same(
    survivors,
    survivor => group.relates(a, survivor.at),
    survivor => group.relates(b, survivor.at),
  )
}
