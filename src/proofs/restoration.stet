// Why a floor that follows the votes does no harm.
part of restoration

proof fn votes_do_no_harm(restored: Restoration, survivors: [Survivor], point: Point) {
  require restored.chart.is_listed_by(survivors), restored.follows_votes(survivors)
  require every survivor in survivors { restored.floor.frame.holds(survivor.at) }
  require restored.floor.frame.holds(point)
  claim restored.is_harmless_at(point)

  :patterned(pattern) = restored.design else {
    prove every other: Point, color: Color {
      if restored.chart.square(other) == color {
        restored.floor.frame.holds(other) and restored.design.ballots(point, survivors).has(color)
      }
    } by {
      prove survivors.has(Survivor { at: other, color })
    }

    return
  }

  if restored.floor.square(point) is :filled(color) {
    every_survivor_votes(restored.chart, survivors, pattern.group, point, color)
  }

  prove every other: Point, color: Color {
    if pattern.group.relates(point, other) and restored.chart.square(other) == color {
      restored.floor.frame.holds(other)
        and ballots_for(point, pattern.group, survivors).has(color)
        and ballots_for(point, pattern.group, survivors)
          == ballots_for(other, pattern.group, survivors)
    }
  } by {
    prove survivors.has(Survivor { at: other, color })
    relatives_share_ballots(pattern.group, point, other, survivors)
  }
}
