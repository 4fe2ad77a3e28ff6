// Why a part that's mended by itself does no harm on the whole floor.
part of room

proof fn own_votes_are_sound(
  plan: Plan,
  number: Size,
  mended: MendedPart,
  point: Point,
  square: Square,
) {
  spec restored = mended.restored
  spec alone = restored.chart

  require number < plan.parts.size, plan.is_cut_out(number, mended.corner, alone)
  require plan.parts[number].frame == Frame {
    left: mended.corner.x,
    top: mended.corner.y,
    width: alone.width,
    height: alone.rows.size,
  }

  require any survivors: List<Survivor> { restored.follows_votes(survivors) }
  require every own: Point {
    if restored.floor.frame.holds(own) {
      restored.is_harmless_at(own)
    } else {
      alone.square(own) is none
    }
  }

  claim if plan.owner(point) == number and mended.shows(point, square) {
    is_sound(square, point, plan)
  }

  if plan.owner(point) != number { return }

  // A square of the margin has the same nearest square on the part's chart as on the whole one.
  prove every own: Point {
    if point.is_at(own, mended.corner) {
      plan.chart.nearest(point).is_at(alone.nearest(own), mended.corner) and alone.is_floor(own)
    }
  }

  prove every own: Point, color: Color {
    if alone.square(own) == color {
      source = Point { x: mended.corner.x + own.x, y: mended.corner.y + own.y }
      source.is_at(own, mended.corner)
        and plan.owner(source) == number
        and plan.chart.square(source) == color
    }
  }
}
