// Judges by its colors whether a part may be called plain, and whether it probably should be.
import ./chart { Color, Problem, Survivor }
import ./details { recurs }
import ./lattice
import ./plan { Plan }
import ./vote

// In a plain part the tile is one square, and all the survivors vote together. This square is of a
// detail, and would lose that vote or tie.
spec fn is_lost_if_plain(square: Survivor, survivors: [Survivor]) -> Bool {
  recurs(square.at, lattice.finest(), survivors)
    and not vote.wins(survivors.map(survivor => survivor.color), square.color)
}

pub spec fn may_be_plain(survivors: [Survivor]) -> Bool {
  every survivor in survivors { not is_lost_if_plain(survivor, survivors) }
}

// The first square of a detail that would disagree if these were mended as a plain part.
fn lost_if_plain(survivors: [Survivor]) -> Survivor? {
  claim (result is none) == may_be_plain(survivors)
  claim if result is some(lost) { survivors.has(lost) and is_lost_if_plain(lost, survivors) }

  verdict = vote.tally(survivors.map(survivor => survivor.color))
  details.recurring([lattice.finest()], survivors)
    .first_where(square => verdict != :winner(square.color))
}

// No plain part has a recurring detail that its vote would go against.
pub spec fn spares_details(plan: Plan) -> Bool {
  every number in 0..plan.parts.size {
    if plan.parts[number].kind is :plain { may_be_plain(plan.cut_out(number).survivors()) }
  }
}

// Refuses the first part that's called plain and would lose a detail by it.
pub fn check_parts(plan: Plan) {
  claim if succeeds { spares_details(plan) }

  for number, each in plan.parts {
    if each.kind is not :plain { continue }

    lost = lost_if_plain(plan.cut_out(number).survivors()) else continue
    first = plan.chart.part_lines.first_where(
      line => line.name == each.name and line.says is :plain
    ) else panic("only a line makes a part plain")
    fail Problem.not_plain(first.line, each.name, lost.at.plus(each.frame.first()))
  }
}

// The color of a part that isn't called plain but could be, if at least nine in ten of its
// survivors have that color, and not all. The search may take the others for dots, and copy them.
pub fn nearly_plain_color(plan: Plan, number: Size) -> Color? {
  if plan.parts[number].kind is :plain { return none }

  survivors = plan.cut_out(number).survivors()
  :winner(ground) = vote.tally(survivors.map(survivor => survivor.color)) else return none
  odd = survivors.count(survivor => survivor.color != ground)
  if 0 < 10 * odd <= survivors.size and lost_if_plain(survivors) is none { ground } else { none }
}
