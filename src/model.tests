// A slow model of the search and the vote, which restoration.tests compares them with. It works on
// lists of steps and moves, and has to stay apart from the lattices, groups and polls that it
// checks.
import ./chart { Chart, Color, Survivor }
import ./evidence { Limits }
import ./floor { Square }
import ./grid { Frame, Point }
import ./moves { Move, Turn }

pub fn are_repeats(first: Point, second: Point, repeats: [Point]) -> Bool {
  step = second.minus(first)
  match repeats {
    [only] => step.cross(only) == 0 and step.dot(only) % only.dot(only) == 0
    [a, b] => step.cross(a) % a.cross(b) == 0 and step.cross(b) % a.cross(b) == 0
    else => step.x == 0 and step.y == 0
  }
}

// The model's relatives of a square: it turns the square in each way, and asks which of the
// survivors are then a whole number of repeats away.
pub fn are_related(first: Point, second: Point, repeats: [Point], turns: [Move]) -> Bool {
  are_repeats(first, second, repeats)
    or turns.any(move => are_repeats(move.apply(first), second, repeats))
}

pub fn square_at(chart: Chart, point: Point, repeats: [Point], turns: [Move]) -> Square {
  voters = chart.survivors().filter(survivor => are_related(point, survivor.at, repeats, turns))
  votes = voters.map(voter => voters.count(other => other.color == voter.color))
  leaders =
    Set.of(range_of(voters.size).filter(at => votes[at] == votes.max()).map(at => voters[at].color))
  winner = if leaders.size == 1 { leaders.keys().first() } else { none }
  if chart.color_at(point) is some(original) {
    if winner == original { :kept(original) } else { :disputed(original, winner) }
  } else if winner is some(color) {
    :filled(color)
  } else if voters.is_empty() {
    :no_votes
  } else {
    :tied
  }
}

fn range_of(size: Size) -> List<Int> { List.filled_by(size, at => at) }

pub fn mismatches(chart: Chart, repeats: [Point], turns: [Move]) -> Int {
  chart.survivors()
    .count(survivor => square_at(chart, survivor.at, repeats, turns) is :disputed(..))
}

// The squares that survived at least three times, all in one color, at one place in every tile, or
// in every second, third or fourth.
pub fn details_of(chart: Chart, tile: [Point]) -> List<Survivor> {
  all = chart.survivors()
  all.filter(survivor => [1, 2, 3, 4].any(spacing => {
    spaced = tile.map(step => Point { x: step.x * spacing, y: step.y * spacing })
    copies = all.filter(other => are_repeats(survivor.at, other.at, spaced))
    copies.size >= 3 and copies.all(other => other.color == survivor.color)
  }))
}

pub fn keeps(chart: Chart, spared: [Survivor], repeats: [Point], turns: [Move]) -> Bool {
  spared.all(each => square_at(chart, each.at, repeats, turns) is :kept(_))
}

fn fits(chart: Chart, spared: [Survivor], repeats: [Point], turns: [Move], limits: Limits) -> Bool {
  mismatches(chart, repeats, turns) <= limits.mismatches and keeps(chart, spared, repeats, turns)
}

fn rarer_squares(colors: [Color]) -> Int {
  colors.size - (colors.map(color => colors.count(other => other == color)).max() else 0)
}

// The color that at least two repeats of a square have, if no repeat has another.
fn certain_color(chart: Chart, point: Point, repeats: [Point]) -> Color? {
  copies = chart.survivors().filter(survivor => are_repeats(point, survivor.at, repeats))
  if copies.size >= 2 and copies.all(other => other.color == copies[0].color) {
    copies[0].color
  } else {
    none
  }
}

// Whether one of the squares that land is in a line that isn't a stripe, if there's such a line.
fn passes_stripes(all: [Survivor], landed: [Survivor], line_of: fn(Point) -> Int) -> Bool {
  motif = all.filter(survivor => {
    line = all.filter(other => line_of(other.at) == line_of(survivor.at))
    10 * rarer_squares(line.map(other => other.color)) > line.size
  })

  motif.is_empty() or landed.any(survivor => motif.has(survivor))
}

// The move's overlap, or none if that isn't enough evidence, or the repeats contradict it.
pub fn overlap_of(chart: Chart, move: Move, repeats: [Point], limits: Limits) -> Int? {
  all = chart.survivors()
  for from in all {
    if certain_color(chart, from.at, repeats) is some(color)
        and certain_color(chart, move.apply(from.at), repeats) is some(other)
        and other != color {
      return none
    }
  }

  landed = all.filter(from => all.any(to => are_repeats(move.apply(from.at), to.at, repeats)))
  overlap = landed.count(from => not are_repeats(from.at, move.apply(from.at), repeats))
  rarer = rarer_squares(landed.map(survivor => survivor.color))
  has_rarer =
    2 * rarer * all.size >= limits.evidence * rarer_squares(all.map(survivor => survivor.color))
  if overlap < limits.evidence or not has_rarer { return none }

  has_motif = passes_stripes(all, landed, at => at.y) and passes_stripes(all, landed, at => at.x)
  if has_motif { overlap } else { none }
}

// Every step from one square of the chart to another.
fn steps_of(chart: Chart) -> List<Point> {
  corner = Point { x: chart.width - 1, y: chart.rows.size - 1 }
  grid.frame_around([corner, corner.times(-1)]).points().filter(step => step != grid.origin)
}

// One or two of the steps that all the others are made of, or none if there aren't any such.
pub fn basis_of(steps: [Point]) -> List<Point>? {
  var choices = steps.map(step => List.filled(1, step))
  for a in steps {
    choices += steps.filter(b => a.cross(b) != 0).map(b => List.filled(1, a) + [b])
  }

  choices.push([])
  choices.first_where(basis => steps.all(step => are_repeats(grid.origin, step, basis)))
}

// The squared length of the shortest step that fits and isn't yet a repeat, in any direction.
pub fn shortest_step(chart: Chart, known: [Point], spared: [Survivor], limits: Limits) -> Int? {
  steps_of(chart)
    .filter(step => not are_repeats(grid.origin, step, known))
    .filter(step => {
      basis_of(known + [step]) is some(repeats)
        and overlap_of(chart, Move { shift: step }, known, limits) is not none
        and fits(chart, spared, repeats, [], limits)
    })
    .map(step => step.dot(step))
    .min()
}

// Whether a shorter step could stand for one of the repeats, and make just the same ones.
pub fn can_shorten(chart: Chart, repeats: [Point]) -> Bool {
  [a, b] = repeats else return false
  steps_of(chart).filter(step => are_repeats(grid.origin, step, repeats)).any(step => {
    [(a, b), (b, a)].any(((long, other)) => {
      step.dot(step) < long.dot(long) and step.cross(other).abs() == long.cross(other).abs()
    })
  })
}

fn implies(move: Move, repeats: [Point]) -> Bool {
  Frame { width: 3, height: 3 }.points().all(at => are_repeats(at, move.apply(at), repeats))
}

fn has_move(turns: [Move], move: Move, repeats: [Point]) -> Bool {
  turns.any(known => known.turn == move.turn and are_repeats(known.shift, move.shift, repeats))
}

// The moves with all that they imply, or none if that includes a new repeat.
pub fn closure_of(turns: [Move], repeats: [Point]) -> List<Move>? {
  if turns.any(move => repeats.any(step => not are_repeats(step, move.turn.apply(step), repeats))) {
    return none
  }

  for product in turns.flat_map(second => turns.map(first => second.after(first))) {
    if has_move(turns + [Move {}], product, repeats) { continue }
    if product.turn is :upright or turns.any(move => move.turn == product.turn) { return none }
    return closure_of(turns + [product], repeats)
  }

  copy turns
}

// Every mirror, rotation and sliding reflection that has grounds of its own.
pub fn grounded_turns(chart: Chart, repeats: [Point], limits: Limits) -> List<Move> {
  side = max(chart.width, chart.rows.size)
  var tried = List<Move>()
  for shift in Frame { left: -side, top: -side, width: 3 * side, height: 3 * side }.points() {
    for turn in Turn.all.filter(turn => turn is not :upright) {
      move = Move { turn, shift }
      if closure_of([move], repeats) is not none and not has_move(tried, move, repeats) {
        tried.push(move)
      }
    }
  }

  tried.filter(move => {
    implies(move, repeats) or overlap_of(chart, move, repeats, limits) is not none
  })
}

// The squares that would disagree even if every tie were broken. More symmetries can't lower this.
fn count_outvoted(chart: Chart, repeats: [Point], turns: [Move]) -> Int {
  var left = chart.survivors(), outvoted = 0
  while left.first() is some(first) {
    at = first.at
    family = left.filter(other => are_related(at, other.at, repeats, turns))
    outvoted += rarer_squares(family.map(survivor => survivor.color))
    left.retain(other => not family.has(other))
  }

  outvoted
}

// Whether any number of the grounded moves can be added to `turns`, within the allowance.
pub fn can_grow(
  chart: Chart,
  spared: [Survivor],
  repeats: [Point],
  turns: [Move],
  grounded: [Move],
  limits: Limits,
) -> Bool {
  grounded.filter(move => not has_move(turns, move, repeats)).any(move => {
    larger = closure_of(turns + [move], repeats) else return false
    larger.all(implied => has_move(grounded, implied, repeats))
      and count_outvoted(chart, repeats, larger) <= limits.mismatches
      and (fits(chart, spared, repeats, larger, limits)
        or can_grow(chart, spared, repeats, larger, grounded, limits))
  })
}

// Whether the turns begin with some that ring no square which the repeats alone don't, and to which
// no more of that kind could be added.
pub fn takes_exact_first(
  chart: Chart,
  repeats: [Point],
  turns: [Move],
  grounded: [Move],
  limits: Limits,
) -> Bool {
  sound = chart.survivors().filter(survivor => keeps(chart, [survivor], repeats, []))
  range_of(turns.size + 1).any(count => {
    first = turns[..count]
    closure_of(first, repeats) == first
      and keeps(chart, sound, repeats, first)
      and not can_grow(chart, sound, repeats, first, grounded, limits)
  })
}
