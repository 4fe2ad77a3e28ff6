// Finds the symmetries that the surviving squares support.
import ./chart { Chart, Color, Survivor }
import ./details { recurs }
import ./evidence { Limits, Overlay }
import ./grid { Frame, Point, Vector }
import ./group { Group }
import ./lattice { Lattice, joining_keeps_steps }
import ./moves { Move, Turn }
import ./poll { Poll, ballots_for, disagrees }

part proofs/search

// Why a move is believed: it overlaps this many surviving squares, or the repeats leave no choice.
pub type Grounds = overlap(Int) | repeats

pub data Symmetry { move: Move, grounds: Grounds }

pub data Finding {
  poll: Poll,
  symmetries: List<Symmetry> = [],

  // The repeats whose details are kept: those that were given up for them, and the final ones.
  tiles: List<Lattice> = [],
}

// The grounds are true of the chart, given the repeats that were known, and they are enough.
spec fn Symmetry.is_grounded(self, known: Lattice, survivors: [Survivor], limits: Limits) -> Bool {
  opaque
  match @grounds {
    :overlap(count) => count == evidence.overlap_of(@move, known, survivors)
      and count >= limits.evidence
      and evidence.goes_beyond_stripes(@move, known, survivors)
    :repeats => every point: Vector { known.links(point, @move.image(point)) }
  }
}

spec fn shifts_of(symmetries: [Symmetry]) -> [Point] {
  symmetries.map(symmetry => symmetry.move.shift)
}

// These are the steps that make the lattice, each with its grounds, given those before it.
spec fn are_repeats_of(
  listed: [Symmetry],
  lattice: Lattice,
  survivors: [Survivor],
  limits: Limits,
) -> Bool {
  opaque
  lattice.is_made_of(shifts_of(listed)) and every at, symmetry in listed {
    symmetry.move.turn is :upright and any known: Lattice {
      known.is_made_of(shifts_of(listed[..at])) and symmetry.is_grounded(known, survivors, limits)
    }
  }
}

// The list has just the group's repeats and then its other moves, each with its grounds.
pub spec fn account_for(
  symmetries: [Symmetry],
  group: Group,
  survivors: [Survivor],
  limits: Limits,
) -> Bool {
  repeats = symmetries.size - group.moves.size + 1
  repeats >= 0
    and are_repeats_of(symmetries[..repeats], group.lattice, survivors, limits)
    and every at in repeats..symmetries.size {
      symmetries[at].move == group.moves[at - repeats + 1]
        and symmetries[at].is_grounded(group.lattice, survivors, limits)
    }
}

// All of the survivors voted, every symmetry has enough evidence, and few enough squares disagree.
pub spec fn Finding.is_within(self, survivors: [Survivor], limits: Limits) -> Bool {
  @poll.voters == survivors
    and account_for(@symmetries, @poll.group, survivors, limits)
    and survivors.count(survivor => disagrees(survivor, @poll.group, survivors))
      <= limits.mismatches
}

// None of these squares disagrees.
spec fn Finding.keeps(self, squares: [Survivor]) -> Bool {
  every square in squares { not disagrees(square, @poll.group, @poll.voters) }
}

// Holds the vote, and returns none if too many surviving squares disagree with it.
fn poll_within(group: Group, survivors: [Survivor], limits: Limits) -> Poll? {
  poll = Poll(group, survivors)
  if poll.mismatches(survivors) <= limits.mismatches { poll } else { none }
}

// Every step from one square of the chart to a later one, shortest first. Among equals, the one
// nearest to horizontal comes first, and then the one to the right.
fn steps_within(frame: Frame) -> List<Point> {
  reach = Frame { left: 1 - frame.width, width: 2 * frame.width, height: frame.height }
  reach.points()
    .filter(step => step.x < frame.width and (step.y > 0 or step.x > 0))
    .sorted_by(step => (step.length_squared(), step.y, -step.x))
}

// A search for repeats alone, and what it has found so far.
type RepeatSearch {
  pub readonly survivors: [Survivor],
  pub readonly limits: Limits,
  pub readonly steps: [Point],  // The steps to try, in order.
  details: [Survivor] = [],     // The squares of the details that it heeds.
  pub readonly found: Finding,
}
  claim @found.is_within(@survivors, @limits) and @found.poll.group.moves.size == 1

// A search that has found nothing yet, and heeds no details.
fn RepeatSearch.new(survivors: [Survivor], limits: Limits, steps: [Point]) -> RepeatSearch {
  proved require are_apart(survivors)
  claim result.survivors == survivors and result.limits == limits

  found = Finding { poll: Poll(Group(Lattice {}), survivors) }
  proof nothing_disagrees_at_first(survivors, found.poll.group)
  RepeatSearch { survivors, limits, steps, found }
}

// The same search, which from now on refuses the repeats that go against these details.
fn RepeatSearch.heeding(self, details: [Survivor]) -> RepeatSearch {
  RepeatSearch { ..self, details }
}

// No more squares can disagree than survived, which keeps a huge allowance from overflowing.
fn RepeatSearch.with_twice_the_allowance(self) -> RepeatSearch {
  mismatches = 2 * min(@limits.mismatches, @survivors.size)
  RepeatSearch { ..self, limits: Limits { ..@limits, mismatches } }
}

fn RepeatSearch.tile(self) -> read Lattice { @found.poll.group.lattice }

fn RepeatSearch.keeps_details(self) -> Bool { @found.poll.mismatches(@details) == 0 }

// Takes in the first of these steps that improves the repeats and fits, and returns its position.
fn RepeatSearch.add_repeat(edit self, steps: [Point]) -> Int? {
  overlay = Overlay(@survivors, @tile())
  known = overlay.lattice
  var tried = Set<Point>()
  for at, forward in steps {
    // Between two repeats, whatever a longer step would add, a shorter one adds too.
    if known.repeats is [a, b]
        and forward.length_squared() > max(a.length_squared(), b.length_squared()) {
      break
    }

    // More squares can land on survivors one way than the other, so either may have the evidence.
    for step in [forward, forward.times(-1)] {
      lattice = known.improved_by(step) else break
      if not tried.add(known.fold(step)) { continue }

      move = Move { shift: step }
      grounds: Grounds = if known.implies(move) {
        :repeats
      } else {
        match overlay.weigh(move, @limits) {
          :fits(fit) => :overlap(fit.overlap)
          :too_little => continue
          :contradicted => break
        }
      }

      symmetry = Symmetry { move, grounds }
      proof one_more_repeat(@found.symmetries, known, symmetry, lattice, @survivors, @limits)
      poll = poll_within(Group(lattice), @survivors, @limits) else break

      // Along a first repeat, a detail may tie with a stray that the second would outvote. So that
      // one is refused only if it sets details against each other.
      disputed = if known.repeats.is_empty() {
        Poll(poll.group, @details).mismatches(@details)
      } else {
        poll.mismatches(@details)
      }

      if disputed > 0 { break }

      @found.poll = poll
      @found.symmetries.push(symmetry)
      return at
    }
  }

  none
}

// Each repeat lends evidence to the other steps, so a shorter one may fit only after a longer.
fn RepeatSearch.add_repeats(edit self) {
  while @add_repeat(@steps) is not none {}
}

// Details can use up so much of the allowance that the search stops short of the tile that they
// recur in, with some of them already outvoted. So this goes on with twice the allowance, and
// returns the tile that it comes to, if that loses a detail and not just more strays.
fn near_tile(search: RepeatSearch) -> Lattice? {
  survivors = search.survivors
  if search.found.poll.mismatches(survivors) == 0 { return none }

  var finer = search.with_twice_the_allowance()
  finer.add_repeats()
  tile = finer.tile()
  if tile == search.tile() { return none }

  if finer.found.poll.mismatches(details.recurring([tile], survivors)) > 0 { tile } else { none }
}

// The squared lengths of the repeats, shortest first.
fn lengths_of(lattice: Lattice) -> List<Int> {
  lattice.repeats.map(repeat => repeat.length_squared()).sorted()
}

// Two repeats are better than one, and then it goes by the longer.
fn is_better(ours: Lattice, theirs: Lattice) -> Bool {
  match (lengths_of(ours), lengths_of(theirs)) {
    ([_, our_longer], [_, their_longer]) => our_longer < their_longer
    else => ours.repeats.size > theirs.repeats.size
  }
}

// A detail comes back within four tiles, so it seldom calls for a longer step than that.
fn is_within_four(step: Point, repeat: Point) -> Bool {
  step.length_squared() <= repeat.times(4).length_squared()
}

// Whether to start again from this step, in the hope of better repeats than `best`.
fn is_worth_trying(first: Point, best: Lattice, tile: Lattice) -> Bool {
  is_near = tile.repeats.size == 2 and tile.repeats.all(repeat => is_within_four(first, repeat))
  match lengths_of(best) {
    [] => true
    [_, longer] => is_near and first.length_squared() < longer
    else => is_near
  }
}

// Finds the shortest repeats that keep the details which `start` heeds, where the tile's own
// didn't. A first repeat can fit by itself and leave room for no second, or only a long one, so
// each is tried in turn.
fn longer_repeats(start: RepeatSearch, tile: Lattice) -> Finding {
  claim result.is_within(start.survivors, start.limits)

  var best = copy start, firsts = start.steps
  loop {
    var tried = copy start
    at = tried.add_repeat(firsts) else return best.found

    // Long steps often fit by chance, and it would be slow to seek a second that mends each of
    // them.
    is_near = tile.repeats.any(repeat => is_within_four(firsts[at], repeat))
    if is_near or tried.keeps_details() { tried.add_repeats() }
    if tried.keeps_details() and is_better(tried.tile(), best.tile()) { best = tried }

    later = firsts[at + 1..]
    firsts = later[..later.partition_point(first => is_worth_trying(first, best.tile(), tile))]
  }
}

// Every move with this turn that lays part of the chart over itself, apart from those that differ
// only by whole repeats, and those that would bring in a new repeat.
fn moves_with(turn: Turn, frame: Frame, lattice: Lattice) -> List<Move> {
  if not lattice.allows(turn) { return [] }

  far = Point { x: frame.width - 1, y: frame.height - 1 }
  turned = turn.apply(far)
  reach = grid.frame_around([grid.origin, far, turned.times(-1), far.minus(turned)])
  shifts = Set.of(reach.points().map(shift => lattice.fold(shift)))
  plain = Group(lattice)
  shifts.map(shift => Move { turn, shift }).filter(move => plain.with_move(move) is not none)
}

// Among equally good moves, the simpler kind is tried first. An anticlockwise turn always comes
// with a clockwise one.
const turns_to_try: List<Turn> = [
  :flip_vertical,
  :flip_horizontal,
  :flip_falling,
  :flip_rising,
  :half,
  :clockwise,
]

// The mirrors, rotations and sliding reflections that fit by themselves, the best supported first.
fn candidates(overlay: Overlay, frame: Frame, limits: Limits) -> List<Move> {
  var implied = List<Move>(), scored = List<(Move, Int)>()
  for turn in turns_to_try {
    // Turned on its side, a long thin chart can't overlap much of itself, wherever it's put.
    side = min(frame.width, frame.height)
    if turn.xx == 0 and overlay.lattice.repeats.is_empty() and side * side < limits.evidence {
      continue
    }

    for move in moves_with(turn, frame, overlay.lattice) {
      if overlay.lattice.implies(move) {
        implied.push(move)
      } else if overlay.weigh(move, limits) is :fits(fit) {
        scored.push((move, fit.overlap - 2 * fit.clashes))
      }
    }
  }

  implied + scored.sorted_by(((_, agreeing)) => -agreeing).map(((move, _)) => move)
}

// Returns none unless every one of the moves has grounds of its own.
fn justify(moves: [Move], overlay: Overlay, limits: Limits) -> List<Symmetry>? {
  proved require every move in moves { overlay.lattice.is_kept_by(move.turn) }
  claim if result is some(found) {
    found.size == moves.size and every at, symmetry in found {
      symmetry.move == moves[at] and symmetry.is_grounded(overlay.lattice, overlay.squares, limits)
    }
  }

  var symmetries = List<Symmetry>()
  for done, move in moves {
    invariant symmetries.size == done and every at, symmetry in symmetries {
      symmetry.move == moves[at] and symmetry.is_grounded(overlay.lattice, overlay.squares, limits)
    }

    if overlay.lattice.implies(move) {
      symmetries.push(Symmetry { move, grounds: :repeats })
    } else {
      :fits(fit) = overlay.weigh(move, limits) else return none
      symmetries.push(Symmetry { move, grounds: :overlap(fit.overlap) })
    }
  }

  symmetries
}

// Each candidate by itself, and then the reflections in pairs. A stray square ties with its one
// mirror image, so both count as mismatches until a second mirror outvotes it. Every group is made
// by one move or by two reflections, so nothing else has to be tried together.
fn proposals(singles: [Move]) -> List<List<Move>> {
  var all = singles.map(move => List.filled(1, move))
  reflections = singles.filter(move => move.turn.is_flip())
  for at, first in reflections {
    for second in reflections[at + 1..] {
      if first.turn != second.turn { all.push([first, second]) }
    }
  }

  all
}

// A search for the turns that go with some repeats, and what it has found so far.
type TurnSearch { survivors: [Survivor], limits: Limits, overlay: Overlay, found: Finding }
  claim @found.is_within(@survivors, @limits)
  claim @overlay.lattice == @found.poll.group.lattice and @overlay.squares == @survivors

// Adds each proposal that still fits along with those before it, and with all that they imply,
// unless it would ring one of the `spared` squares.
fn TurnSearch.add_fitting(edit self, singles: [Move], spared: [Survivor]) {
  proved require @found.keeps(spared)
  claim @found.keeps(spared)

  for proposal in proposals(singles) {
    if proposal.all(move => @found.poll.group.has_turn(move.turn)) { continue }

    group = @found.poll.group.with_moves(proposal) else continue
    added = group.moves[@found.poll.group.moves.size..]
    symmetries = justify(added, @overlay, @limits) else continue
    poll = poll_within(group, @survivors, @limits) else continue
    if poll.mismatches(spared) > 0 { continue }

    @found.poll = poll
    @found.symmetries += symmetries
  }
}

// The moves that lay no sound stone on one of another color. Any other move rings one of them,
// whatever it's taken with, and this saves holding a vote to find that out. A sound stone is one
// that the repeats alone don't ring, so those that are repeats of each other have one color.
fn without_clashes(moves: [Move], sound: [Survivor], lattice: Lattice) -> List<Move> {
  overlay = Overlay(sound, lattice)
  moves.filter(move => not overlay.has_clash(move))
}

// Adds the mirrors, rotations and sliding reflections to the repeats, and rings none of the
// details.
fn with_turns(
  take repeats: Finding,
  frame: Frame,
  survivors: [Survivor],
  details: [Survivor],
  limits: Limits,
) -> Finding {
  proved require repeats.is_within(survivors, limits) and repeats.keeps(details)
  proved require every square in details { survivors.has(square) }
  claim result.is_within(survivors, limits) and result.keeps(details)
  claim result.poll.group.lattice == repeats.poll.group.lattice

  overlay = Overlay(survivors, repeats.poll.group.lattice)
  singles = candidates(overlay, frame, limits)
  var search = TurnSearch { survivors, limits, overlay, found: repeats }

  // With few tiles, a false move can fit by ringing a stone. So on an all-over floor, those that
  // ring no further stone go first.
  if search.overlay.lattice.repeats.size == 2 and not singles.is_empty() {
    sound = survivors.filter(each => search.found.poll.verdict_at(each.at) == :winner(each.color))
    exact = without_clashes(singles, sound, search.overlay.lattice)
    search.add_fitting(exact, spared: sound)
  }

  search.add_fitting(singles, spared: details)
  search.found
}

pub fn discover(chart: Chart, limits: Limits) -> Finding {
  claim result.is_within(chart.survivors(), limits)
  claim result.tiles.has(result.poll.group.lattice)
  claim every survivor in chart.survivors(), tile in result.tiles {
    if recurs(survivor.at, tile, chart.survivors()) {
      not disagrees(survivor, result.poll.group, chart.survivors())
    }
  }

  survivors = chart.survivors()
  steps = steps_within(chart.frame())
  start = RepeatSearch(survivors, limits, steps)

  // It takes a tile to tell a detail from a stray, so the first search heeds no details.
  var first = copy start
  first.add_repeats()
  var tiles: List<Lattice> = [first.tile()]
  if near_tile(first) is some(tile) { tiles.push(tile) }

  // Longer repeats make a larger tile, which can have details of its own.
  var found = first.found
  loop {
    recurring = details.recurring(tiles, survivors)
    if found.poll.mismatches(recurring) == 0 {
      return Finding { ..with_turns(found, chart.frame(), survivors, recurring, limits), tiles }
    }

    found = longer_repeats(start.heeding(recurring), tiles[tiles.size - 1])
    tiles.push_unique(found.poll.group.lattice)
  }
}
