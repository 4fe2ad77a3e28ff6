// Starts the search for repeats again, where the shortest ones would outvote a recurring detail.
import ./details
import ./finding { Finding }
import ./grid { Point }
import ./lattice { Lattice }
import ./repeats { RepeatSearch }

// Details can use up so much of the allowance that the search stops short of the tile that they
// recur in, with some of them already outvoted. So this goes on with twice the allowance, and
// returns the tile that it comes to, if that loses a detail and not just more strays.
pub fn near_tile(search: RepeatSearch) -> Lattice? {
  survivors = search.survivors
  if search.found.poll.mismatches(survivors) == 0 { return none }

  var finer = search.with_twice_the_allowance()
  finer.add_repeats()
  tile = finer.tile()
  if tile == search.tile() { return none }

  if finer.found.poll.mismatches(details.recurring([tile], survivors)) > 0 { tile } else { none }
}

// The squared lengths of the repeats, shortest first.
fn lengths_of(lattice: Lattice) -> List<Int> {
  lattice.repeats.map(repeat => repeat.length_squared()).sorted()
}

// Two repeats are better than one, and then it goes by the longer.
fn is_better(ours: Lattice, theirs: Lattice) -> Bool {
  match (lengths_of(ours), lengths_of(theirs)) {
    ([_, our_longer], [_, their_longer]) => our_longer < their_longer
    else => ours.repeats.size > theirs.repeats.size
  }
}

// A detail comes back within four tiles, so it seldom calls for a longer step than that.
fn is_within_four(step: Point, repeat: Point) -> Bool {
  step.length_squared() <= repeat.times(4).length_squared()
}

// Whether to start again from this step, in the hope of better repeats than `best`.
fn is_worth_trying(first: Point, best: Lattice, tile: Lattice) -> Bool {
  is_near = tile.repeats.size == 2 and tile.repeats.all(repeat => is_within_four(first, repeat))
  match lengths_of(best) {
    [] => true
    [_, longer] => is_near and first.length_squared() < longer
    else => is_near
  }
}

// Finds the shortest repeats that keep the details which `start` heeds, where the tile's own
// didn't. A first repeat can fit by itself and leave room for no second, or only a long one, so
// each is tried in turn.
pub fn longer_repeats(start: RepeatSearch, tile: Lattice) -> Finding {
  claim result.is_within(start.survivors, start.limits)

  var best = copy start, firsts = start.steps
  loop {
    var tried = copy start
    at = tried.add_repeat(firsts) else return best.found

    // Long steps often fit by chance, and it would be slow to seek a second that mends each of
    // them.
    is_near = tile.repeats.any(repeat => is_within_four(firsts[at], repeat))
    if is_near or tried.keeps_details() { tried.add_repeats() }
    if tried.keeps_details() and is_better(tried.tile(), best.tile()) { best = tried }

    later = firsts[at + 1..]
    firsts = later[..later.partition_point(first => is_worth_trying(first, best.tile(), tile))]
  }
}
