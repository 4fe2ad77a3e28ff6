// Finds the symmetries that the surviving squares support: the repeats, then longer ones if those
// lose a detail, and then the turns.
import ./chart { Chart }
import ./details { recurs }
import ./evidence { Limits }
import ./finding { Finding }
import ./lattice { Lattice }
import ./poll { disagrees }
import ./repeats { RepeatSearch }
import ./restart
import ./turns

pub fn discover(chart: Chart, limits: Limits) -> Finding {
  claim result.is_within(chart.survivors(), limits)
  claim result.tiles.has(result.poll.group.lattice)
  claim every survivor in chart.survivors(), tile in result.tiles {
    if recurs(survivor.at, tile, chart.survivors()) {
      not disagrees(survivor, result.poll.group, chart.survivors())
    }
  }

  survivors = chart.survivors()
  steps = repeats.steps_within(chart.frame())
  start = RepeatSearch(survivors, limits, steps)

  // It takes a tile to tell a detail from a stray, so the first search heeds no details.
  var first = copy start
  first.add_repeats()
  var tiles: List<Lattice> = [first.tile()]
  if restart.near_tile(first) is some(tile) { tiles.push(tile) }

  // Longer repeats make a larger tile, which can have details of its own.
  var found = first.found
  loop {
    recurring = details.recurring(tiles, survivors)
    if found.poll.mismatches(recurring) == 0 {
      whole = turns.with_turns(found, chart.frame(), survivors, recurring, limits)
      return Finding { ..whole, tiles }
    }

    found = restart.longer_repeats(start.heeding(recurring), tiles[tiles.size - 1])
    tiles.push_unique(found.poll.group.lattice)
  }
}
