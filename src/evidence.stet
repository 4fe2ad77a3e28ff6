// Weighs the evidence for a move, by laying the surviving squares over themselves.
import ./chart { Color, Survivor }
import ./grid { Frame, Point, Vector, positions_differ }
import ./group { move_keeps_links }
import ./lattice { Lattice, folds_alike, linked_alike, links_itself }
import ./moves { Move }
import ./stripes { Lines, is_in_stripe, is_motif }

part proofs/evidence

pub type Evidence = Int where it >= 1
pub type Allowance = Int where it >= 0

pub data Limits {
  evidence: Evidence,     // The fewest surviving squares that a symmetry has to overlap.
  mismatches: Allowance,  // The most surviving squares that may disagree.
}

// How many squares there are of each color, by its letter.
type Census { counts: [Int; 128] = [0; 128] }

// Counts the squares that aren't of the commonest color. They tell one pattern from another.
fn Census.rarer_squares(self) -> Int { @counts.sum() - (@counts.max() else 0) }

fn census_of(survivors: [Survivor]) -> Census {
  var census = Census {}
  for survivor in survivors { census.counts[survivor.color] += 1 }
  census
}

// The allowance goes by the rarer colors and not by area, or a few dots on a bare ground could all
// be dismissed as mistakes.
pub fn default_limits(survivors: [Survivor]) -> Limits {
  Limits {
    evidence: max(6, (3 * survivors.size).ceil_div(10)),
    mismatches: census_of(survivors).rarer_squares().ceil_div(20),
  }
}

// The surviving squares of one color that fold onto one point. The tallest at each point leads.
// A pile is certain if it has at least two squares, and its point has no other pile.
data Pile { at: Point, color: Color, count: Int, leads: Bool = false, is_certain: Bool }

// The move lays this square on a survivor or on a repeat of one, and not on itself or its own
// repeat.
spec fn is_overlapped(at: Point, move: Move, lattice: Lattice, survivors: [Survivor]) -> Bool {
  opaque
  image = move.image(at.exact())
  not lattice.links(at.exact(), image)
    and any other in survivors { lattice.links(other.at.exact(), image) }
}

pub spec fn overlap_of(move: Move, lattice: Lattice, survivors: [Survivor]) -> Int {
  survivors.count(survivor => is_overlapped(survivor.at, move, lattice, survivors))
}

// The move lays this square on a survivor or on a repeat of one, which may be the square itself.
spec fn lands(at: Point, move: Move, lattice: Lattice, survivors: [Survivor]) -> Bool {
  opaque
  any other in survivors { lattice.links(other.at.exact(), move.image(at.exact())) }
}

// If any row isn't a stripe, the move lands a survivor of such a row. So it does for columns.
pub spec fn goes_beyond_stripes(move: Move, lattice: Lattice, survivors: [Survivor]) -> Bool {
  opaque
  every lines: Lines {
    (every survivor in survivors { is_in_stripe(survivor.at, lines, survivors) })
      or any survivor in survivors {
        not is_in_stripe(survivor.at, lines, survivors)
          and lands(survivor.at, move, lattice, survivors)
      }
  }
}

// A chart that is folded by the repeats found so far, so that a square can be compared with any
// copy of its partner, even where the partner itself is lost.
pub type Overlay {
  pub readonly lattice: Lattice,
  piles: List<Pile>,
  frame: Frame,
  leaders: List<Pile?>,  // One for each square of the frame.
  survivors: Size,
  rarer_squares: Int,
  row_motif: List<Survivor>,
  column_motif: List<Survivor>,
  pub readonly squares: ProofOnly<List<Survivor>>,
}
  claim are_piles_of(@piles, @lattice, @squares)
  claim is_motif(@row_motif, :rows, @squares) and is_motif(@column_motif, :columns, @squares)
  claim every point: Point {
    has_leader(@frame, @leaders, point) == has_pile(@piles, point)
  }

// Returns the piles, tallest first.
fn piles_of(survivors: [Survivor], lattice: Lattice) -> List<Pile> {
  claim are_piles_of(result, lattice, survivors)

  var counts = Map<(Point, Color), Int>()
  for done, survivor in survivors {
    invariant every _, count in counts { count <= done }
    invariant every point: Point {
      (any color: Color { counts.has((point, color)) })
        == is_occupied(point, lattice, survivors[..done])
    }

    invariant every move: Move {
      if lattice.is_kept_by(move.turn) {
        counts.entry_list().sum(entry => weight(entry.key.0, entry.value, move, lattice, survivors))
          == survivors[..done].count(each => is_overlapped(each.at, move, lattice, survivors))
      }
    }

    folded = lattice.fold(survivor.at)
    proof folds_only_to(lattice, survivor.at, folded)
    proof repeats_overlap_alike(lattice, survivor.at, folded, survivors)
    counts.increment((folded, survivor.color))
  }

  var colors_at = Map<Point, Int>()
  for (at, _), _ in counts { colors_at.increment(at) }

  var piles = counts.map(((at, color), count) => {
    Pile { at, color, count, is_certain: count >= 2 and colors_at[at] == 1 }
  })

  prove every point: Point {
    has_pile(piles, point) == any color: Color { counts.has((point, color)) }
  }

  prove every move: Move {
    overlap_in(piles, move, lattice, survivors) == counts.entry_list()
      .sum(entry => weight(entry.key.0, entry.value, move, lattice, survivors))
  }

  prove are_piles_of(piles, lattice, survivors)
  spec unsorted = piles
  piles.sort_by_int(pile => -pile.count)
  proof order_is_ignored(unsorted, piles, lattice, survivors)
  piles
}

pub fn Overlay.new(survivors: [Survivor], lattice: Lattice) -> Overlay {
  claim result.lattice == lattice and result.squares == survivors

  var piles = piles_of(survivors, lattice)
  spec unled = piles
  frame = grid.frame_around(piles.map(pile => pile.at))
  var leaders = List<Pile?>()
  leaders.grow_to(frame.width * frame.height, none)
  for done, edit pile in piles {
    invariant every point: Point {
      has_leader(frame, leaders, point) == has_pile(unled[..done], point)
    }

    index = frame.index_of(pile.at) else panic("the frame holds every pile")
    proof positions_differ(frame, pile.at)
    pile.leads = leaders[index] is none
    if pile.leads { leaders[index] = pile }
  }

  rarer_squares = census_of(survivors).rarer_squares()
  Overlay {
    lattice,
    piles,
    frame,
    leaders,
    survivors: survivors.size,
    rarer_squares,
    row_motif: stripes.motif(:rows, survivors),
    column_motif: stripes.motif(:columns, survivors),
    squares: proof_only(survivors),
  }
}

// Whether the move lays any of the motif on a survivor, or else there's no motif to lay.
fn Overlay.carries(self, motif: [Survivor], move: Move) -> Bool {
  claim result
    == (motif.is_empty() or any survivor in motif { lands(survivor.at, move, @lattice, @squares) })

  for survivor in motif {
    image = @lattice.fold(move.apply(survivor.at))
    proof lands_by_folding(@lattice, move, survivor.at, image, @squares)
    if @frame.index_of(image) is some(index) and @leaders[index] is not none { return true }
  }

  motif.is_empty()
}

pub data Fit {
  // The surviving squares that land on another survivor, or on a repeat of one. A square that
  // lands on itself or on its own repeat shows nothing, and isn't counted.
  overlap: Int,

  // Where two leading piles meet and differ, the vote will go against one of them, and this adds up
  // the smaller. A pile meets at most two others, so at least half this many squares will disagree.
  clashes: Int,
}

pub type Weight =
  | fits(Fit)
  | too_little    // The move hasn't enough evidence, though its reverse may have.
  | contradicted  // The squares that meet differ too much, and so they do for its reverse.

// A move that fits may still leave too many mismatches. Their exact number depends on the other
// symmetries, and takes a poll.
pub fn Overlay.weigh(self, move: Move, limits: Limits) -> Weight {
  claim if result is :fits(fit) { fit.overlap >= limits.evidence }
  claim if result is :fits(_) { goes_beyond_stripes(move, @lattice, @squares) }
  claim if result is :fits(fit) and @lattice.is_kept_by(move.turn) {
    fit.overlap == overlap_of(move, @lattice, @squares)
  }

  // With no repeats there are many piles and many moves to try, and most moves land too far away.
  if @lattice.repeats.is_empty() {
    image = grid.frame_around(@frame.corners().map(corner => move.apply(corner)))
    if @frame.shared_area(image) < limits.evidence { return :too_little }
  }

  var overlap = 0, clashes = 0, landed = Census {}
  for done, pile in @piles {
    invariant overlap == overlap_in(@piles[..done], move, @lattice, @squares)

    image = @lattice.fold(move.apply(pile.at))
    proof overlapped_by_folding(@lattice, move, pile.at, image, @squares)

    // One lookup decides for all the squares of the pile.
    prove is_overlapped(pile.at, move, @lattice, @squares)
      == (image != pile.at and has_leader(@frame, @leaders, image))
    index = @frame.index_of(image) else continue
    partner = @leaders[index] else continue
    landed.counts[pile.color] += pile.count
    if image != pile.at { overlap += pile.count }
    if pile.leads and pile.color != partner.color {
      // A difference that recurs in every repeat is the design and not damage, however small it is.
      if pile.is_certain and partner.is_certain { return :contradicted }

      clashes += min(pile.count, partner.count)
      if clashes.ceil_div(2) > limits.mismatches { return :contradicted }
    }
  }

  if overlap < limits.evidence { return :too_little }

  // Bare ground matches itself anywhere, so the move has to take in some of the rarer colors too:
  // at least half of what that much evidence would hold on average.
  if 2 * landed.rarer_squares() * @survivors < limits.evidence * @rarer_squares {
    return :too_little
  }

  if not (@carries(@row_motif, move) and @carries(@column_motif, move)) { return :too_little }

  :fits(Fit { overlap, clashes })
}

// Whether the move lays the leading color of any point on a different one.
pub fn Overlay.has_clash(self, move: Move) -> Bool {
  // With no mismatches allowed, the first clash contradicts a move. With the least evidence, the
  // only moves that are dismissed without a look are those that lay no square on another.
  @weigh(move, Limits { evidence: 1, mismatches: 0 }) is :contradicted
}
