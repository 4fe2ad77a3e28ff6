// Checks a restoration against the slow model, with a function for each rule.
import ./chart { Chart, Survivor }
import ./evidence { Limits }
import ./finding { Symmetry }
import ./floor { Floor }
import ./grid { Frame, Point }
import ./model { are_related, are_repeats }
import ./moves { Move }
import ./restoration
import ./samples

// A chart and what the program made of it, in the model's terms.
data Outcome {
  chart: Chart,
  limits: Limits,
  floor: Floor,
  patch: List<Point>,
  symmetries: List<Symmetry>,
  steps: List<Point>,    // The listed repeats, with any that gave way to a shorter one.
  repeats: List<Point>,  // The final repeats.
  turns: List<Move>,
  tiles: List<List<Point>>,  // The first is what fits if no detail is heeded.
  details: List<Survivor>,   // What the model finds recurring in any of those tiles.
}

const margin = 1

fn outcome_of(chart: Chart, limits: Limits) -> Outcome {
  restored = restoration.restore(chart, limits, margin)
  pattern = samples.pattern_of(restored)
  moves = pattern.symmetries.map(symmetry => symmetry.move)
  tiles = pattern.tiles.map(tile => tile.repeats)
  Outcome {
    chart,
    limits,
    floor: restored.floor,
    patch: restored.patch,
    symmetries: pattern.symmetries,
    steps: moves.filter(move => move.turn is :upright).map(move => move.shift),
    repeats: pattern.group.lattice.repeats,
    turns: moves.filter(move => move.turn is not :upright),
    tiles,
    details: Set.of(tiles.flat_map(tile => model.details_of(chart, tile))).keys(),
  }
}

pub fn check_against_model(chart: Chart, limits: Limits) {
  outcome = outcome_of(chart, limits)
  outcome.expect_listed_steps_make_the_repeats()
  outcome.expect_squares_follow_their_votes()
  outcome.expect_margin_goes_as_far_as_votes()
  outcome.expect_mismatches_within_the_allowance()
  outcome.expect_details_kept()
  outcome.expect_tiles_fit_or_nearly()
  outcome.expect_tile_given_up_only_for_a_detail()
  outcome.expect_repeat_passed_over_only_for_a_pair()
  outcome.expect_each_step_was_the_shortest()
  outcome.expect_true_grounds()
  outcome.expect_no_further_or_shorter_repeat()
  outcome.expect_turns_include_all_they_imply()
  outcome.expect_one_patch_square_in_each_family()

  grounded = model.grounded_turns(chart, outcome.repeats, limits)
  outcome.expect_no_more_turns_fit(grounded)
  outcome.expect_exact_turns_first_if_all_over(grounded)
}

fn Outcome.gave_up_a_tile(self) -> Bool { @repeats != @tiles[0] }

// The search heeds no details until it starts again.
fn Outcome.heeded(self) -> List<Survivor> {
  if @gave_up_a_tile() { @details } else { [] }
}

// The repeats that were known when the symmetry at this position was accepted.
fn Outcome.known_before(self, at: Size) -> List<Point> {
  model.basis_of(@steps.first_items(at)) else panic("the steps so far have a basis")
}

fn Outcome.expect_listed_steps_make_the_repeats(self) {
  expect @repeats.all(repeat => @steps.has(repeat))
  expect @steps.all(step => are_repeats(grid.origin, step, @repeats))
}

fn Outcome.expect_squares_follow_their_votes(self) {
  for point in @floor.frame.points() {
    expect @floor.at(point) == model.square_at(@chart, point, @repeats, @turns)
  }
}

fn Outcome.expect_margin_goes_as_far_as_votes(self) {
  around = Frame {
    left: -margin,
    top: -margin,
    width: @chart.width + 2 * margin,
    height: @chart.rows.size + 2 * margin,
  }

  reached = around.points().filter(point => {
    @chart.frame().has(point) or model.square_at(@chart, point, @repeats, @turns) is not :no_votes
  })

  expect @floor.frame == grid.frame_around(reached)
}

fn Outcome.expect_mismatches_within_the_allowance(self) {
  expect model.mismatches(@chart, @repeats, @turns) <= @limits.mismatches
}

fn Outcome.expect_details_kept(self) {
  expect model.keeps(@chart, model.details_of(@chart, @repeats), @repeats, @turns)
  expect model.keeps(@chart, @details, @repeats, @turns)
}

fn Outcome.expect_tiles_fit_or_nearly(self) {
  expect @tiles.all(tile => model.mismatches(@chart, tile, []) <= 2 * @limits.mismatches)
  expect model.mismatches(@chart, @tiles[0], []) <= @limits.mismatches
}

fn Outcome.expect_tile_given_up_only_for_a_detail(self) {
  if not @gave_up_a_tile() { return }

  expect model.shortest_step(@chart, @tiles[0], spared: [], limits: @limits) is none
  expect not model.keeps(@chart, @details, @tiles[0], [])
}

// A first repeat that keeps the details is passed over only for a better pair.
fn Outcome.expect_repeat_passed_over_only_for_a_pair(self) {
  if @gave_up_a_tile()
      and @repeats.size < 2
      and model.shortest_step(@chart, [], @details, @limits) is some(shortest) {
    expect @repeats.any(repeat => repeat.dot(repeat) <= shortest)
  }
}

fn Outcome.expect_each_step_was_the_shortest(self) {
  for at, step in @steps {
    known = @known_before(at)
    if known.size < 2 and not (@gave_up_a_tile() and at == 0) {
      expect model.shortest_step(@chart, known, @heeded(), @limits) == step.dot(step)
    }
  }
}

fn Outcome.expect_true_grounds(self) {
  for at, symmetry in @symmetries {
    known = @known_before(at)
    match symmetry.grounds {
      :overlap(overlap) => expect model.overlap_of(@chart, symmetry.move, known, @limits) == overlap
      :repeats => expect @floor.frame.points()
        .all(point => are_repeats(point, symmetry.move.apply(point), @repeats))
    }
  }
}

fn Outcome.expect_no_further_or_shorter_repeat(self) {
  expect model.shortest_step(@chart, @repeats, @heeded(), @limits) is none
  expect not model.can_shorten(@chart, @repeats)
}

fn Outcome.expect_turns_include_all_they_imply(self) {
  expect model.closure_of(@turns, @repeats) == @turns
}

fn Outcome.expect_one_patch_square_in_each_family(self) {
  for point in @chart.frame().points() {
    expect @patch.count(source => are_related(source, point, @repeats, @turns)) == 1
  }
}

fn Outcome.expect_no_more_turns_fit(self, grounded: [Move]) {
  expect not model.can_grow(@chart, @details, @repeats, @turns, grounded, @limits)
}

fn Outcome.expect_exact_turns_first_if_all_over(self, grounded: [Move]) {
  if @repeats.size == 2 {
    expect model.takes_exact_first(@chart, @repeats, @turns, grounded, @limits)
  }
}
