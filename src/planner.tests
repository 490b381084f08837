import random
import ./episode { Episode }
import ./obstacles
import ./samples { span, stacked }
import ./strip { Strip }

const usual = Limits { max_height: 1000, min_height: 300 }

fn edges_of(
  height: Height,
  panels: [Span] = [],
  balloons: [Span] = [],
  marks: Marks = Marks {},
  limits: Limits = usual,
) -> List<Row> {
  best_slicing(Problem { height, limits, panels, balloons, marks }).edges
}

test "a strip that fits is one slice, however short" {
  height = each(1, 299, 1000)
  expect edges_of(height) == [0, height]
}

test "cuts go in the blank space between panels" {
  panels = [span(0, 600), span(650, 1400), span(1450, 2000)]
  expect edges_of(2000, panels) == [0, 650, 1450, 2000]
}

test "an earlier cut moves up so that the last slice isn't tiny" {
  expect edges_of(2010) == [0, 1000, 1710, 2010]
}

test "a tiny slice is better than a cut panel, and is as tall as it can be" {
  panels = [span(0, 990), span(1030, 2020)]
  expect edges_of(2020, panels) == [0, 990, 1030, 2020]
}

test "a panel that's too tall is cut clear of its balloon" {
  expect edges_of(1500, [span(0, 1500)], balloons: [span(800, 1100)]) == [0, 800, 1500]
}

test "an approved cut is kept, but not at the price of a tiny slice or another cut panel" {
  (approved, edges): (Row, List<Row>) = each((500, [0, 500, 1100]), (200, [0, 800, 1100]))
  marks = Marks { approved: Set.of([approved]) }
  expect edges_of(1100, [span(0, 1100)], marks: marks) == edges
  expect edges_of(1100, [span(0, 700)], marks: marks) == [0, 800, 1100]
}

test "there's a cut at every pin, even if it cuts a panel or makes a tiny slice" {
  marks = Marks { pinned: Set<Row>.of([1, 2, 1500, 1999]) }
  expect edges_of(2000, [span(0, 600), span(700, 2000)], marks: marks)
    == [0, 1, 2, 700, 1500, 1999, 2000]
}

// The edges of a strip whose one balloon has a margin of 20.
fn edges_around(
  balloon: Span,
  height: Height,
  panels: [Span] = [],
  marks: Marks = Marks {},
) -> List<Row> {
  limits = Limits { ..usual, balloon_margin: 20 }
  edges_of(height, panels, [balloon], marks, limits)
}

test "a cut may touch a margin, and leaves it even if that cuts a panel or makes a tiny slice" {
  expect edges_around(span(1020, 1180), 2000) == [0, 1000, 2000]
  expect edges_around(span(70, 880), 1100) == [0, 900, 1100]
  expect edges_around(span(620, 701), 1500, [span(0, 700), span(720, 1500)]) == [0, 1000, 1500]
}

test "a pin keeps a cut inside a margin, and an approval doesn't" {
  rows = Set<Row>.of([700])
  (marks, cut): (Marks, Row) = each((Marks { pinned: rows }, 700), (Marks { approved: rows }, 1000))
  expect edges_around(span(710, 780), 1500, [span(0, 1500)], marks) == [0, cut, 1500]
}

test "margins that are too tall for a slice give up the same on each side" {
  expect edges_around(span(500, 1470), 2000) == [0, 485, 1485, 2000]
}

// The model below follows README.md's words, and calls none of the planner's code.

fn model_crosses(spans: [Span], cut: Int) -> Bool {
  spans.any(band => band.top <= cut - 1 and cut <= band.bottom - 1)
}

fn model_is_blocked(problem: Problem, cut: Int) -> Bool {
  model_crosses(problem.balloons, cut) or model_crosses(problem.protected, cut)
}

fn model_is_seam(panels: [Span], cut: Int) -> Bool {
  panels.any(panel => panel.bottom == cut)
    and panels.any(panel => panel.top == cut)
    and not model_crosses(panels, cut)
}

fn model_awaits_approval(panels: [Span], marks: Marks, cut: Row) -> Bool {
  model_crosses(panels, cut) and not marks.approved.has(cut) and not marks.pinned.has(cut)
}

fn model_shortfall(problem: Problem, cut: Row) -> Int {
  if problem.marks.pinned.has(cut) { return 0 }

  var room: Int = problem.limits.balloon_margin
  for balloon in problem.balloons {
    room = min(room, min((balloon.top - cut).abs(), (balloon.bottom - cut).abs()))
  }

  problem.limits.balloon_margin - room
}

// The cuts' squared shortfalls, cuts through panels, tiny slices, the rows that those lack, cuts
// that await approval, cuts on seams, and slices.
type ModelCost = (Int, Int, Int, Int, Int, Int, Int)

// Returns none if these edges aren't allowed.
fn model_cost(edges: [Row], problem: Problem) -> ModelCost? {
  Problem { limits, panels, marks, .. } = problem
  heights = List.filled_by(edges.size - 1, i => edges[i + 1] - edges[i])
  if heights.any(height => height > limits.max_height) { return none }
  if edges.any(edge => model_is_blocked(problem, edge)) { return none }
  if marks.pinned.any(pin => not edges.has(pin)) { return none }

  tiny = heights.filter(height => height < limits.min_height)
  squares = edges[1..edges.size - 1].sum(cut => model_shortfall(problem, cut).pow(2))
  panel_cuts = edges.count(edge => model_crosses(panels, edge))
  missing = tiny.sum(height => limits.min_height - height)
  awaiting = edges.count(edge => model_awaits_approval(panels, marks, edge))
  seam_cuts = edges.count(edge => model_is_seam(panels, edge))
  (squares, panel_cuts, tiny.size, missing, awaiting, seam_cuts, heights.size)
}

fn every_slicing(height: Height) -> List<List<Row>> {
  var slicings: List<List<Row>> = [[0]]
  for row in 1..height {
    var with_cut = copy slicings
    for edit edges in with_cut { edges.push(row) }
    slicings.append(with_cut)
  }

  for edit edges in slicings { edges.push(height) }
  slicings
}

// The least cost of any slicing, found by trying every start for the slice that ends at each row.
fn model_least_cost(problem: Problem) -> ModelCost? {
  Problem { height, limits, panels, marks, .. } = problem
  var least: List<ModelCost?> = [(0, 0, 0, 0, 0, 0, 0)]
  for bottom in 1..=height {
    least.push(none)
    if model_is_blocked(problem, bottom) { continue }

    shortfall = if bottom < height { model_shortfall(problem, bottom) } else { 0 }
    panel_cuts = if model_crosses(panels, bottom) { 1 } else { 0 }
    awaiting = if model_awaits_approval(panels, marks, bottom) { 1 } else { 0 }
    seam_cuts = if model_is_seam(panels, bottom) { 1 } else { 0 }
    pin_above = marks.pinned.filter(pin => pin < bottom).keys().max() else 0
    for top in max(bottom - limits.max_height, pin_above)..bottom {
      above = least[top] else continue
      missing = max(limits.min_height - (bottom - top), 0)
      cost = (
        above.0 + shortfall * shortfall,
        above.1 + panel_cuts,
        above.2 + min(missing, 1),
        above.3 + missing,
        above.4 + awaiting,
        above.5 + seam_cuts,
        above.6 + 1,
      )
      if cost <= (least[bottom] else cost) { least[bottom] = cost }
    }
  }

  least[height]
}

// The strip has an obstacle just if the model has no `least` cost, and otherwise its plan costs
// that.
fn check_against_model(problem: Problem, least: ModelCost?) {
  expect can_be_sliced(problem) == (least is not none)
  if least is not none {
    expect model_cost(best_slicing(problem).edges, problem) == least
  }
}

fn can_be_sliced(problem: Problem) -> Bool {
  obstacles.find(problem.height, problem.uncuttable(), problem.limits.max_height).is_empty()
}

fn random_spans(
  edit rng: random.Rng,
  height: Height,
  most: Int = 3,
  tallest: Int = 6,
) -> List<Span> {
  List.filled_by(rng.below(most + 1), _ => {
    top = rng.below(height)
    span(top, top + 1 + rng.below(min(height - top, tallest)))
  })
}

// Panels one below another, with narrow gutters or none, so that good cuts are scarce.
fn random_panels(edit rng: random.Rng, height: Height, tallest: Int) -> List<Span> {
  var panels = List<Span>(), top = 0
  while top < height {
    bottom = min(top + 1 + rng.below(tallest), height)
    panels.push(span(top, bottom))
    top = bottom + rng.below(2) * rng.below(tallest / 4)
  }

  panels
}

// Returns up to `most` rows, or none for half of the strips.
fn random_rows(edit rng: random.Rng, height: Height, most: Int) -> Set<Row> {
  if rng.below(2) == 0 { return Set() }
  Set.of(List.filled_by(rng.below(most + 1), _ => Row(rng.below(height))))
}

fn random_marks(
  edit rng: random.Rng,
  height: Height,
  balloons: [Span],
  most_approved: Int,
  most_pinned: Int,
) -> Marks {
  approved = random_rows(edit rng, height, most_approved)
  pinned = random_rows(edit rng, height, most_pinned)
  Marks { approved, pinned: pinned.filter(pin => not model_crosses(balloons, pin)) }
}

// A strip that's like a real one, with no marks and no margin. The checksums below depend on the
// order in which this draws its numbers.
fn random_problem(
  edit rng: random.Rng,
  height: Height,
  max_height: Height,
  most_balloons: Int,
  tallest_balloon: Int,
) -> Problem {
  limits = Limits { max_height, min_height: 1 + rng.below(max_height) }
  panels = random_panels(edit rng, height, max_height * 3 / 2)
  balloons = random_spans(edit rng, height, most_balloons, tallest_balloon)
  Problem { height, limits, panels, balloons }
}

test "no slicing of a small strip is better, and it has an obstacle only if none is allowed" {
  var rng = random.new(1)
  height = each(1..=12)
  (most_panels, tallest_panel) = each((3, 6), (8, 2))  // Many short panels make many seams.
  has_margin = each(false, true)
  slicings = every_slicing(height)
  for _ in 0..300 {
    panels = random_spans(edit rng, height, most_panels, tallest_panel)
    balloons = random_spans(edit rng, height)
    max_height = 1 + rng.below(7)
    min_height = 1 + rng.below(max_height)
    marks = random_marks(edit rng, height, balloons, most_approved: 6, most_pinned: 3)
    balloon_margin = if has_margin { 1 + rng.below(4) } else { 0 }
    limits = Limits { max_height, min_height, balloon_margin }
    problem = Problem { height, limits, panels, balloons, marks }

    least = slicings.filter_map(edges => model_cost(edges, problem)).min()
    expect model_least_cost(problem) == least
    check_against_model(problem, least)
  }
}

test "no slicing is better at the service's own heights and limits" {
  set_time_limit(120s)
  (tallest_strip, least_limit, tries) =
    each((1_500, 100, 300), (20_000, 1_000, 20), (100_000, 2_000, 2), (200_000, 100, 2))
  has_margin = each(false, true)
  var rng = random.new(1), sliced = 0
  for _ in 0..tries {
    height = tallest_strip - rng.below(tallest_strip / 2)
    max_height = least_limit + rng.below(least_limit)
    tallest_balloon = max_height * 2 / 3
    var problem = random_problem(edit rng, height, max_height, most_balloons: 20, tallest_balloon)
    problem.marks =
      random_marks(edit rng, height, problem.balloons, most_approved: height / 30, most_pinned: 20)
    if has_margin {
      problem.limits.balloon_margin = 1 + rng.below(min(max_height / 3, 200))
    }

    least = model_least_cost(problem)
    check_against_model(problem, least)
    if least is not none { sliced += 1 }
  }

  expect sliced * 2 >= tries  // A held strip has no plan to compare.
}

// A checksum of the edges that `plan` gives 200 strips, which covers how ties are broken.
fn checksum_of(seed: u64, plan: fn(Problem, edit random.Rng) -> List<Row>) -> Int {
  var rng = random.new(seed), checksum = 0
  for _ in 0..200 {
    height = 1 + rng.below(5_000)
    max_height = 100 + rng.below(400)
    tallest_balloon = max_height / 2
    problem = random_problem(edit rng, height, max_height, most_balloons: 10, tallest_balloon)
    for edge in plan(problem, edit rng) { checksum = (checksum * 5_003 + edge) % 1_000_000_007 }
  }

  checksum
}

// The checksum comes from the last release without pins.
test "a new episode gets the same cuts as it did before approvals counted" {
  checksum = checksum_of(seed: 1, (problem, _) => {
    if can_be_sliced(problem) { best_slicing(problem).edges } else { [] }
  })

  expect checksum == 46_322_470
}

// The checksum comes from the last release without margins.
test "with no margin, a strip with approvals and pins gets the same cuts as it did before" {
  checksum = checksum_of(seed: 2, (problem, rng) => edges_after_a_review(problem, edit rng))
  expect checksum == 445_752_367
}

// Pins, approves and protects some rows. Returns no edges if the episode is held.
fn edges_after_a_review(problem: Problem, edit rng: random.Rng) -> List<Row> {
  Problem { height, limits, panels, balloons, .. } = problem
  protected = random_spans(edit rng, height, most: 3, tallest: limits.max_height / 2)
  pins = random_rows(edit rng, height, most: 5)

  var episode = Episode(Strip(stacked([height]), panels, balloons), limits)
  episode.pin(pins.keys().filter(pin => pin > 0 and not model_crosses(balloons, pin)))
  :sliced(_, panel_cuts) = episode.plan else return []
  episode.approve(panel_cuts.keys())
  episode.protect(protected)
  :sliced(slices, _) = episode.plan else return []
  slices.edges
}
