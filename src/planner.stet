// Chooses the best cuts for a strip, in time proportional to its height. This file says what the
// best means, and search.stet has the algorithm.
part search, proofs/planner

import json { Json }
import ./cuts { CutKind, Marks }
import ./obstacles { has_room_to_cut }
import ./slicing { Height, Row, Slicing }
import ./spans { Span, crossed_rows, crosses_any }
import ./strip { Margin, Strip }

// No slice may be taller than `max_height`. One that's shorter than `min_height` is tiny.
pub data Limits { max_height: Height, min_height: Height, balloon_margin: Margin = 0 }
  where min_height <= max_height

pub Limits is Json

// Everything that the choice of cuts depends on.
pub data Problem {
  height: Height,
  limits: Limits,
  panels: List<Span>,
  balloons: List<Span>,
  protected: List<Span> = [],
  marks: Marks = Marks {},
}

pub fn Problem.of(strip: Strip, limits: Limits) -> Problem {
  Problem { height: strip.height(), limits, panels: strip.panels, balloons: strip.balloons }
}

pub spec fn Problem.is_on_strip(self) -> Bool {
  every span in @panels { span.bottom <= @height }
    and every span in @balloons { span.bottom <= @height }
    and every span in @protected { span.bottom <= @height }
    and @marks.are_within(@height)
}

// What no cut may cross. A margin is only a cost, so it isn't among these.
pub fn Problem.uncuttable(self) -> List<Span> { @balloons + @protected }

// The slicing keeps the rules, and has every pin.
pub spec fn Problem.allows(self, slices: Slicing) -> Bool {
  slices.height() == @height
    and slices.fits(@limits.max_height)
    and every edge in slices.edges { not crosses_any(@balloons + @protected, edge) }
    and every pin in @marks.pinned { slices.edges.has(pin) }
}

// How bad the slicing with these edges is, as one number.
pub spec fn Problem.penalty(self, edges: [Row]) -> Int {
  if edges.size < 2 { return 0 }
  square = cuts.squared_shortfall_at(@balloons, @limits.balloon_margin, @marks.pinned, edges[1])
  slice_penalty(edges[1] - edges[0], cuts.kind_at(@panels, @marks, edges[1]), square, @limits)
    + @penalty(edges[1..])
}

// The weights are so far apart that one fault outweighs all the lesser ones that a strip can have.
spec fn slice_penalty(height: Int, end: CutKind, squared_shortfall: Int, limits: Limits) -> Int {
  missing_rows = limits.min_height - height
  for_shortfall = squared_shortfall * (1 << 384)
  for_panel_cut = if end is :approved | :awaiting_approval { 1 << 320 } else { 0 }
  for_being_tiny = if missing_rows > 0 { (1 << 256) + missing_rows * (1 << 192) } else { 0 }
  for_approval = if end is :awaiting_approval { 1 << 128 } else { 0 }
  for_seam_cut = if end is :on_seam { 1 << 64 } else { 0 }
  for_shortfall + for_panel_cut + for_being_tiny + for_approval + for_seam_cut + 1
}

// No allowed slicing has a lower penalty.
pub spec fn is_best(slices: Slicing, problem: Problem) -> Bool {
  every other: Slicing {
    if problem.allows(other) {
      problem.penalty(slices.edges) <= problem.penalty(other.edges)
    }
  }
}

pub fn best_slicing(problem: Problem) -> Slicing {
  proved require problem.is_on_strip()
  spec uncuttable = problem.balloons + problem.protected
  proved require every pin in problem.marks.pinned { not crosses_any(uncuttable, pin) }
  proved require has_room_to_cut(problem.height, uncuttable, problem.limits.max_height)
  claim never panics
  claim terminates
  claim problem.allows(result)
  claim is_best(result, problem)

  height = problem.height
  rows = Rows.of(problem)
  prove every pin in problem.marks.pinned { rows.is_pinned[pin] }
  choices = best_choices(rows, problem.limits)
  prove every other: Slicing {
    if problem.allows(other) { weight_at(choices, height) <= problem.penalty(other.edges) }
  } by {
    nothing_is_cheaper(other, 0, choices, problem, rows)
  }

  var edges: List<Row> = [height], row: Row = height
  while row > 0 {
    invariant row <= height
      and edges.size >= 1
      and edges[0] == height
      and edges[edges.size - 1] == row
    invariant every i in 1..edges.size { edges[i] < edges[i - 1] }
    invariant choices[row] is not none  // So the panic below is never reached.
    invariant every edge in edges { edge <= height and not rows.is_blocked[edge] }
    invariant every pin in problem.marks.pinned { pin < row or edges.has(pin) }
    invariant weight_at(choices, row) + problem.penalty(edges.reversed())
      == weight_at(choices, height)

    row = choices[row]?.top else panic("the strip has an obstacle")
    spec below = edges.reversed()
    edges.push(row)
    prove edges.reversed()[1..] == below
  }

  edges.reverse()
  Slicing.of_edges(edges)
}
