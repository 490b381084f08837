// Chooses the best cuts for a strip, in time proportional to its height.
//
// Going down the strip, it works out the cheapest way to slice everything above each row. Taking
// the lowest blank row each time would be simpler, but can force a tiny slice further down.
import json { Json }
import ./obstacles { has_room_to_cut }
import ./slicing { Height, Row, Slicing }
import ./spans { Span, crossed_rows, crosses_any }

// No slice may be taller than `max_height`. One that's shorter than `min_height` is tiny.
pub data Limits { max_height: Height, min_height: Height } where min_height <= max_height
pub Limits is Json

// What's bad about a slicing. Costs are compared field by field, so the worst fault comes first.
data Cost {
  panel_cuts: Int = 0,
  tiny_slices: Int = 0,
  missing_rows: Int = 0,  // by how much the tiny slices fall short, in all
  slices: Int = 0,
}

Cost is Ordered

// A way to slice everything above some row, whose last slice starts at `top`.
data Choice { top: Row, cost: Cost }

pub fn best_slicing(height: Height, panels: [Span], uncuttable: [Span], limits: Limits) -> Slicing {
  require every span in panels { span.bottom <= height }
  require every span in uncuttable { span.bottom <= height }
  proved require has_room_to_cut(height, uncuttable, limits.max_height)
  claim never panics
  claim terminates
  claim result.height() == height and result.fits(limits.max_height)
  claim every edge in result.edges { not crosses_any(uncuttable, edge) }

  choices = best_choices(crossed_rows(panels, height), crossed_rows(uncuttable, height), limits)

  var edges: List<Row> = [height], row: Row = height
  while row > 0 {
    invariant row <= height
      and edges.size >= 1
      and edges[0] == height
      and edges[edges.size - 1] == row
    invariant choices[row] is not none

    row = choices[row]?.top else panic("the strip has an obstacle")
    edges.push(row)
  }

  edges.reverse()
  Slicing.of_edges(edges)
}

// Returns the cheapest choice for each row, or none where no slice can end.
fn best_choices(is_in_panel: [Bool], is_blocked: [Bool], limits: Limits) -> List<Choice?> {
  require 1 <= is_blocked.size <= slicing.max_strip_height + 1
  require is_in_panel.size == is_blocked.size and not is_blocked[0]
  proved require every row in 1..is_blocked.size {
    any top in 0..row { row - top <= limits.max_height and not is_blocked[top] }
  }

  claim result.size == is_blocked.size
  claim every row, choice in result { is_allowed(choice, row, is_blocked, limits) }
  claim every row, choice in result { is_blocked[row] or choice is not none }

  var choices: List<Choice?> = [Choice { top: 0, cost: Cost {} }]

  // Where a slice that ends at this row could start, to be of full size or to be tiny.
  var full_starts = Window {}, tiny_starts = Window {}
  for row in 1..is_blocked.size {
    invariant choices.size == row
    invariant every above, choice in choices { is_allowed(choice, above, is_blocked, limits) }
    invariant every start in full_starts.starts { start.top < row and not is_blocked[start.top] }
    invariant every start in tiny_starts.starts { start.top < row and not is_blocked[start.top] }
    invariant every above, choice in choices { is_blocked[above] or choice is not none }
    invariant every top in 0..row - 1 {
      if not is_blocked[top] and row - top <= limits.max_height {
        if row - top > limits.min_height {
          full_starts.reaches(top)
        } else {
          tiny_starts.reaches(top) or row - top == limits.min_height
        }
      }
    }

    invariant every above, choice in choices {
      if choice is some(c) { c.cost.is_within(2 * above) }
    }

    invariant every start in full_starts.starts { start.cost.is_within(2 * start.top + 1) }
    invariant every start in tiny_starts.starts { start.cost.is_within(2 * start.top + 1) }

    last_full_start = row - limits.min_height
    if last_full_start >= 0 and choices[last_full_start] is some(above) {
      full_starts.add(Choice { top: last_full_start, cost: above.cost.with_slice() })
    }

    // A tiny slice misses `top - last_full_start` rows. Only `top` differs from one start to the
    // next, so the window ranks them by that, and the rest is taken off the winner.
    if choices[row - 1] is some(above) {
      tiny_starts.add(Choice {
        top: row - 1,
        cost: above.cost.with_tiny_slice(missing_rows: row - 1),
      })
    }

    full = full_starts.cheapest_from(row - limits.max_height)
    var tiny = tiny_starts.cheapest_from(last_full_start + 1)
    if edit tiny is some(choice) { choice.cost.missing_rows -= last_full_start }

    var best = if is_blocked[row] { none } else { cheaper(full, tiny) }
    if is_in_panel[row] and edit best is some(choice) { choice.cost.panel_cuts += 1 }
    choices.push(best)
  }

  choices
}

spec fn is_allowed(choice: Choice?, row: Int, is_blocked: [Bool], limits: Limits) -> Bool {
  top = choice?.top else return true
  (top < row or top == row == 0)
    and row < is_blocked.size
    and row - top <= limits.max_height
    and not is_blocked[top]
    and not is_blocked[row]
}

// A row takes two steps, and neither moves a field by more than the tallest strip's height.
spec fn Cost.is_within(self, steps: Int) -> Bool {
  most = steps * slicing.max_strip_height
  @panel_cuts <= most
    and @tiny_slices <= most
    and @slices <= most
    and -most <= @missing_rows <= most
}

fn Cost.with_slice(self) -> Cost { Cost { ..self, slices: @slices + 1 } }

fn Cost.with_tiny_slice(self, missing_rows: Int) -> Cost {
  Cost {
    ..@with_slice(),
    tiny_slices: @tiny_slices + 1,
    missing_rows: @missing_rows + missing_rows,
  }
}

fn cheaper(first: Choice?, second: Choice?) -> Choice? {
  if first is some(a) and second is some(b) and b.cost < a.cost {
    second
  } else {
    first else second
  }
}

// The minimum of a sliding window. From front to back, the starts go down the strip and get dearer.
type Window { starts: Deque<Choice> = Deque() }

spec fn Window.reaches(self, top: Int) -> Bool { @starts.last() is some(last) and last.top >= top }

// The lower of two starts wins a tie, which leaves the taller slices at the top of the strip.
fn Window.add(edit self, start: Choice) {
  claim @starts.last() == start
  claim every kept in @starts {
    kept == start or any earlier in old @starts { earlier == kept }
  }

  while @starts.last() is some(last) and last.cost >= start.cost { _ = @starts.pop_back() }
  @starts.push_back(start)
}

// Drops the starts above `top` for good, and returns the cheapest of the rest.
fn Window.cheapest_from(edit self, top: Int) -> Choice? {
  claim every kept in @starts {
    any earlier in old @starts { earlier == kept }
  }

  claim if result is some(start) { start.top >= top and @starts.first() == start }
  claim if (old self).reaches(top) {
    result is not none and @starts.last() == (old @starts).last()
  }

  while @starts.first() is some(first) and first.top < top { _ = @starts.pop_front() }
  @starts.first()
}
