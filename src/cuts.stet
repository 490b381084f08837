// What a cut would run through at each row of a strip.
import ./slicing { Height, Row }
import ./spans { Span, crossed_rows, crosses_any }
import ./strip { Margin }

// A seam is where two panels touch, so a cut there leaves both whole but has art on either side.
// The last two are both through a panel, where a pin counts as an approval.
pub type CutKind = in_blank | on_seam | approved | awaiting_approval

// The rows at which an episode's artist has approved a cut, and those at which she wants one.
pub data Marks { approved: Set<Row> = Set(), pinned: Set<Row> = Set() }

pub fn Marks.are_within(self, height: Int) -> Bool {
  @approved.all(row => row <= height) and @pinned.all(row => row <= height)
}

pub spec fn kind_at(panels: [Span], marks: Marks, row: Row) -> CutKind {
  if crosses_any(panels, row) {
    return if marks.approved.has(row) or marks.pinned.has(row) {
      :approved
    } else {
      :awaiting_approval
    }
  }

  ends_one = any above in panels { above.bottom == row }
  begins_one = any below in panels { below.top == row }
  if ends_one and begins_one { :on_seam } else { :in_blank }
}

// Returns the kind of a cut at each row from 0 through `height`.
pub fn kinds_by_row(panels: [Span], marks: Marks, height: Height) -> List<CutKind> {
  require every panel in panels { panel.bottom <= height }
  require marks.are_within(height)
  claim result.size == height + 1
  claim every row in 0..result.size { result[row] == kind_at(panels, marks, row) }

  var kinds = crossed_rows(panels, height)
    .map(is_in_panel => if is_in_panel { CutKind.awaiting_approval } else { CutKind.in_blank })
  marked_rows = marks.approved.union(marks.pinned)
  for marked in marked_rows {
    // Each row is right, except for the seams and the marks that are still to come.
    invariant every row, kind in kinds {
      match kind_at(panels, marks, row) {
        :in_blank | :on_seam => kind is :in_blank
        :awaiting_approval => kind is :awaiting_approval
        :approved => kind == if _rest.has(row) { :awaiting_approval } else { :approved }
      }
    }

    if kinds[marked] is :awaiting_approval { kinds[marked] = :approved }
  }

  tops = Set.of(panels.map(panel => panel.top))
  for i, panel in panels {
    // Each row is right, except for the seams below the panels that are still to come.
    invariant every row, kind in kinds {
      kind == kind_at(panels, marks, row)
        or (kind is :in_blank
          and kind_at(panels, marks, row) is :on_seam
          and every done in panels[..i] { done.bottom != row })
    }

    if tops.has(panel.bottom) and kinds[panel.bottom] is :in_blank {
      kinds[panel.bottom] = :on_seam
    }
  }

  kinds
}

// Says for each row from 0 through `height` whether it's one of the pins.
pub fn pinned_rows(pins: Set<Row>, height: Height) -> List<Bool> {
  require every pin in pins { pin <= height }
  claim result.size == height + 1
  claim every row in 0..result.size { result[row] == pins.has(row) }

  var is_pinned = List.filled(height + 1, false)
  for pin in pins { is_pinned[pin] = true }

  is_pinned
}

// How many rows a cut takes from the margin of the nearest balloon. A pin takes none.
pub spec fn shortfall_at(balloons: [Span], margin: Margin, pins: Set<Row>, cut: Row) -> Int {
  claim 0 <= result <= margin

  if pins.has(cut) { return 0 }

  // Written with `map` and `min`, this keeps the proofs about saving a batch from going through.
  last = balloons.last() else return 0
  from_others = shortfall_at(balloons[..balloons.size - 1], margin, pins, cut)
  max(from_others, margin - last.distance_to(cut))
}

pub spec fn squared_shortfall_at(
  balloons: [Span],
  margin: Margin,
  pins: Set<Row>,
  cut: Row,
) -> Int {
  claim 0 <= result <= 40_000

  shortfall = shortfall_at(balloons, margin, pins, cut)
  shortfall * shortfall
}

pub spec fn sum_of_squared_shortfalls(
  balloons: [Span],
  margin: Margin,
  pins: Set<Row>,
  rows: [Row],
) -> Int {
  rows.sum(cut => squared_shortfall_at(balloons, margin, pins, cut))
}

// Returns the squared shortfall of a cut at each row from 0 through `height`.
pub fn squared_shortfalls_by_row(
  balloons: [Span],
  margin: Margin,
  pins: Set<Row>,
  height: Height,
) -> List<u16> {
  require every pin in pins { pin <= height }
  claim result.size == height + 1
  claim every row in 0..result.size {
    result[row] == squared_shortfall_at(balloons, margin, pins, row)
  }

  var shortfalls = List.filled(height + 1, u16(0))
  for i, balloon in balloons {
    invariant shortfalls.size == height + 1
    invariant every row, shortfall in shortfalls {
      every done in balloons[..i] { shortfall >= margin - done.distance_to(row) }
    }

    invariant every row, shortfall in shortfalls {
      shortfall == 0 or any done in balloons { shortfall == margin - done.distance_to(row) }
    }

    raise_around(edit shortfalls, balloon.top, margin)
    raise_around(edit shortfalls, balloon.bottom, margin)
  }

  for pin in pins { shortfalls[pin] = 0 }

  prove every row, shortfall in shortfalls {
    shortfall == shortfall_at(balloons, margin, pins, row)
  }

  shortfalls.map(shortfall => shortfall * shortfall)
}

// Raises each row's shortfall to what it would be if this were the nearest edge of a balloon.
fn raise_around(edit shortfalls: List<u16>, edge: Row, margin: Margin) {
  claim shortfalls.size == (old shortfalls).size
  claim every row, shortfall in shortfalls {
    shortfall == max(Int((old shortfalls)[row]), margin - (edge - row).abs())
  }

  for row in max(edge - margin, 0)..min(edge + margin, shortfalls.size) {
    shortfalls[row] = max(shortfalls[row], u16(margin - (edge - row).abs()))
  }
}
