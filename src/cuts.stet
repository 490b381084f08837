// What a cut would run through at each row of a strip.
import ./slicing { Height, Row }
import ./spans { Span, crossed_rows, crosses_any }
import ./strip { Margin }

// A seam is where two panels touch, so a cut there leaves both whole but has art on either side.
// The last two are both through a panel, where a pin counts as an approval.
pub type CutKind = in_blank | on_seam | approved | awaiting_approval

// The rows at which an episode's artist has approved a cut, and those at which she wants one.
pub data Marks { approved: Set<Row> = Set(), pinned: Set<Row> = Set() }

pub fn Marks.are_within(self, height: Int) -> Bool {
  @approved.all(row => row <= height) and @pinned.all(row => row <= height)
}

pub spec fn kind_at(panels: [Span], marks: Marks, row: Row) -> CutKind {
  if crosses_any(panels, row) {
    return if marks.approved.has(row) or marks.pinned.has(row) {
      :approved
    } else {
      :awaiting_approval
    }
  }

  ends_one = any above in panels { above.bottom == row }
  begins_one = any below in panels { below.top == row }
  if ends_one and begins_one { :on_seam } else { :in_blank }
}

// Returns the kind of a cut at each row from 0 through `height`.
pub fn kinds_by_row(panels: [Span], marks: Marks, height: Height) -> List<CutKind> {
  require every panel in panels { panel.bottom <= height }
  require marks.are_within(height)
  claim result.size == height + 1
  claim every row in 0..result.size { result[row] == kind_at(panels, marks, row) }

  var kinds = crossed_rows(panels, height)
    .map(is_in_panel => if is_in_panel { CutKind.awaiting_approval } else { CutKind.in_blank })
  marked_rows = marks.approved.union(marks.pinned)
  for marked in marked_rows {
    // Each row is right, except for the seams and the marks that are still to come.
    invariant every row, kind in kinds {
      match kind_at(panels, marks, row) {
        :in_blank | :on_seam => kind is :in_blank
        :awaiting_approval => kind is :awaiting_approval
        :approved => kind == if _rest.has(row) { :awaiting_approval } else { :approved }
      }
    }

    if kinds[marked] is :awaiting_approval { kinds[marked] = :approved }
  }

  tops = Set.of(panels.map(panel => panel.top))
  for i, panel in panels {
    // Each row is right, except for the seams below the panels that are still to come.
    invariant every row, kind in kinds {
      kind == kind_at(panels, marks, row)
        or (kind is :in_blank
          and kind_at(panels, marks, row) is :on_seam
          and every done in panels[..i] { done.bottom != row })
    }

    if tops.has(panel.bottom) and kinds[panel.bottom] is :in_blank {
      kinds[panel.bottom] = :on_seam
    }
  }

  kinds
}

// `margins` are the balloons with room around them. The artist may pin a cut there.
pub spec fn is_too_close_at(margins: [Span], marks: Marks, row: Row) -> Bool {
  crosses_any(margins, row) and not marks.pinned.has(row)
}

// Says for each row from 0 through `height` whether a cut there is too close to a balloon.
pub fn too_close_rows(margins: [Span], marks: Marks, height: Height) -> List<Bool> {
  require every margin in margins { margin.bottom <= height }
  require marks.are_within(height)
  claim result.size == height + 1
  claim every row in 0..result.size { result[row] == is_too_close_at(margins, marks, row) }

  var is_too_close = crossed_rows(margins, height)
  for pin in marks.pinned { is_too_close[pin] = false }

  is_too_close
}

// How many rows a cut takes from the margin of the nearest balloon. A pin takes none.
pub spec fn shortfall_at(balloons: [Span], margin: Margin, pins: Set<Row>, cut: Row) -> Int {
  if pins.has(cut) { return 0 }
  distances = balloons.map(balloon => min((balloon.top - cut).abs(), (balloon.bottom - cut).abs()))
  nearest = distances.min() else return 0
  max(margin - nearest, 0)
}

pub spec fn squared_shortfall_at(
  balloons: [Span],
  margin: Margin,
  pins: Set<Row>,
  cut: Row,
) -> Int {
  shortfall = shortfall_at(balloons, margin, pins, cut)
  shortfall * shortfall
}

pub spec fn sum_of_squared_shortfalls(
  balloons: [Span],
  margin: Margin,
  pins: Set<Row>,
  cuts: [Row],
) -> Int {
  cuts.sum(cut => squared_shortfall_at(balloons, margin, pins, cut))
}
