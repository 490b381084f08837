// Bands of rows, such as panels and balloons. Cuts run right across the strip, so their widths
// don't matter.
import json { Json }
import ./slicing { Height, Row, Slicing }

// The rows from `top` up to, and not including, `bottom`.
pub data Span { top: Row, bottom: Row } where top < bottom, "must have its top above its bottom"
pub Span is Json

pub type Spans = List<Span> where it.size <= 2_000

// A cut along a span's top or bottom edge leaves it whole.
pub spec fn crosses_any(spans: [Span], cut: Int) -> Bool {
  any span in spans { span.top < cut < span.bottom }
}

pub spec fn covers(spans: [Span], row: Int) -> Bool {
  any span in spans { span.top <= row < span.bottom }
}

// The rows on both sides of the cut are covered, whether by one span or by two.
pub spec fn runs_through(spans: [Span], cut: Int) -> Bool {
  covers(spans, cut - 1) and covers(spans, cut)
}

// The spans are in rising order, and no two touch.
pub spec fn are_apart(spans: [Span]) -> Bool {
  every j, lower in spans {
    every i in 0..j { spans[i].bottom < lower.top }
  }
}

// Returns spans that cover the same rows, with those that touch or overlap made into one.
pub fn join_touching(spans: [Span]) -> List<Span> {
  claim are_apart(result)
  claim every row: Int { covers(result, row) == covers(spans, row) }
  claim every cut: Int { crosses_any(result, cut) == runs_through(spans, cut) }

  by_top = spans.sorted_by(span => span.top)
  var joined = List<Span>()
  for i, span in by_top {
    invariant are_apart(joined)
    invariant every row: Int { covers(joined, row) == covers(by_top[..i], row) }
    invariant every kept in joined {
      every later in by_top[i..] { kept.top <= later.top }
    }

    if joined.last() is some(last) and span.top <= last.bottom {
      joined[joined.size - 1] = Span { top: last.top, bottom: max(last.bottom, span.bottom) }
    } else {
      joined.push(span)
    }
  }

  joined
}

// How many rows there are between a cut and the nearer of the span's top and bottom.
pub spec fn Span.distance_to(self, cut: Row) -> Int {
  min((@top - cut).abs(), (@bottom - cut).abs())
}

pub fn Span.is_cut_by(self, slices: Slicing) -> Bool {
  require @bottom <= slices.height()
  claim result == any edge in slices.edges { @top < edge < @bottom }

  slices.slice_at(@top) != slices.slice_at(@bottom - 1)
}

// Whether none of the cuts crosses any of the spans, without trying every pair.
pub fn stay_whole(spans: [Span], cuts: Set<Row>) -> Bool {
  claim result == every cut in cuts { not crosses_any(spans, cut) }

  if cuts.is_empty() { return true }

  rising = cuts.keys().sorted()
  spans.all(span => {
    next = rising.partition_point(cut => cut <= span.top)
    next == rising.size or rising[next] >= span.bottom
  })
}

// Says for each row from 0 through `height` whether a cut there would cross one of the spans. They
// may overlap, and come in any order.
pub fn crossed_rows(spans: [Span], height: Height) -> List<Bool> {
  require every span in spans { span.bottom <= height }
  claim result.size == height + 1
  claim every row in 0..result.size { result[row] == crosses_any(spans, row) }

  if spans.is_empty() { return List.filled(height + 1, false) }

  // The lowest bottom of the spans that start at each row.
  var bottoms = List.filled(height + 1, 0)
  for i, span in spans {
    invariant every done in spans[..i] { done.bottom <= bottoms[done.top] }
    invariant every top, bottom in bottoms {
      bottom == 0 or any done in spans { done.top == top and done.bottom == bottom }
    }

    bottoms[span.top] = max(bottoms[span.top], span.bottom)
  }

  var crossed = List<Bool>(), reach = 0
  for row, bottom in bottoms {
    invariant every span in spans { span.top >= row or span.bottom <= reach }
    invariant reach == 0 or any span in spans { span.top < row and span.bottom == reach }

    crossed.push(reach > row)
    reach = max(reach, bottom)
  }

  crossed
}

// Says the same for each of a slicing's edges, without visiting the rows between them.
pub fn crossed_edges(spans: [Span], slices: Slicing) -> List<Bool> {
  claim result.size == slices.edges.size
  claim every i, edge in slices.edges { result[i] == crosses_any(spans, edge) }

  by_top = spans.sorted_by(span => span.top)
  var crossed = List<Bool>(), begun = 0, reach = 0
  for edge in slices.edges {
    while begun < by_top.size and by_top[begun].top < edge {
      invariant begun <= by_top.size and reaches(by_top[..begun], edge, reach)

      reach = max(reach, by_top[begun].bottom)
      begun += 1
    }

    crossed.push(reach > edge)
  }

  crossed
}

// The spans all begin above `row`, and `reach` is their lowest bottom.
spec fn reaches(spans: [Span], row: Int, reach: Int) -> Bool {
  every span in spans { span.top < row and span.bottom <= reach }
    and (reach == 0 or any span in spans { span.bottom == reach })
}
