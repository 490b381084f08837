// A way of cutting a strip into slices. The old slices and the new ones are both a Slicing.
import server/store

// Several times as tall as the longest real episodes.
pub const max_strip_height = 1_000_000

// A pixel row, counted from 0 at the top. A cut or an edge "at" a row runs just above it.
pub type Row = Int where 0 <= it <= max_strip_height
pub type Height = Int where 1 <= it <= max_strip_height

// Slice `i` has the rows from `edges[i]` up to, and not including, `edges[i + 1]`. Neighbors share
// an edge, so there can be no gap or overlap.
pub type Slicing { pub readonly edges: List<Row> }
  claim @edges.size >= 2 and @edges[0] == 0
  claim every i in 1..@edges.size { @edges[i - 1] < @edges[i] }

pub Slicing is store.Row

pub fn Slicing.of_edges(take edges: List<Row>) -> Slicing {
  require edges.size >= 2 and edges[0] == 0
  require every i in 1..edges.size { edges[i - 1] < edges[i] }

  Slicing { edges }
}

// Stacks slices of these heights. Returns none if there are none, or the strip would be too tall.
pub fn Slicing.of_heights(heights: [Height]) -> Slicing? {
  claim (result is not none) == (1 <= heights.sum() <= max_strip_height)
  claim if result is some(slicing) {
    slicing.count() == heights.size
      and slicing.height() == heights.sum()
      and every i, height in heights { slicing.edges[i + 1] - slicing.edges[i] == height }
  }

  if heights.is_empty() { return none }

  var edges: List<Row> = [0]
  for i, height in heights { edges.push(try Row.of(edges[i] + height)) }

  Slicing { edges }
}

pub fn Slicing.count(self) -> Size { @edges.size - 1 }

// The height of the whole strip.
pub fn Slicing.height(self) -> Height { @edges[@edges.size - 1] }

// The edges between slices, without the top and the bottom of the strip.
pub fn Slicing.cuts(self) -> [Row] {
  claim [Row(0)] + result + [Row(@height())] == @edges

  @edges[1..@count()]
}

pub spec fn Slicing.fits(self, max_height: Int) -> Bool {
  every i in 1..@edges.size { @edges[i] - @edges[i - 1] <= max_height }
}

// Returns the slice that has this row.
pub fn Slicing.slice_at(self, row: Row) -> Size {
  require row < @height()
  claim result < @count() and @edges[result] <= row < @edges[result + 1]

  @edges.partition_point(edge => edge <= row) - 1
}

pub fn Slicing.has_edge(self, row: Row) -> Bool {
  claim result == @edges.has(row)

  if row >= @height() { row == @height() } else { @edges[@slice_at(row)] == row }
}
