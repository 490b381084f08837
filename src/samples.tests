// Short ways to write the values that tests need.
import ./slicing { Height, Row, Slicing }
import ./spans { Span }

pub fn span(top: Row, bottom: Row) -> Span { Span { top, bottom } }

pub fn stacked(heights: [Height]) -> Slicing {
  Slicing.of_heights(heights) else panic("these heights don't make a strip")
}
