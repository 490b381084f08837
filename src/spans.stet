// Bands of rows, such as panels and balloons. Cuts run right across the strip, so their widths
// don't matter.
import json { Json }
import ./slicing { Row }

// The rows from `top` up to, and not including, `bottom`.
pub data Span { top: Row, bottom: Row } where top < bottom, "must have its top above its bottom"
pub Span is Json
