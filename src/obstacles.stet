// Finds what makes a strip impossible to slice, and so has its episode held.
import ./slicing { Height, Row, Slicing }
import ./spans { Span, crossed_rows, crosses_any }

// An obstacle is a stretch that's too tall for one slice, and has nowhere to cut.
pub spec fn is_obstacle(stretch: Span, uncuttable: [Span], max_height: Int) -> Bool {
  stretch.bottom - stretch.top > max_height
    and every row in stretch.top + 1..stretch.bottom { crosses_any(uncuttable, row) }
}

// Returns the obstacles from the top down. Each is one tall span, or a chain of overlapping ones.
pub fn find(height: Height, uncuttable: [Span], max_height: Height) -> List<Span> {
  require every span in uncuttable { span.bottom <= height }
  claim every found in result {
    found.bottom <= height and is_obstacle(found, uncuttable, max_height)
  }

  is_blocked = crossed_rows(uncuttable, height)
  var obstacles = List<Span>(), last_free: Row = 0
  for row in 1..is_blocked.size {
    invariant every between in last_free + 1..row { crosses_any(uncuttable, between) }

    if is_blocked[row] { continue }
    if row - last_free > max_height { obstacles.push(Span { top: last_free, bottom: row }) }
    last_free = row
  }

  obstacles
}

// No episode is held needlessly: every slicing within the limit cuts through an obstacle.
pub proof fn no_way_around(
  obstacle: Span,
  uncuttable: [Span],
  max_height: Height,
  slices: Slicing,
) {
  require obstacle.bottom <= slices.height(), is_obstacle(obstacle, uncuttable, max_height)
  require slices.fits(max_height)
  claim any edge in slices.edges { crosses_any(uncuttable, edge) }

  prove crosses_any(uncuttable, slices.edges[slices.slice_at(obstacle.top) + 1])
}
