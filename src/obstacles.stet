// Finds what makes a strip impossible to slice, and so has its episode held.
import ./slicing { Height, Row, Slicing }
import ./spans { Span, crossed_rows, crosses_any }

// An obstacle is a stretch that's too tall for one slice, and has nowhere to cut.
pub spec fn is_obstacle(stretch: Span, uncuttable: [Span], max_height: Int) -> Bool {
  stretch.bottom - stretch.top > max_height
    and every row in stretch.top + 1..stretch.bottom { crosses_any(uncuttable, row) }
}

// No obstacle is left out of `listed`, or is there only in part.
pub spec fn covers_every_obstacle(
  listed: [Span],
  height: Int,
  uncuttable: [Span],
  max_height: Int,
) -> Bool {
  every stretch: Span {
    if stretch.bottom <= height and is_obstacle(stretch, uncuttable, max_height) {
      any found in listed { found.top <= stretch.top and stretch.bottom <= found.bottom }
    }
  }
}

// Above every row, there's somewhere to cut within the height of one slice.
pub spec fn has_room_to_cut(height: Int, uncuttable: [Span], max_height: Int) -> Bool {
  every row in 1..height + 1 {
    any top in 0..row { row - top <= max_height and not crosses_any(uncuttable, top) }
  }
}

// Returns the obstacles from the top down. Each is one tall span, or a chain of overlapping ones.
pub fn find(height: Height, uncuttable: [Span], max_height: Height) -> List<Span> {
  require every span in uncuttable { span.bottom <= height }
  claim every found in result {
    found.bottom <= height and is_obstacle(found, uncuttable, max_height)
  }

  claim covers_every_obstacle(result, height, uncuttable, max_height)
  claim if result.is_empty() { has_room_to_cut(height, uncuttable, max_height) }

  is_blocked = crossed_rows(uncuttable, height)
  var obstacles = List<Span>(), last_free: Row = 0
  for row in 1..is_blocked.size {
    invariant every between in last_free + 1..row { crosses_any(uncuttable, between) }
    invariant last_free < row and not crosses_any(uncuttable, last_free)
    invariant if obstacles.is_empty() { has_room_to_cut(last_free, uncuttable, max_height) }
    invariant every stretch: Span {
      if stretch.top < last_free and is_obstacle(stretch, uncuttable, max_height) {
        any found in obstacles { found.top <= stretch.top and stretch.bottom <= found.bottom }
      }
    }

    if is_blocked[row] { continue }
    if row - last_free > max_height { obstacles.push(Span { top: last_free, bottom: row }) }
    last_free = row
  }

  obstacles
}

// No episode is held needlessly: every slicing within the limit cuts through an obstacle.
pub proof fn no_way_around(
  obstacle: Span,
  uncuttable: [Span],
  max_height: Height,
  slices: Slicing,
) {
  require obstacle.bottom <= slices.height(), is_obstacle(obstacle, uncuttable, max_height)
  require slices.fits(max_height)
  claim any edge in slices.edges { crosses_any(uncuttable, edge) }

  prove crosses_any(uncuttable, slices.edges[slices.slice_at(obstacle.top) + 1])
}
