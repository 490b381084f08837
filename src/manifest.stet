// What the platform needs to move an episode to new slices: how to crop each from the old ones, and
// where every comment now sits.
import json { Json }
import ./slicing { Height, Row, Slicing }
import ./strip { Comment, Strip }

// Copy `height` rows, from `source_y` in an old slice to `target_y` in the new one.
pub data Crop { old_slice: Size, source_y: Row, target_y: Row, height: Height }

// `top` is the slice's first row in the whole strip.
pub data NewSlice { top: Row, height: Height, crops: List<Crop> }

pub data Manifest { slices: List<NewSlice>, comments: List<Comment> }
pub Manifest is Json

pub fn Manifest.new(strip: Strip, new_slices: Slicing) -> Manifest {
  require new_slices.height() == strip.height()
  claim result.moves(strip, new_slices)

  edges = new_slices.edges
  var slices = List<NewSlice>()
  for i in 0..new_slices.count() {
    slices.push(assemble(strip.old_slices, edges[i], edges[i + 1]))
  }

  comments = strip.comments.map(comment => relocate(comment, strip.old_slices, new_slices))
  Manifest { slices, comments }
}

// The manifest builds exactly these slices from the strip's old ones, and has all of its comments.
pub spec fn Manifest.moves(self, strip: Strip, new_slices: Slicing) -> Bool {
  @slices.size == new_slices.edges.size - 1
    and @comments.size == strip.comments.size
    and every i, slice in @slices {
      slice.top == new_slices.edges[i]
        and slice.top + slice.height == new_slices.edges[i + 1]
        and slice.is_built_from(strip.old_slices)
    }
    and every i, moved in @comments {
      is_same_spot(strip.comments[i], strip.old_slices, moved, new_slices)
    }
}

// Returns the new slice that has the strip's rows from `top` up to `bottom`.
fn assemble(old_slices: Slicing, top: Row, bottom: Row) -> NewSlice {
  require top < bottom <= old_slices.height()
  claim result.top == top and result.height == bottom - top and result.is_built_from(old_slices)

  var crops = List<Crop>(), row = top
  while row < bottom {
    old_slice = old_slices.slice_at(row)
    end = min(bottom, old_slices.edges[old_slice + 1])
    source_y = row - old_slices.edges[old_slice]
    crops.push(Crop { old_slice, source_y, target_y: row - top, height: end - row })
    row = end
  }

  NewSlice { top, height: bottom - top, crops }
}

spec fn NewSlice.is_built_from(self, old_slices: Slicing) -> Bool {
  fills(@crops, @height) and every crop in @crops { crop.keeps_its_place(old_slices, @top) }
}

// Between them, the crops write each of the first `height` rows of a slice once.
spec fn fills(crops: [Crop], height: Int) -> Bool {
  last = crops.last() else return height == 0
  crops[0].target_y == 0 and last.target_y + last.height == height and every i in 1..crops.size {
    crops[i].target_y == crops[i - 1].target_y + crops[i - 1].height
  }
}

// The crop reads within its old slice, and writes to the same rows of the strip that it read.
spec fn Crop.keeps_its_place(self, old_slices: Slicing, new_top: Int) -> Bool {
  @old_slice + 1 < old_slices.edges.size
    and old_slices.edges[@old_slice] + @source_y == new_top + @target_y
    and new_top + @target_y + @height <= old_slices.edges[@old_slice + 1]
}

fn relocate(comment: Comment, old_slices: Slicing, new_slices: Slicing) -> Comment {
  require comment.is_on(old_slices) and new_slices.height() == old_slices.height()
  claim is_same_spot(comment, old_slices, result, new_slices)

  row = old_slices.edges[comment.slice] + comment.y
  slice = new_slices.slice_at(row)
  Comment { ..comment, slice, y: row - new_slices.edges[slice] }
}

spec fn is_same_spot(
  comment: Comment,
  old_slices: Slicing,
  moved: Comment,
  new_slices: Slicing,
) -> Bool {
  comment.is_on(old_slices)
    and moved.is_on(new_slices)
    and moved.id == comment.id
    and moved.x == comment.x
    and new_slices.edges[moved.slice] + moved.y == old_slices.edges[comment.slice] + comment.y
}
