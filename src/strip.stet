// An episode's strip as it was submitted: its old slices, and what's where on it.
import json { Json }
import server/store
import ./slicing { Height, Row, Slicing }
import ./spans { Span }

pub type CommentId = Text where 1 <= it.size <= 64

// A reader's comment, anchored `y` rows below the top of a slice.
pub data Comment { id: CommentId, slice: Size, x: u32, y: Row }
pub Comment is Json

pub fn Comment.is_on(self, slices: Slicing) -> Bool {
  @slice < slices.count() and slices.edges[@slice] + @y < slices.edges[@slice + 1]
}

pub spec fn have_unique_ids(comments: [Comment]) -> Bool {
  every i, comment in comments {
    every j in 0..i { comments[j].id != comment.id }
  }
}

pub type Strip {
  pub readonly old_slices: Slicing,
  pub readonly panels: List<Span>,
  pub readonly balloons: List<Span>,
  pub readonly comments: List<Comment>,
}
  claim every panel in @panels { panel.bottom <= @old_slices.height() }
  claim every balloon in @balloons { balloon.bottom <= @old_slices.height() }
  claim every comment in @comments { comment.is_on(@old_slices) }

pub Strip is store.Row

// Each case has the position of the offender in its list.
pub type Flaw =
  | panel_off_strip(Size)
  | balloon_off_strip(Size)
  | comment_off_slice(Size)
  | comment_id_repeated(Size)

pub fn Strip.new(
  take old_slices: Slicing,
  take panels: List<Span> = [],
  take balloons: List<Span> = [],
  take comments: List<Comment> = [],
) -> Strip {
  claim succeeds
    == (every panel in panels { panel.bottom <= old_slices.height() }
      and every balloon in balloons { balloon.bottom <= old_slices.height() }
      and every comment in comments { comment.is_on(old_slices) }
      and have_unique_ids(comments))

  claim if succeeds {
    result.old_slices == old_slices
      and result.panels == panels
      and result.balloons == balloons
      and result.comments == comments
  }

  height = old_slices.height()
  if panels.find_where(panel => panel.bottom > height) is some(i) { fail Flaw.panel_off_strip(i) }
  if balloons.find_where(balloon => balloon.bottom > height) is some(i) {
    fail Flaw.balloon_off_strip(i)
  }

  var ids = Set<Text>()
  for i, comment in comments {
    invariant every id in ids {
      any j in 0..i { comments[j].id == id }
    }

    if not comment.is_on(old_slices) { fail Flaw.comment_off_slice(i) }
    if ids.has(comment.id) { fail Flaw.comment_id_repeated(i) }
    ids.add(comment.id)
  }

  Strip { old_slices, panels, balloons, comments }
}

pub fn Strip.height(self) -> Height { @old_slices.height() }

// How many rows to leave between a balloon and a cut.
pub type Margin = Int where 0 <= it <= 200

// Whether this cut would leave less than `margin` rows of room beside a balloon. The strip's top
// and bottom aren't cuts.
pub spec fn Strip.is_in_margin(self, cut: Int, margin: Margin) -> Bool {
  0 < cut < @height() and any balloon in @balloons {
    cut <= balloon.top < cut + margin or cut - margin < balloon.bottom <= cut
  }
}
