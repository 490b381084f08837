// What clients are shown of an episode.
import format
import json { Json }
import ./episode { Episode, Status }
import ./planner { Limits }
import ./slicing { Row, Slicing }
import ./spans { Span }
import ./state { Label, Submission }

pub data Summary { id: Text, label: format.Flat<Label>, status: Status }
pub Summary is Json

pub fn summary(id: Str, submission: Submission) -> Summary {
  Summary { id, label: format.Flat(submission.label), status: submission.episode.status() }
}

// It has `obstacles` if the episode is held, and otherwise `cuts`.
pub data Details {
  summary: format.Flat<Summary>,
  height: Int,
  limits: Limits,
  protected: List<Span>,
  pinned: List<Row>,
  cuts: List<Row>? = none,
  obstacles: List<Span>? = none,
}

pub Details is Json

pub fn details(id: Str, submission: Submission) -> Details {
  claim result.height == submission.episode.strip.height()
    and result.limits == submission.episode.limits
    and result.protected == submission.episode.protected
  claim result.pinned.is_sorted() and result.pinned.size == submission.episode.pins.size
  claim every row: Row { result.pinned.has(row) == submission.episode.pins.has(row) }
  claim match submission.episode.plan {
    :held(obstacles) => result.obstacles == obstacles and result.cuts is none
    :sliced(slices, _) =>
      result.cuts is some(cuts) and cuts == slices.cuts() and result.obstacles is none
  }

  episode = submission.episode
  common = Details {
    summary: format.Flat(summary(id, submission)),
    height: episode.strip.height(),
    limits: episode.limits,
    protected: episode.protected,
    pinned: episode.pins.keys().sorted(),
  }

  match episode.plan {
    :held(obstacles) => Details { ..common, obstacles }
    :sliced(slices, _) => Details { ..common, cuts: slices.cuts() }
  }
}

// The row just below the cut is `old_y` rows from the top of `old_slice`.
pub data PanelCut { row: Row, is_approved: Bool, is_pinned: Bool, old_slice: Size, old_y: Row }
pub data CutPanel { index: Int, top: Row, bottom: Row }

// What an artist has to inspect. The two lists aren't nested, since with overlapping panels that
// could repeat every cut for every panel.
pub data Review { status: Status, cuts: List<PanelCut> = [], panels: List<CutPanel> = [] }
pub Review is Json

pub fn review(episode: Episode) -> Review {
  claim never panics
  claim result.status == episode.status()

  // It shows every cut through a panel and no other, each with whether it's approved or pinned.
  claim every row: Row {
    episode.cuts_a_panel_at(row) == any cut in result.cuts { cut.row == row }
  }

  claim every cut in result.cuts {
    cut.is_approved == (episode.approved_cuts.has(cut.row) or episode.pins.has(cut.row))
      and cut.is_pinned == episode.pins.has(cut.row)
  }

  claim every cut in result.cuts { cut.is_located_in(episode.strip.old_slices) }

  // It shows every panel that's cut and no other, as it was submitted.
  claim every index, panel in episode.strip.panels {
    is_cut(panel, episode) == any shown in result.panels { shown.index == index }
  }

  claim every shown in result.panels {
    episode.strip.panels.get(shown.index) is some(panel)
      and shown.top == panel.top
      and shown.bottom == panel.bottom
  }

  status = episode.status()
  :sliced(slices, panel_cuts) = episode.plan else return Review { status }

  var panels = List<CutPanel>()
  for index, panel in episode.strip.panels {
    if panel.is_cut_by(slices) {
      panels.push(CutPanel { index, top: panel.top, bottom: panel.bottom })
    }
  }

  Review { status, cuts: panel_cuts.map(row => panel_cut(episode, row)), panels }
}

fn panel_cut(episode: Episode, row: Row) -> PanelCut {
  old_slices = episode.strip.old_slices
  old_slice = old_slices.slice_at(row)
  PanelCut {
    row,
    is_approved: episode.counts_as_approved(row),
    is_pinned: episode.pins.has(row),
    old_slice,
    old_y: row - old_slices.edges[old_slice],
  }
}

spec fn PanelCut.is_located_in(self, old_slices: Slicing) -> Bool {
  @old_slice < old_slices.count()
    and old_slices.edges[@old_slice] + @old_y == @row
    and @row < old_slices.edges[@old_slice + 1]
}

spec fn is_cut(panel: Span, episode: Episode) -> Bool {
  episode.plan is :sliced(slices, _)
    and any edge in slices.edges { panel.top < edge < panel.bottom }
}
