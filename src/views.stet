// What clients are shown of an episode.
import format
import json { Json }
import ./episode { Episode, Status }
import ./planner { Limits }
import ./slicing { Row }
import ./spans { Span }
import ./state { Label, Submission }

pub data Summary { id: Text, label: format.Flat<Label>, status: Status }
pub Summary is Json

pub fn summary(id: Str, submission: Submission) -> Summary {
  Summary { id, label: format.Flat(submission.label), status: submission.episode.status() }
}

// It has `obstacles` if the episode is held, and otherwise `cuts`.
pub data Details {
  summary: format.Flat<Summary>,
  height: Int,
  limits: Limits,
  protected: List<Span>,
  cuts: List<Row>? = none,
  obstacles: List<Span>? = none,
}

pub Details is Json

pub fn details(id: Str, submission: Submission) -> Details {
  episode = submission.episode
  common = Details {
    summary: format.Flat(summary(id, submission)),
    height: episode.strip.height(),
    limits: episode.limits,
    protected: episode.protected,
  }

  match episode.plan {
    :held(obstacles) => Details { ..common, obstacles }
    :sliced(slices, _) => Details { ..common, cuts: slices.cuts() }
  }
}

pub data PanelCut { row: Row, is_approved: Bool }
pub data CutPanel { index: Int, top: Row, bottom: Row }

// What an artist has to inspect. The two lists aren't nested, since with overlapping panels that
// could repeat every cut for every panel.
pub data Review { status: Status, cuts: List<PanelCut> = [], panels: List<CutPanel> = [] }
pub Review is Json

pub fn review(episode: Episode) -> Review {
  status = episode.status()
  :sliced(slices, panel_cuts) = episode.plan else return Review { status }

  var panels = List<CutPanel>()
  for index, panel in episode.strip.panels {
    if panel.is_cut_by(slices) {
      panels.push(CutPanel { index, top: panel.top, bottom: panel.bottom })
    }
  }

  cuts = panel_cuts.map(row => PanelCut { row, is_approved: episode.approved_cuts.has(row) })
  Review { status, cuts, panels }
}
