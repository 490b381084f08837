// What clients are shown of an episode.
import format
import json { Json }
import ./episode { Status }
import ./planner { Limits }
import ./slicing { Row }
import ./spans { Span }
import ./state { Submission }

pub data Summary { id: Text, batch: Text, title: Text, status: Status }
pub Summary is Json

pub fn summary(id: Str, submission: Submission) -> Summary {
  Summary {
    id,
    batch: submission.batch,
    title: submission.title,
    status: submission.episode.status(),
  }
}

// It has `obstacles` if the episode is held, and otherwise `cuts`.
pub data Details {
  summary: format.Flat<Summary>,
  height: Int,
  limits: Limits,
  cuts: List<Row>? = none,
  obstacles: List<Span>? = none,
}

pub Details is Json

pub fn details(id: Str, submission: Submission) -> Details {
  episode = submission.episode
  common = Details {
    summary: format.Flat(summary(id, submission)),
    height: episode.strip.height(),
    limits: episode.limits,
  }

  match episode.plan {
    :held(obstacles) => Details { ..common, obstacles }
    :sliced(slices, _) => Details { ..common, cuts: slices.cuts() }
  }
}
