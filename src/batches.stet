// The route by which a developer submits a batch of episodes.
import error
import json { Json }
import server/http { Created, Reply, Request, Response, SignedIn }
import server/private_rows { Private }
import server/verbs { Verbs }
import ./episode { Episode }
import ./planner { Limits }
import ./slicing { Height, Slicing }
import ./spans { Spans }
import ./state { database, EpisodeRow, Label, Submission, Title }
import ./strip { Comment, Flaw, Strip }
import ./views { Summary }

pub fn add_routes(edit router: http.Router<Text>) {
  // The largest batch takes seconds to plan, and may have to wait behind others like it.
  router.with(http.Options { max_body: 16 << 20, cpu: 2s, time_limit: 2m }, group => {
    group.write("POST /batches", submit)
  })
}

// This keeps a plan to some 20,000 slices at most.
const least_max_height = 100

type SliceHeights = List<Height> where 1 <= it.size <= 10_000
type Comments = List<Comment> where it.size <= 50_000

// The lists have no defaults, so that an export that forgot its balloons isn't cut through them.
data NewEpisode {
  title: Title,
  artist: Text,  // a member's name
  slice_heights: SliceHeights,
  panels: Spans,
  balloons: Spans,
  comments: Comments,
}

type NewEpisodes = List<NewEpisode> where 1 <= it.size <= 100
data NewBatch is Json { limits: Limits, episodes: NewEpisodes }

data BatchResponse is Json { id: Text, episodes: List<Summary> }

// Saves every episode of the batch, or none if one of them is invalid.
fn submit(caller: SignedIn<Text>, request: Request, new: NewBatch) -> Response {
  if new.limits.max_height < least_max_height {
    fail error.with_field(
      error.bad_request("must be at least {least_max_height}"),
      "limits.max_height",
    )
  }

  // Planning comes before the change, since other writers wait for that.
  planned = request.compute(() => new.plan())
  database.write(request, caller, (state, tx) => {
    developer = tx.members.get(tx.user_id) else panic("the caller isn't a member")
    batch = tx.new_id()
    var episodes = List<Summary>()
    for index, sent in new.episodes {
      artist = tx.members.by_name(sent.artist) else fail invalid(index, "artist", "isn't a member")
      id = tx.new_id()
      label = Label { batch, title: sent.title, developer: developer.name, artist: artist.name }
      submission = Submission { label, episode: planned[index] }
      episodes.push(views.summary(id, submission))
      row = EpisodeRow { artist_id: artist.id, submission: Private(tx.user_id, submission) }
      state.episodes.insert(id, row)
    }

    Created(BatchResponse { id: batch, episodes }).respond()
  })
}

fn NewBatch.plan(self) -> List<Episode> {
  strips = List.filled_by(@episodes.size, index => @episodes[index].to_strip(index))
  strips.map(strip => Episode(strip, @limits))
}

// `index` is the episode's place in its batch, by which an error names it.
fn NewEpisode.to_strip(self, index: Size) -> Strip {
  old_slices = Slicing.of_heights(@slice_heights)
    else fail invalid(index, "slice_heights", "must add up to at most {slicing.max_strip_height}")

  Strip(old_slices, @panels, @balloons, @comments) catch flaw { fail refusal_for(index, flaw) }
}

fn refusal_for(index: Size, flaw: Flaw) -> error.Error {
  match flaw {
    :panel_off_strip(i) => invalid(index, "panels[{i}]", "ends below the strip")
    :balloon_off_strip(i) => invalid(index, "balloons[{i}]", "ends below the strip")
    :comment_off_slice(i) => invalid(index, "comments[{i}]", "isn't inside its slice")
    :comment_id_repeated(i) => invalid(index, "comments[{i}].id", "is used by an earlier comment")
  }
}

fn invalid(index: Size, field: Str, take reason: error.Sentence) -> error.Error {
  error.with_field(error.bad_request(reason), "episodes[{index}].{field}")
}
