// The route by which a developer submits a batch of episodes.
import error
import json { Json }
import server/http { Created, Reply, Request, Response, SignedIn }
import server/private_rows { Private }
import server/saved_state { Tx }
import server/verbs { Verbs }
import ./episode { Episode }
import ./planner { Limits }
import ./slicing { Height, Slicing }
import ./spans { Spans }
import ./state { database, EpisodeRow, Label, State, Submission, Title }
import ./strip { Comment, Flaw, Strip, have_unique_ids }
import ./views { Summary }

pub fn add_routes(edit router: http.Router<Text>) {
  // The largest batch takes seconds to plan, and may have to wait behind others like it.
  router.with(http.Options { max_body: 16 << 20, cpu: 2s, time_limit: 2m }, group => {
    group.write("POST /batches", submit)
  })
}

// This keeps a plan to some 20,000 slices at most.
const least_max_height = 100

type SliceHeights = List<Height> where 1 <= it.size <= 10_000
type Comments = List<Comment> where it.size <= 50_000

// The lists have no defaults, so that an export that forgot its balloons isn't cut through them.
data NewEpisode {
  title: Title,
  artist: Text,  // a member's name
  slice_heights: SliceHeights,
  panels: Spans,
  balloons: Spans,
  comments: Comments,
}

type NewEpisodes = List<NewEpisode> where 1 <= it.size <= 100
data NewBatch is Json { limits: Limits, episodes: NewEpisodes }

data BatchResponse is Json { id: Text, episodes: List<Summary> }

// Saves every episode of the batch, or none if one of them is invalid.
fn submit(caller: SignedIn<Text>, request: Request, new: NewBatch) -> Response {
  if new.limits.max_height < least_max_height {
    fail error.with_field(
      error.bad_request("must be at least {least_max_height}"),
      "limits.max_height",
    )
  }

  // Planning comes before the change, since other writers wait for that.
  planned = request.compute(() => new.plan())
  database.write(
    request,
    caller,
    (state, tx) => Created(new.save(planned, edit state, edit tx)).respond(),
  )
}

fn NewBatch.plan(self) -> List<Episode> {
  claim never panics
  claim succeeds == every sent in @episodes { sent.is_valid() }
  claim if succeeds { @is_planned_as(result) }

  strips = List.filled_by(@episodes.size, index => @episodes[index].to_strip(index))
  var planned = List<Episode>()
  for strip in strips { planned.push(Episode(strip, @limits)) }

  planned
}

// Each id in the reply leads to the episode that was sent at that place in the batch.
fn NewBatch.save(self, planned: [Episode], edit state: State, edit tx: Tx) -> BatchResponse {
  proved require @is_planned_as(planned)
  claim succeeds == every sent in @episodes { tx.members.any_by_name(sent.artist) is not none }
  claim if succeeds {
    result.episodes.size == @episodes.size and every index, listed in result.episodes {
      state.episodes.row(listed.id) is some(row)
        and @episodes[index].is_saved_as(row, result.id, planned[index], old tx)
    }
  }

  developer = tx.members.get(tx.user_id) else panic("the caller isn't a member")
  batch = tx.new_id()
  var episodes = List<Summary>()
  for index, sent in @episodes {
    invariant episodes.size == index and every done, listed in episodes {
      state.episodes.row(listed.id) is some(saved)
        and @episodes[done].is_saved_as(saved, batch, planned[done], old tx)
    }

    // An email address is only a name here, so it needn't be confirmed. We trust the join code.
    artist =
      tx.members.any_by_name(sent.artist) else fail invalid(index, "artist", "isn't a member")
    id = tx.new_id()
    label = Label { batch, title: sent.title, developer: developer.name, artist: artist.name }
    submission = Submission { label, episode: planned[index] }
    episodes.push(views.summary(id, submission))
    row = EpisodeRow { artist_id: artist.id, submission: Private(tx.user_id, submission) }
    prove sent.is_saved_as(row, batch, planned[index], old tx)
    state.episodes.insert(id, row)
  }

  BatchResponse { id: batch, episodes }
}

spec fn NewBatch.is_planned_as(self, planned: [Episode]) -> Bool {
  planned.size == @episodes.size and every index, episode in planned {
    @episodes[index].describes(episode.strip)
      and episode.limits == @limits
      and episode.is_unreviewed()
      and episode.has_best_plan()
  }
}

// The strip has everything that was sent, and nothing else.
spec fn NewEpisode.describes(self, strip: Strip) -> Bool {
  edges = strip.old_slices.edges
  strip.panels == @panels
    and strip.balloons == @balloons
    and strip.comments == @comments
    and edges.size == @slice_heights.size + 1
    and every i, height in @slice_heights { edges[i + 1] - edges[i] == height }
}

spec fn NewEpisode.is_saved_as(
  self,
  row: EpisodeRow,
  batch: Str,
  episode: Episode,
  tx: Tx,
) -> Bool {
  opaque
  artist = tx.members.any_by_name(@artist) else return false
  developer = tx.members.get(tx.user_id) else return false
  label = Label { batch, title: @title, developer: developer.name, artist: artist.name }
  row.submission.owner == tx.user_id
    and row.artist_id == artist.id
    and row.holds(Submission { label, episode })
}

spec fn NewEpisode.is_valid(self) -> Bool {
  height = @slice_heights.sum()
  height <= slicing.max_strip_height
    and every panel in @panels { panel.bottom <= height }
    and every balloon in @balloons { balloon.bottom <= height }
    and every comment in @comments { comment.y < (@slice_heights.get(comment.slice) else 0) }
    and have_unique_ids(@comments)
}

// `index` is the episode's place in its batch, by which an error names it.
fn NewEpisode.to_strip(self, index: Size) -> Strip {
  claim succeeds == @is_valid()
  claim if succeeds { @describes(result) }

  old_slices = Slicing.of_heights(@slice_heights)
    else fail invalid(index, "slice_heights", "must add up to at most {slicing.max_strip_height}")

  Strip(old_slices, @panels, @balloons, @comments) catch flaw { fail refusal_for(index, flaw) }
}

fn refusal_for(index: Size, flaw: Flaw) -> error.Error {
  match flaw {
    :panel_off_strip(i) => invalid(index, "panels[{i}]", "ends below the strip")
    :balloon_off_strip(i) => invalid(index, "balloons[{i}]", "ends below the strip")
    :comment_off_slice(i) => invalid(index, "comments[{i}]", "isn't inside its slice")
    :comment_id_repeated(i) => invalid(index, "comments[{i}].id", "is used by an earlier comment")
  }
}

fn invalid(index: Size, field: Str, take reason: error.Sentence) -> error.Error {
  error.with_field(error.bad_request(reason), "episodes[{index}].{field}")
}
