// The route by which a developer submits a batch of episodes.
import error
import json { Json }
import server/http { Created, Reply, Request, Response, SignedIn }
import server/private_rows { Private }
import server/verbs { Verbs }
import ./slicing { Height, Slicing }
import ./state { database, Submission, Title }

pub fn add_routes(edit router: http.Router<Text>) {
  router.with(http.Options { max_body: 16 << 20, cpu: 2s }, group => {
    group.write("POST /batches", submit)
  })
}

type SliceHeights = List<Height> where 1 <= it.size <= 10_000
data NewEpisode { title: Title, slice_heights: SliceHeights }

type NewEpisodes = List<NewEpisode> where 1 <= it.size <= 100
data NewBatch is Json { episodes: NewEpisodes }

data Summary { id: Text, title: Text }
data BatchResponse is Json { id: Text, episodes: List<Summary> }

// Saves every episode of the batch, or none if one of them is invalid.
fn submit(caller: SignedIn<Text>, request: Request, new: NewBatch) -> Response {
  database.write(request, caller, (state, tx) => {
    batch = tx.new_id()
    var episodes = List<Summary>()
    for sent in new.episodes {
      old_slices =
        Slicing.of_heights(sent.slice_heights) else fail error.bad_request("the strip is too tall")
      id = tx.new_id()
      state.episodes.insert(id, Private(tx.user_id, Submission {
        batch,
        title: sent.title,
        old_slices,
      }))

      episodes.push(Summary { id, title: sent.title })
    }

    Created(BatchResponse { id: batch, episodes }).respond()
  })
}
