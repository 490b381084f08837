// The routes for episodes that have been submitted.
import error
import json { Json }
import server/http { Request, Response, SignedIn }
import server/private_rows { Private }
import server/saved_state { Tx }
import server/verbs { Verbs }
import ./access { Role }
import ./allowance { Permit }
import ./episode { Episode, Refusal, Status }
import ./manifest { Manifest }
import ./slicing { Row }
import ./spans { Spans }
import ./state { database, list_key, State }
import ./views

pub fn add_routes(edit router: http.Router<Text>) {
  router.read("GET /episodes", list)
  router.read("GET /episodes/:id", show)
  router.write("DELETE /episodes/:id", delete)
  router.read("GET /episodes/:id/review", show_review)
  router.read("GET /episodes/:id/manifest", show_manifest)

  // This has room for every cut of the tallest strip, or the longest list of spans.
  router.with(http.Options { max_body: 1 << 20 }, group => {
    group.write("POST /episodes/:id/approvals", approve)
    group.write("PUT /episodes/:id/protected", protect)
    group.write("PUT /episodes/:id/pinned", pin)
    group.write("POST /episodes/:id/accept", accept)
  })
}

type PageSize = Int where 1 <= it <= 200
data Wanted is http.Query { batch: Text?, status: Status?, from: Text = "", limit: PageSize = 100 }

data Listing { episodes: List<views.Summary>, next: Text? }
Listing is Json { writes_null = true }

fn list(caller: SignedIn<Text>, request: Request, wanted: Wanted) -> Listing {
  database.read(request, state => {
    viewer = access.viewer_for(caller)
    key = list_key(caller.id, wanted.batch, wanted.status)
    rows = state.episodes.all_with_key(it => it.lists, key)
    page =
      rows.page(wanted.from, wanted.limit, (id, row) => views.summary(id, try viewer.open(row)))
    Listing { episodes: page.items, next: page.next }
  })
}

fn show(caller: SignedIn<Text>, request: Request, id: Str) -> views.Details {
  database.read(request, state => views.details(id, access.viewer_for(caller).find(state, id)))
}

fn delete(caller: SignedIn<Text>, request: Request, id: Str) -> Response {
  database.write(request, caller, (state, tx) => {
    _ = access.writer_for(tx).row_as(:developer, state, id)
    state.episodes.remove(id)
    http.empty(204)
  })
}

fn show_review(caller: SignedIn<Text>, request: Request, id: Str) -> views.Review {
  database.read(request, state => views.review(access.viewer_for(caller).find(state, id).episode))
}

data Approval is Json { cuts: List<Row> }

fn approve(caller: SignedIn<Text>, request: Request, id: Str, approval: Approval) -> views.Review {
  permit = allowance.spend(caller, request, id)
  _ = database.write(request, caller, (state, tx) => {
    change_episode(edit state, tx, permit, :artist, episode => episode.approve(approval.cuts))
  })

  show_review(caller, request, id)
}

data Protection is Json { spans: Spans }

fn protect(
  caller: SignedIn<Text>,
  request: Request,
  id: Str,
  protection: Protection,
) -> views.Review {
  permit = allowance.spend(caller, request, id)
  _ = database.write(request, caller, (state, tx) => {
    change_episode(edit state, tx, permit, :artist, episode => episode.protect(protection.spans))
  })

  show_review(caller, request, id)
}

type Pins = List<Row> where it.size <= 2_000
data Pinning is Json { cuts: Pins }

fn pin(caller: SignedIn<Text>, request: Request, id: Str, pinning: Pinning) -> views.Review {
  permit = allowance.spend(caller, request, id)
  _ = database.write(request, caller, (state, tx) => {
    change_episode(edit state, tx, permit, :artist, episode => episode.pin(pinning.cuts))
  })

  show_review(caller, request, id)
}

// A null is refused, so that a client that has lost its cuts doesn't skip the check of them.
data Acceptance { cuts: List<Row>? }
Acceptance is Json { null_is_none = false }

fn accept(
  caller: SignedIn<Text>,
  request: Request,
  id: Str,
  body: http.Body,
  acceptance: http.Later<Acceptance>,
) -> Manifest {
  seen_cuts = if body.bytes.is_empty() { none } else { acceptance.read().cuts }
  permit = allowance.spend(caller, request, id)
  _ = database.write(request, caller, (state, tx) => {
    change_episode(edit state, tx, permit, :developer, episode => episode.accept(seen_cuts))
  })

  show_manifest(caller, request, id)
}

fn show_manifest(caller: SignedIn<Text>, request: Request, id: Str) -> Manifest {
  database.read(request, state => manifest_of(access.viewer_for(caller).find(state, id).episode))
}

fn manifest_of(episode: Episode) -> Manifest {
  episode.manifest() catch refusal { fail error_for(refusal) }
}

// Checks the caller's role, edits the episode and saves it. Each handler starts the change itself,
// so that the proofs of `State.rules` see which role goes with which edit.
fn change_episode(
  edit state: State,
  tx: Tx,
  permit: Permit,
  role: Role,
  change: pure fn(edit Episode) fails Refusal,
) -> Response {
  // An idempotency key keeps this response for a day, outside any quota, so it has no body. The
  // handlers read their replies afterward, and so a repeat shows the episode as it is by then.
  claim if succeeds { result.status == 204 }

  viewer = access.writer_for(tx)
  var row = viewer.row_as(role, state, permit.episode_id)
  var submission = copy error.found(viewer.open(row))
  change(edit submission.episode) catch refusal { fail error_for(refusal) }
  row.submission = Private(row.developer_id(), submission)
  state.episodes.put(permit.episode_id, row)
  http.empty(204)
}

fn error_for(refusal: Refusal) -> error.Error {
  match refusal {
    :held => error.conflict("the episode is held", code: "held")
    :in_review => error.conflict("the artist hasn't approved every panel cut", code: "in_review")
    :accepted => error.conflict("the episode has been accepted", code: "accepted")
    :not_accepted => error.conflict("the episode hasn't been accepted", code: "not_accepted")
    :plan_changed => error.conflict("those aren't the episode's cuts", code: "plan_changed")
    :span_off_strip(i) => error.with_field(error.bad_request("ends below the strip"), "spans[{i}]")
    :pin_off_strip(i) => {
      error.with_field(error.bad_request("must be between two rows of the strip"), "cuts[{i}]")
    }
    :cannot_cut(row) => {
      error.conflict(
        "a cut at row {row} would cross a balloon or protected rows",
        code: "cannot_cut",
      )
    }
    :not_a_panel_cut(row) => {
      error.conflict("no cut crosses a panel at row {row}", code: "not_a_panel_cut")
    }
  }
}
