// Who may do what. Handlers look inside rows only through these functions.
import error
import settings
import server/http
import server/private_rows
import server/saved_state { Tx }
import ./join_code { JoinCode }
import ./state { EpisodeRow, State, Submission }

// Fails unless the request has the join code, or none is set.
pub fn check_may_join(request: http.Request) {
  claim succeeds == any settings.Given<JoinCode?>.get() returned given {
    if given is some(code) {
      any http.Request.header_bytes(_, _) returned some(sent) { code.is_exactly(sent) }
    }
  }

  code = settings.Given<JoinCode?>.get() else return

  // A header that can't be read, as when it's sent twice, is as wrong as any other.
  header = request.header_bytes("join-code") catch _ { none }
  if not (header is some(sent) and code.matches(sent)) {
    fail error.forbidden("joining needs the platform's code", code: "bad_join_code")
  }
}

// Who is asking.
pub check Viewer { id: Text }

pub fn viewer_for(caller: http.SignedIn<Text>) -> Viewer {
  claim result.id == caller.id

  Viewer { id: caller.id }
}

// The same inside a change, whose rules are about `tx.user_id`.
pub fn writer_for(tx: Tx) -> Viewer {
  claim result.id == tx.user_id

  Viewer { id: tx.user_id }
}

// A member's part in one episode. They may have both.
pub type Role = developer | artist

fn Viewer.has_role(self, role: Role, row: EpisodeRow) -> Bool {
  match role {
    :developer => @id == row.developer_id()
    :artist => @id == row.artist_id
  }
}

// Returns none if the viewer may not see this episode.
pub fn Viewer.open(self, row: EpisodeRow) -> read Submission? {
  claim (result is not none) == (@id == row.submission.owner or @id == row.artist_id)

  if not (@has_role(:developer, row) or @has_role(:artist, row)) { return none }
  row.submission.read(private_rows.read_as(row.developer_id()))
}

// Someone else's episode gets 404, as if it didn't exist. It's refused before it's copied, since
// the time that takes would give a large one away.
fn Viewer.find_row(self, state: State, id: Str) -> EpisodeRow {
  error.found(state.episodes.read(id, row => {
    if @open(row) is none { fail error.not_found() }
    row
  }))
}

pub fn Viewer.find(self, state: State, id: Str) -> Submission {
  claim succeeds == (state.episodes.row(id) is some(saved) and @is_named_in(saved))
  claim if succeeds {
    state.episodes.row(id) is some(saved) and saved.holds(result)
  }

  row = @find_row(state, id)
  error.found(@open(row))
}

// Returns the row of an episode in which the viewer has this role.
pub fn Viewer.row_as(self, role: Role, state: State, id: Str) -> EpisodeRow {
  claim succeeds
    == (state.episodes.row(id) is some(saved)
      and @id == if role is :artist { saved.artist_id } else { saved.submission.owner })

  row = @find_row(state, id)
  if not @has_role(role, row) {
    fail error.forbidden("only the episode's {role} may do that", code: "wrong_role")
  }

  row
}

// Adding, changing or removing someone else's episode makes no difference to what a viewer gets for
// any id, even in a refusal. Nothing calls this, since it's here to be proved.
pub fn hides_other_episodes(
  edit state: State,
  viewer: Viewer,
  role: Role,
  asked_id: Str,
  id: Str,
  replacement: EpisodeRow?,
) -> ProofOnly<Bool> fails nothing {
  claim result

  if state.episodes.get(id) is some(row) and viewer.is_named_in(row) { return proof_only(true) }
  if replacement is some(row) and viewer.is_named_in(row) { return proof_only(true) }

  before = viewer.outcomes(role, state, asked_id)
  if replacement is some(row) { state.episodes.put(id, row) } else { state.episodes.remove(id) }
  after = viewer.outcomes(role, state, asked_id)
  proof_only(identical(before, after))
}

// This doesn't call `has_role`, or a mistake there would change the rule along with the code.
fn Viewer.is_named_in(self, row: EpisodeRow) -> Bool {
  @id == row.submission.owner or @id == row.artist_id
}

type Outcome<T> = found(T) | refused(error.Error)

fn Viewer.outcomes(
  self,
  role: Role,
  state: State,
  id: Str,
) -> (Outcome<Submission>, Outcome<EpisodeRow>) {
  (outcome_of(() => @find(state, id)), outcome_of(() => @row_as(role, state, id)))
}

fn outcome_of<T>(look_up: fn() -> T fails error.Error) -> Outcome<T> {
  :found(look_up() catch refusal { return :refused(refusal) })
}
