// Who may do what. Handlers look inside rows only through these functions.
import error
import server/http
import server/private_rows { Private }
import ./state { State, Submission }

// Who is asking.
pub check Viewer { id: Text }

pub fn viewer_for(caller: http.SignedIn<Text>) -> Viewer {
  claim result.id == caller.id

  Viewer { id: caller.id }
}

// Returns none if the viewer may not see this episode.
pub fn Viewer.open(self, row: Private<Submission>) -> Submission? {
  claim (result is not none) == (@id == row.owner)

  row.read(private_rows.read_as(@id))
}

// Someone else's episode gets 404, as if it didn't exist.
pub fn Viewer.find(self, state: State, id: Str) -> Submission {
  error.found(@open(error.found(state.episodes.get(id))))
}
