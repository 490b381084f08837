// The routes for episodes that have been submitted.
import server/http { Request, SignedIn }
import server/verbs { Verbs }
import ./access
import ./state { database }
import ./views

pub fn add_routes(edit router: http.Router<Text>) { router.read("GET /episodes/:id", show) }

fn show(caller: SignedIn<Text>, request: Request, id: Str) -> views.Details {
  database.read(request, state => views.details(id, access.viewer_for(caller).find(state, id)))
}
