// The requests that the scenes make, and ways to read their replies.
import server/scenarios { Reply, TestClient, anonymous, as_user }
import /src/main { with_server }
import ./bodies { credentials, cuts_json, sample_episode, spans_json, usual_limits }

// Runs a scenario with a developer, and with the artist whom the sample episode names.
pub fn with_team(scenario: fn(TestClient, TestClient)) {
  with_server(() => scenario(new_member("dev"), new_member("mina")))
}

// Asks to join, with the code in a header if there is one.
pub fn join(name: Str, code: Str? = none, client: TestClient = anonymous()) -> Reply {
  sender = if code is some(sent) { client.with_header("Join-Code", sent) } else { client }
  sender.post("/join", credentials(name))
}

// Returns a client who has joined, and is signed in.
pub fn new_member(name: Str, code: Str? = none) -> TestClient {
  as_user(name).with_login(join(name, code))
}

pub fn log_in(name: Str) -> TestClient {
  as_user(name).with_login(anonymous().post("/login", credentials(name)))
}

pub fn submit(dev: TestClient, episodes: [Text], limits: Str = usual_limits) -> Reply {
  dev.post("/batches", `{"limits":` + limits + `,"episodes":[` + episodes.join(",") + `]}`)
}

// Submits one episode, and returns its path.
pub fn submitted(
  dev: TestClient,
  episode: Str = sample_episode,
  limits: Str = usual_limits,
) -> Text {
  "/episodes/" + submit(dev, [episode], limits).text_at("episodes.0.id")
}

pub fn approve(artist: TestClient, episode: Str, cuts: [Int]) -> Reply {
  artist.post("{episode}/approvals", cuts_json(cuts))
}

pub fn protect(artist: TestClient, episode: Str, spans: [(Int, Int)]) -> Reply {
  artist.put("{episode}/protected", "\{\"spans\":{spans_json(spans)}}")
}

pub fn release(artist: TestClient, episode: Str) -> Reply { protect(artist, episode, []) }

pub fn pin(artist: TestClient, episode: Str, cuts: [Int]) -> Reply {
  artist.put("{episode}/pinned", cuts_json(cuts))
}

// Without `cuts`, it sends no body.
pub fn accept(dev: TestClient, episode: Str, cuts: List<Int>? = none) -> Reply {
  body = if cuts is some(seen) { cuts_json(seen) } else { "" }
  dev.post("{episode}/accept", body)
}

pub fn is_refusal(reply: Reply, status: Int, code: Str) -> Bool {
  reply.status() == status and reply.text_at("error") == code
}

pub fn is_invalid(reply: Reply, field: Str) -> Bool {
  reply.status() == 400 and reply.text_at("field") == field
}

pub fn is_cut_in(shown: Reply, gutters: [(Int, Int)]) -> Bool {
  cuts = List.filled_by(shown.int_at("cuts.size"), i => shown.int_at("cuts.{i}"))
  cuts.size == gutters.size and every i, cut in cuts { gutters[i].0 <= cut <= gutters[i].1 }
}

pub fn statuses_in(listing: Reply) -> List<Text> {
  List.filled_by(listing.int_at("episodes.size"), i => listing.text_at("episodes.{i}.status"))
}
