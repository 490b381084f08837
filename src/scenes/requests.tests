// The requests that the scenes make, and ways to read their replies.
import json
import server/scenarios { Reply, TestClient, anonymous, as_user }
import /src/main { with_server }
import ./bodies { sample_episode, spans_json, usual_limits }

// Runs a scenario with a developer, and with the artist whom the sample episode names.
pub fn with_team(scenario: fn(TestClient, TestClient)) {
  with_server(() => scenario(sign_up("dev"), sign_up("mina")))
}

pub fn send_login(client: TestClient, path: Str, name: Str) -> Reply {
  client.post(path, "name={name}&password={name}+password", :form)
}

pub fn sign_up(name: Str) -> TestClient {
  as_user(name).with_login(send_login(anonymous(), "/join", name))
}

pub fn log_in(name: Str) -> TestClient {
  as_user(name).with_login(send_login(anonymous(), "/login", name))
}

pub fn submit(dev: TestClient, episodes: [Text], limits: Str = usual_limits) -> Reply {
  dev.post("/batches", `{"limits":` + limits + `,"episodes":[` + episodes.join(",") + `]}`)
}

// Submits one episode, and returns its path.
pub fn submitted(
  dev: TestClient,
  episode: Str = sample_episode,
  limits: Str = usual_limits,
) -> Text {
  "/episodes/" + submit(dev, [episode], limits).text_at("episodes.0.id")
}

pub fn approve(artist: TestClient, episode: Str, cuts: [Int]) -> Reply {
  artist.post("{episode}/approvals", json.object().put("cuts", cuts).finish())
}

pub fn protect(artist: TestClient, episode: Str, top: Int, bottom: Int) -> Reply {
  protect_all(artist, episode, [(top, bottom)])
}

pub fn protect_all(artist: TestClient, episode: Str, spans: [(Int, Int)]) -> Reply {
  artist.put("{episode}/protected", "\{\"spans\":{spans_json(spans)}}")
}

pub fn release(artist: TestClient, episode: Str) -> Reply {
  artist.put("{episode}/protected", `{"spans":[]}`)
}

pub fn pin(artist: TestClient, episode: Str, cuts: [Int]) -> Reply {
  artist.put("{episode}/pinned", json.object().put("cuts", cuts).finish())
}

pub fn accept(dev: TestClient, episode: Str, cuts: [Int]) -> Reply {
  dev.post("{episode}/accept", json.object().put("cuts", cuts).finish())
}

pub fn is_refusal(reply: Reply, status: Int, code: Str) -> Bool {
  reply.status() == status and reply.text_at("error") == code
}

pub fn is_cut_in(shown: Reply, gutters: [(Int, Int)]) -> Bool {
  cuts = List.filled_by(shown.int_at("cuts.size"), i => shown.int_at("cuts.{i}"))
  cuts.size == gutters.size and every i, cut in cuts { gutters[i].0 <= cut <= gutters[i].1 }
}

pub fn statuses_in(listing: Reply) -> List<Text> {
  List.filled_by(listing.int_at("episodes.size"), i => listing.text_at("episodes.{i}.status"))
}
