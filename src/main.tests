// These tests run the real server on a simulated network, disk and clock.
import server/access_test { Customer }
import server/request_search
import server/scenarios { Reply, TestClient, anonymous, as_user, kill, start }

fn with_server(scenario: fn()) { scenarios.run(main, scenario) }

fn sign_up(name: Str) -> TestClient {
  as_user(name).with_login(anonymous().post("/join", "name={name}&password={name}+password", :form))
}

fn log_in(name: Str) -> TestClient {
  as_user(name)
    .with_login(anonymous().post("/login", "name={name}&password={name}+password", :form))
}

const one_episode = `{"episodes":[{"title":"1화","slice_heights":[1500,1500]}]}`

test "a batch is saved once for each idempotency key, even across a crash" with scenarios {
  with_server(() => {
    dev = sign_up("dev").with_header("idempotency-key", "k")
    first = dev.post("/batches", one_episode)
    expect first.status() == 201 and first.text_at("episodes.0.title") == "1화"

    kill()
    start([])
    expect dev.post("/batches", one_episode).body == first.body
  })
}

fn set_up_customer(name: Str) -> Customer {
  (dev, spare) = (sign_up(name), log_in(name))
  expect dev.post("/batches", one_episode).status() == 201
  Customer { people: [dev], leavers: [(spare, spare.new_request("POST", "/logout", ""))] }
}

test "each route keeps customers apart" with scenarios {
  set_time_limit(5m)
  access_test.run(with_server, set_up_customer)
}

// This fails if a generated request breaks a rule in state.stet, causes a panic or gets a 500.
test "no sequence of requests breaks a rule" (seed: request_search.Seed) with scenarios {
  request_search.run(with_server, seed, set_up_customer)
}
