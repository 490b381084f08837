// What holds of all of a review's steps, in any order and when they're repeated.
import json
import server/scenarios { kill, start }
import ./bodies { face, sample_episode }
import ./requests { accept, approve, is_refusal, pin, protect, statuses_in, submitted, with_team }

// What the artist can protect in the sample, and the lowest row at which its second panel can be
// cut then. With `panel` protected, it's held.
table Protected | top: Int | bottom: Int | cut: Int? {
  elsewhere     | 10       | 20          | 1800
  face          | 1700     | 1850        | 1700
  panel         | 900      | 2400        | none
}

// Rows in that panel, any one of which is the only cut that it needs.
table Spot | row: Int {
  sky      | 1500
  hair     | 1700
  chin     | 1800
}

type Step =
  | approve(Spot)
  | pin(Spot)
  | unpin
  | protect(Protected)
  | accept
  | accept_at(Spot)
  | crash

type Steps = List<Step> where it.size <= 12

// The sample episode's review, from the words of README.md and NOTES.md.
data Model {
  protected: Protected = :elsewhere,
  approved: List<Int> = [],
  pinned: List<Int> = [],
  is_accepted: Bool = false,
}

fn Model.can_cut(self, row: Int) -> Bool { row <= @protected.top or row >= @protected.bottom }

// Of several approved rows, the lowest one on the strip makes the taller slice come first.
fn Model.cut(self) -> Int? { @pinned.first() else @approved.max() else @protected.cut }

fn Model.status(self) -> Text {
  if @is_accepted { return "accepted" }
  cut = @cut() else return "held"
  if @approved.has(cut) or @pinned.has(cut) { "ready" } else { "in_review" }
}

fn check_against_model(steps: [Step]) {
  with_team((dev, artist) => {
    episode = submitted(dev)
    var model = Model {}
    for step in steps {
      match step {
        :approve(spot) => {
          is_allowed = not model.is_accepted and model.cut() == spot.row
          expect approve(artist, episode, [spot.row]).status() == if is_allowed { 200 } else { 409 }
          if is_allowed { model.approved.push(spot.row) }
        }
        :pin(spot) => {
          is_allowed = not model.is_accepted and model.can_cut(spot.row)
          expect pin(artist, episode, [spot.row]).status() == if is_allowed { 200 } else { 409 }
          if is_allowed { model.pinned = [spot.row] }
        }
        :unpin => {
          expect pin(artist, episode, []).status() == if model.is_accepted { 409 } else { 200 }
          if not model.is_accepted { model.pinned = [] }
        }
        :protect(rows) => {
          reply = protect(artist, episode, [(rows.top, rows.bottom)])
          expect reply.status() == if model.is_accepted { 409 } else { 200 }
          if not model.is_accepted {
            model.protected = rows
            model.approved = model.approved.filter(row => model.can_cut(row))
            model.pinned = model.pinned.filter(row => model.can_cut(row))
          }
        }
        :accept => {
          if model.status() == "ready" { model.is_accepted = true }
          expect accept(dev, episode).status() == if model.is_accepted { 200 } else { 409 }
        }
        :accept_at(spot) => {
          reply = accept(dev, episode, [900, spot.row])
          if model.status() is "held" | "in_review" {
            expect is_refusal(reply, 409, model.status())
          } else if model.cut() != spot.row {
            expect is_refusal(reply, 409, "plan_changed")
          } else {
            expect reply.int_at("slices.2.top") == spot.row
            model.is_accepted = true
          }
        }
        :crash => {
          kill()
          start([])
        }
      }

      shown = dev.get(episode)
      expect shown.text_at("status") == model.status()
      expect shown.json_at("pinned") == json.encode(model.pinned)
      if model.cut() is some(cut) { expect shown.json_at("cuts") == "[900,{cut}]" }
      expect statuses_in(artist.get("/episodes?status={model.status()}")) == [model.status()]
    }
  })
}

test "a review agrees with a plain model, whatever its steps" (steps: Steps) with scenarios {
  check_against_model(steps)
}

// Generated steps seldom approve a cut that has been moved.
test "a review agrees with the model after a moved cut is approved" with scenarios {
  check_against_model([
    each(Step.protect(:face), Step.pin(:hair)),
    :approve(:hair),
    each(Step.protect(:elsewhere), Step.protect(:panel), Step.pin(:sky), Step.pin(:chin)),
    :approve(each(Spot.sky, Spot.chin)),
    :unpin,
    :accept,
  ])
}

fn stored_size() -> Int { scenarios.stored_rows().sum(row => row.value.size) }

test "a review's idempotency key stores little, and its repeat shows the review as it is now"
    with scenarios {
  (method, route, body) = each(
    ("POST", "approvals", `{"cuts":[]}`),
    ("PUT", "protected", `{"spans":[]}`),
    ("PUT", "pinned", `{"cuts":[]}`),
  )
  with_team((dev, artist) => {
    episode = submitted(dev, sample_episode.replace("900]", "198500]").replace("2400", "200000"))
    step = artist.with_header("idempotency-key", "k").new_request(method, "{episode}/{route}", body)
    size_before = stored_size()
    expect step.send().int_at("cuts.size") == 199
    expect stored_size() - size_before < 1_000

    expect approve(artist, episode, [1000]).status() == 200
    expect step.send().body == artist.get("{episode}/review").body
    expect dev.delete(episode).status() == 204
    expect step.send().status() == 404
  })
}
