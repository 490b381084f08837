# Scrolling comic reslicing

A webcomic's episode is one tall strip, which is served as a stack of slices. This HTTP service
plans how to cut episodes again for an app that needs shorter slices. It never cuts through a speech
balloon, and it keeps every reader's comment where it was. It handles only measurements, and never
images.

A developer submits a batch of episodes, and the service chooses their cuts. Each episode's artist
approves or moves any cuts that cross her panels. The developer then accepts the episode and gets
its *manifest*, which says how to crop the new slices from the old ones, and where each comment now
sits.

## An example

Run these blocks in order, in one shell, from the project's folder. They need `stet`, `python3` and
curl 7.82 or later. The first builds the server and starts it in the background, with empty data.

```sh
stet build
export JOIN_CODE=$(python3 -c "import secrets; print(secrets.token_urlsafe())")
DATA=$(mktemp -d) tmp/main > example.log 2>&1 &
server=$!
api=127.0.0.1:8080
curl -s --retry 5 --retry-connrefused $api/healthz
```

Sign up a developer and an artist, and submit an episode whose second panel is too tall for a slice.

```sh
field() { python3 -c "import json, sys; print(json.load(sys.stdin)$1)"; }
join() { curl -s $api/join -H "Join-Code: $JOIN_CODE" --json "$1" | field '["token"]'; }
dev=$(join '{"name": "dev", "password": "a long password"}')
mina=$(join '{"name": "mina", "password": "another long one"}')

id=$(curl -s $api/batches --oauth2-bearer $dev --json '{
  "limits": {"max_height": 1000, "min_height": 300},
  "episodes": [{
    "title": "1화", "artist": "mina", "slice_heights": [1500, 900],
    "panels": [{"top": 0, "bottom": 900}, {"top": 900, "bottom": 2400}],
    "balloons": [{"top": 1800, "bottom": 2000}],
    "comments": [{"id": "c1", "slice": 1, "x": 40, "y": 450}]
  }]
}' | field '["episodes"][0]["id"]')

curl -s $api/episodes/$id/review --oauth2-bearer $mina
# {"status":"in_review",
#  "cuts":[{"row":1800,"is_approved":false,"is_pinned":false,"old_slice":1,"old_y":300}],
#  "panels":[{"index":1,"top":900,"bottom":2400}]}
```

Mina opens old slice 1, and looks 300 rows down. If she likes that cut, she approves it.

```sh
curl -s $api/episodes/$id/approvals --oauth2-bearer $mina --json '{"cuts": [1800]}'
```

Or she sees a band of sky 200 rows higher, and moves the cut there by *pinning* it. Either way the
episode is ready, and its developer accepts the cuts that they've seen.

```sh
curl -s $api/episodes/$id/pinned --oauth2-bearer $mina -X PUT --json '{"cuts": [1600]}'
# {"status":"ready",
#  "cuts":[{"row":1600,"is_approved":true,"is_pinned":true,"old_slice":1,"old_y":100}],
#  "panels":[{"index":1,"top":900,"bottom":2400}]}

curl -s $api/episodes/$id/accept --oauth2-bearer $dev --json '{"cuts": [900, 1600]}'
# {"slices":[…,{"top":900,"height":700,"crops":[
#    {"old_slice":0,"source_y":900,"target_y":0,"height":600},
#    {"old_slice":1,"source_y":0,"target_y":600,"height":100}]},…],
#  "comments":[{"id":"c1","slice":2,"x":40,"y":350}]}
```

Stop the server when you've finished.

```sh
kill $server
```

Rows, slices and panels count from 0. A panel or a balloon has the whole strip's rows from `top` up
to, and not including, `bottom`. A cut at a row runs just above it, so one at a balloon's `top` or
`bottom` leaves it whole. A comment's `y` counts from the top of its slice: an old slice when it's
submitted, and a new one in the manifest. A crop copies `height` whole rows from `source_y` in an
old slice to `target_y` in the new one. A cut's `old_slice` and `old_y` locate the row just below
it.

## Running the server

The server listens on `HOST` and `PORT`, which default to 127.0.0.1 and 8080. It saves to the folder
`DATA`, which defaults to data/.

Give `JOIN_CODE` to the platform's own developers and artists, who need it to sign up. It has 16 to
200 printable ASCII characters, with no spaces, and with any other value, even an empty one, the
server won't start. Changing it doesn't affect those who have joined. **With no `JOIN_CODE`, anyone
can sign up, which is only for trying the server out.**

Membership has these limits:

- Guesses at the join code aren't limited, so it has to be random, like the one above.
- A name may be an email address. As with any name, nothing checks that it's theirs.
- Names that only look alike, such as `mina` and `ｍｉｎａ`, are different members.
- A member can't be removed, or change their password.

## How cuts are chosen

No slice is taller than `max_height`, and no cut crosses a balloon. Until an episode is accepted,
its artist has three ways to steer the cuts:

- She can *approve* a cut through a panel. That doesn't plan the episode again.
- She can *pin* rows at which there has to be a cut, and the episode is planned again.
- She can *protect* rows that no cut may cross, such as a face, and the episode is planned again.
  Protected spans that touch or overlap become one, and are shown in rising order. A cut is still
  allowed where two balloons touch, or where a balloon touches protected rows.

If no slicing keeps those rules, the episode is *held*. Otherwise the service weighs these faults:

- A balloon's outline or glow can reach past its measurements, so a batch's `limits` may have a
  `balloon_margin` of 0 to 200 rows, which is 0 if it's left out. A cut's *shortfall* is that margin
  less its distance from the nearest balloon's `top` or `bottom`. It's 0 outside the margins, and
  for a pin. With a margin of 20 and a balloon at 1800–2000, a cut at 1785 has a shortfall of 5.
- A slice is *tiny* if it's shorter than `min_height`.
- A cut *awaits approval* if it's through a panel, and is neither approved nor pinned.
- A *seam* is a row that's one panel's `bottom` and another's `top`, and isn't inside any panel. A
  cut there leaves both panels whole, so it needs no approval and isn't in the review.

It chooses the slicing that has, in this order:

1. the least sum of the squares of its cuts' shortfalls
2. the fewest cuts through panels
3. the fewest tiny slices
4. the fewest rows by which the tiny slices miss `min_height`, in all
5. the fewest cuts that await approval
6. the fewest cuts on seams
7. the fewest slices

So a plan stays out of the margins even if that cuts a panel or makes a tiny slice. If it can't, its
cuts share what room there is, and a balloon of 990 rows in a slice of 1,000 gets 5 on each side.
Such a cut is only reviewed if it's through a panel. The artist may pin a cut inside a margin, but
an approval alone doesn't keep one there. Panels and protected rows have no margin, and a margin may
run past either end of the strip.

| Status | Meaning |
|-|-|
| `held` | It can't be sliced. Its `obstacles` are the stretches that are too tall and have nowhere to cut |
| `in_review` | One of its cuts awaits approval |
| `ready` | Its developer may accept it |
| `accepted` | It's final, and has a manifest |

## Routes

| Route | Who | What it does |
|-|-|-|
| `POST /join` | anyone with the code | Takes a `name` and a `password`, and returns a bearer `token`. Without the code in a `Join-Code` header, it gets 403 `bad_join_code` |
| `POST /login` | any member | Takes their `name` and `password`, and returns a new `token` |
| `POST /logout` | any member | Ends the session |
| `POST /batches` | any member | Plans and saves a batch. The caller is its developer |
| `GET /episodes` | any member | Lists those that they submitted or drew, oldest first. Narrow it by `?batch=` and `?status=`. For pages, use `?limit=` (100, or up to 200) and pass `next` as `?from=` |
| `GET /episodes/:id` | developer, artist | Shows its status, its `limits` (always with `balloon_margin`), its `protected` spans, its `pinned` rows in rising order, and its `cuts` or `obstacles` |
| `GET /episodes/:id/review` | developer, artist | Shows the cuts through panels, and those panels |
| `POST /episodes/:id/approvals` | artist | Approves the `cuts` at these rows |
| `PUT /episodes/:id/protected` | artist | Objects to cuts, by setting the rows that mustn't be cut, as in `{"spans": [{"top": 1700, "bottom": 1850}]}`. The episode is planned again |
| `PUT /episodes/:id/pinned` | artist | Replaces its pins with the `cuts` at these rows, from 1 to one less than its height, and plans it again. `[]` removes them all. One that would cross a balloon or protected rows gets 409 `cannot_cut` |
| `POST /episodes/:id/accept` | developer | Makes it final, and returns its manifest. It's safe to repeat. If the body gives `cuts` that aren't exactly the episode's, in order, it gets 409 `plan_changed`, even once the episode is accepted. With no body, or `{}`, it accepts whatever the plan is now |
| `GET /episodes/:id/manifest` | developer, artist | Returns the manifest again |
| `DELETE /episodes/:id` | developer | Deletes it, whatever its status |
| `GET /healthz` | anyone | Says that the server is up |

An error is `{"error": code, "message": …}`, with the `field` if one is invalid. Someone else's
episode gets 404, the wrong role 403, and a step out of turn 409. A full account also gets 409, and
a flood of review steps 429 (NOTES.md has those limits). To retry a write safely, send an
`Idempotency-Key` header.

A batch may have 100 episodes in 16 MiB, and its `max_height` is at least 100. An episode may have
1,000,000 rows, 10,000 old slices, 50,000 comments, and 2,000 each of panels, balloons, protected
spans and pins. A hundred episodes of 100,000 rows take about half a second, and the largest batch
about six.

## What's proved

`stet prove` checks these for every input. The proofs trust signing in and the store, and say
nothing about running out of time or memory. Most are about the functions that the routes call, so a
request that they allow may still be refused for a full account or a flood of steps.

- **Joining.** A member is only added after the check of the join code, which passes if and only if
  the server has no code, or the header that it read is exactly the code.
- **Submitting.** Once a batch has been read and its `max_height` checked, it's refused only if a
  strip is too tall, something is off its strip or slice, a comment's id repeats, or an artist isn't
  found. Otherwise each episode is saved as it was sent, under the id in the reply.
- **Slicing.** Planning ends without a panic. The new slices cover every row exactly once, within
  the height limit, with a cut at every pin and none inside a balloon or a protected span. An
  episode is held if and only if there's no such slicing. Its obstacles are real, and none is left
  out.
- **The best plan.** No slicing that keeps those rules is better than a newly made plan, in the
  order above. Apart from its pins, that plan only cuts inside a margin if every such slicing does.
- **The review.** A review shows the status as the table defines it, and exactly the cuts through
  panels, where they are, whether they're approved or pinned, and the panels that they cut.
- **The artist's steps.** Until an episode is accepted, she can approve exactly its cuts through
  panels, protect any of its rows, and pin any cut that crosses no balloon or protected span. Once
  she sets her protected rows, no cut, pin or approval is left between two of them. Pinning never
  holds or frees an episode, and a refused step changes nothing.
- **Accepting.** An episode can be accepted if and only if it isn't held, none of its cuts awaits
  approval, and the cuts that the developer gives, if any, are exactly its own.
- **The manifest.** Every accepted episode has one, and no other does. Its crops rebuild the strip
  row for row, and every comment keeps its id, its `x` and its exact row in the whole strip.
- **Changes, on every route.** Only its developer adds, accepts or deletes an episode, and it starts
  unreviewed. Only its artist changes its approvals, protected rows, pins and plan. Neither what was
  submitted nor an accepted episode is ever edited.
- **Privacy.** Looking up an episode by its id gives it to its developer and its artist. Anyone else
  gets the same refusal as if it didn't exist.

## What's only tested

`stet test --scripts` tries these on examples and generated inputs. None of them is proved.

- **The routes.** Each one reads what was sent, keeps to the limits on requests, saves its result,
  and gives the right reply, list or error. A review's steps are compared with a plain model.
- **Privacy.** Each route uses the proved lookup, as its real caller, and lists give nothing away. A
  route that went around the lookup would still pass the proofs. A stranger's 404 takes under twice
  as long for the largest episode as for a missing one, and nothing checks timing more finely.
- **Members.** `JOIN_CODE` and the `Join-Code` header are read correctly, and the code is never in a
  reply, the log or the saved data. Logging in and out works, and every member is found by name.
- **The order of faults.** The proof's idea of "better" agrees with a separate model of this page's,
  on 14,400 small strips and 648 large ones. Ties are broken as they were in earlier releases.
- **Failures and races.** Acknowledged work survives crashes and disk faults, and a write is safe to
  repeat under its key. If an acceptance races with a step that would stop it, only one succeeds.
- **Size.** The largest inputs work. The quota and the limit on floods are checked as the server
  runs.
- **Upgrades.** Data that two earlier releases saved opens with its plans, reviews and manifests
  unchanged. NOTES.md says how their protected spans can differ from today's.
