# Scrolling comic reslicing

An HTTP service that replans how a webcomic's tall episodes are sliced. A developer submits a batch
of episodes, the service chooses the cuts, and each episode's artist reviews those that cross a
panel, or places their own. Accepting an episode gives its *manifest*: how to crop the new slices
from the old ones, and where each comment now sits. The service handles only measurements, never
images.

## Running it

    stet build
    export JOIN_CODE=$(python3 -c "import secrets; print(secrets.token_urlsafe())")
    tmp/main

It listens on `HOST` and `PORT` (127.0.0.1:8080), and saves to the folder `DATA` (data/).

Give `JOIN_CODE` to the platform's own developers and artists, who need it to sign up. It has 16 to
200 printable ASCII characters, with no spaces, and with any other value, even an empty one, the
server won't start. Changing it doesn't affect those who have joined. **With no `JOIN_CODE`, anyone
can sign up, which is only for trying the server out.**

Membership has these limits:

- Guesses at the join code aren't limited, so it has to be random, like the one above.
- A name may be an email address. As with any name, nothing checks that it's theirs.
- Names that only look alike, such as `mina` and `ｍｉｎａ`, are different members.
- A member can't be removed, or change their password.

## An example

Sign up a developer and an artist, and submit an episode whose second panel is too tall for a slice.

```sh
field() { python3 -c "import json, sys; print(json.load(sys.stdin)$1)"; }
api=127.0.0.1:8080
join() { curl -s $api/join -H "Join-Code: $JOIN_CODE" --json "$1" | field '["token"]'; }
dev=$(join '{"name": "dev", "password": "a long password"}')
mina=$(join '{"name": "mina", "password": "another long one"}')

id=$(curl -s $api/batches --oauth2-bearer $dev --json '{
  "limits": {"max_height": 1000, "min_height": 300},
  "episodes": [{
    "title": "1화", "artist": "mina", "slice_heights": [1500, 900],
    "panels": [{"top": 0, "bottom": 900}, {"top": 900, "bottom": 2400}],
    "balloons": [{"top": 1800, "bottom": 2000}],
    "comments": [{"id": "c1", "slice": 1, "x": 40, "y": 450}]
  }]
}' | field '["episodes"][0]["id"]')

curl -s $api/episodes/$id/review --oauth2-bearer $mina
# {"status":"in_review",
#  "cuts":[{"row":1800,"is_approved":false,"is_pinned":false,"old_slice":1,"old_y":300}],
#  "panels":[{"index":1,"top":900,"bottom":2400}]}
```

Mina opens old slice 1, and looks 300 rows down. If she likes that cut, she approves it.

```sh
curl -s $api/episodes/$id/approvals --oauth2-bearer $mina --json '{"cuts": [1800]}'
```

Or she sees a band of sky 200 rows higher, and moves the cut there by *pinning* it. Either way the
episode is ready, and its developer accepts the cuts that they've seen.

```sh
curl -s $api/episodes/$id/pinned --oauth2-bearer $mina -X PUT --json '{"cuts": [1600]}'
# {"status":"ready",
#  "cuts":[{"row":1600,"is_approved":true,"is_pinned":true,"old_slice":1,"old_y":100}],
#  "panels":[{"index":1,"top":900,"bottom":2400}]}

curl -s $api/episodes/$id/accept --oauth2-bearer $dev --json '{"cuts": [900, 1600]}'
# {"slices":[…,{"top":900,"height":700,"crops":[
#    {"old_slice":0,"source_y":900,"target_y":0,"height":600},
#    {"old_slice":1,"source_y":0,"target_y":600,"height":100}]},…],
#  "comments":[{"id":"c1","slice":2,"x":40,"y":350}]}
```

Rows, slices and panels count from 0. A panel or a balloon has the whole strip's rows from `top` up
to, and not including, `bottom`. A cut at a row runs just above it, so one at a balloon's `top` or
`bottom` leaves it whole. A comment's `y` counts from the top of its slice: an old slice when it's
submitted, and a new one in the manifest. A crop copies `height` whole rows from `source_y` in an
old slice to `target_y` in the new one. A cut's `old_slice` and `old_y` locate the row just below
it.

## How cuts are chosen

No slice is taller than `max_height`, and no cut crosses a balloon or rows that the artist has
protected. If that's impossible, the episode is held. Otherwise the plan has a cut at every pin, and
among such slicings it has, in this order:

1. the least sum of the squares of the cuts' shortfalls from balloons' margins
2. the fewest cuts through panels
3. the fewest tiny slices, which are those shorter than `min_height`
4. the fewest rows by which the tiny slices fall short, in all
5. the fewest cuts that await approval
6. the fewest cuts on seams
7. the fewest slices

A balloon's outline or glow can reach past its measurements, so a batch's `limits` may have a
`balloon_margin`: a whole number of rows from 0 to 200, which is 0 if it's left out. With a margin
of 20 and a balloon at 1800–2000, the service may cut at 1780 or 2020, and stays out of the rows
between them, even if that cuts a panel or makes a tiny slice.

A cut's *shortfall* is the margin less its distance in rows from the nearest balloon's `top` or
`bottom`. It's 0 for a pin, and outside the margins.

- An episode keeps its margin, which is used each time it's planned.
- Panels and protected rows have no margin. A margin may run past either end of the strip.
- The artist may pin a cut inside a margin. An approval alone doesn't keep one there.
- A margin never holds an episode. If no slicing stays out of the margins, the cuts share what room
  there is, so a balloon of 990 rows in a slice of 1,000 gets 5 on each side. Such a cut is only
  reviewed if it's through a panel.

When an artist sets her protected rows, spans that touch or overlap become one, and `protected`
shows the joined spans in rising order. A cut is still allowed where two balloons touch, or where a
balloon touches protected rows.

A cut *awaits approval* if it's through a panel, and is neither approved nor pinned. Pinning and
protecting plan the episode again, and approving doesn't.

A *seam* is a row that's one panel's `bottom` and another's `top`, and isn't inside any panel. A cut
there leaves both panels whole, so it needs no approval and isn't in the review.

| Status | Meaning |
|-|-|
| `held` | It can't be sliced. Its `obstacles` are the stretches that are too tall and have nowhere to cut |
| `in_review` | One of its cuts awaits approval |
| `ready` | Its developer may accept it |
| `accepted` | It's final, and has a manifest |

## Routes

| Route | Who | What it does |
|-|-|-|
| `POST /join` | anyone with the code | Takes a `name` and a `password`, and returns a bearer `token`. Without the code in a `Join-Code` header, it gets 403 `bad_join_code` |
| `POST /login` | any member | Takes their `name` and `password`, and returns a new `token` |
| `POST /logout` | any member | Ends the session |
| `POST /batches` | any member | Plans and saves a batch. The caller is its developer |
| `GET /episodes` | any member | Lists those that they submitted or drew, oldest first. Narrow it by `?batch=` and `?status=`. For pages, use `?limit=` (100, or up to 200) and pass `next` as `?from=` |
| `GET /episodes/:id` | developer, artist | Shows its status, its `limits` (always with `balloon_margin`), its `pinned` rows in rising order, and its `cuts` or `obstacles` |
| `GET /episodes/:id/review` | developer, artist | Shows the cuts through panels, and those panels |
| `POST /episodes/:id/approvals` | artist | Approves the `cuts` at these rows |
| `PUT /episodes/:id/protected` | artist | Objects to cuts, by setting the rows that mustn't be cut, as in `{"spans": [{"top": 1700, "bottom": 1850}]}`. The episode is planned again |
| `PUT /episodes/:id/pinned` | artist | Replaces its pins with the `cuts` at these rows, from 1 to one less than its height, and plans it again. `[]` removes them all. One that would cross a balloon or protected rows gets 409 `cannot_cut` |
| `POST /episodes/:id/accept` | developer | Makes it final, and returns its manifest. It's safe to repeat. If the body gives `cuts` that aren't exactly the episode's, in order, it gets 409 `plan_changed`, even once the episode is accepted. With no body, or `{}`, it accepts whatever the plan is now |
| `GET /episodes/:id/manifest` | developer, artist | Returns the manifest again |
| `DELETE /episodes/:id` | developer | Deletes it, whatever its status |
| `GET /healthz` | anyone | Says that the server is up |

An error is `{"error": code, "message": …}`, with the `field` if one is invalid. Someone else's
episode gets 404, the wrong role 403, and a step out of turn 409. A full account also gets 409, and
a flood of review steps 429 (NOTES.md has those limits). To retry a write safely, send an
`Idempotency-Key` header.

A batch may have 100 episodes in 16 MiB, and its `max_height` is at least 100. An episode may have
1,000,000 rows, 10,000 old slices, 50,000 comments, and 2,000 each of panels, balloons, protected
spans and pins. A hundred episodes of 100,000 rows take about half a second, and the largest batch
about six.

## What's proved, and what isn't

The proofs cover every input. They trust signing in and the store, and say nothing about running out
of time or memory. Most are about the functions that the routes call. That a route passes on what was
sent, saves the result and replies with it is only tested.

**Joining.** A member is only added for a request that has passed the check of the join code. That
check passes if and only if the server has no code, or the header that it read is exactly the code.
Reading `JOIN_CODE`, and that the header is `Join-Code`, are only tested.

**Submitting.** Once its JSON has been read and `max_height` has been checked, a batch is planned if
and only if all of its episodes are valid. A valid episode isn't too tall, has its panels and balloons
on the strip and its comments in their slices, and repeats no comment's id.

A planned batch is still refused if an artist's name isn't found, or the account is full. Otherwise
each episode is saved under the id in the reply, with its batch and its developer, and with exactly
the title, artist, limits, old slices, panels, balloons and comments that were sent. That every
member is found by their name, even if it's an email address, is only tested.

**Planning.**

- It always ends, without a panic, with the episode either sliced or held.
- The new slices cover every row exactly once, and none is over the height limit.
- No cut crosses a balloon or a protected span. If an earlier release saved two spans that touch, a
  cut may run between them until the artist sets them again.
- An episode is held if and only if every slicing within the limit would cross one of those. Its
  obstacles are real, and none is left out.
- Unless an episode is held, it has a cut at every pin.
- No allowed slicing that has every pin is better than a newly made plan, in the order under "How
  cuts are chosen", with the margin that the episode was submitted with.
- In particular, no such slicing has a lower sum of squared shortfalls.
- Apart from its pins, a newly made plan has no cut inside a balloon's margin, unless every allowed
  slicing with those pins has one.

**Reviewing.** A step that's allowed below may still be refused if the account is full, or if the
member has sent a flood of steps.

- An episode's status means what the table of statuses says, and its review shows that status. That
  the other replies and the lists show it too is only tested.
- A review shows exactly the cuts through panels, whether each is approved or pinned, where it is in
  the old slices, and the panels they cut. An episode shows exactly its pins, in rising order.
- Until an episode is accepted, its cuts through panels can be approved, and no others.
- Until then, any rows on its strip can be protected. Exactly those rows are kept, as rising spans
  that don't touch, so no cut runs between two of them. That removes the approvals and the pins
  inside them, keeps the other pins, and never adds an approval or a pin.
- Until then, a cut can be pinned anywhere inside the strip, except across a balloon or protected
  rows. The new pins replace the old, and a refusal changes nothing. Pinning never changes the
  approvals or the obstacles, and never holds or frees the episode.
- An episode can be accepted if and only if it isn't held and each of its cuts through panels is
  approved or pinned. An acceptance that gives cuts also needs them to be exactly the episode's, and
  a refusal changes nothing.

**The manifest.** Every accepted episode has one, and no other does.

- The crops fill each new slice exactly once, stay inside their old slices, and put every row back
  at its own place in the strip.
- It has every comment, with its id, its `x` and its exact row in the whole strip.

**Changes.** These are proved for every route, and are also checked at run time on every change.

- Only its developer adds, accepts or deletes an episode, and it starts with no approvals or pins.
- Only its artist changes its approvals, its protected rows, its pins and its plan.
- Neither what was submitted nor an accepted episode is ever edited.

**Privacy.** Looking up an episode by its id gives that very episode to its developer and its artist,
and to nobody else. Anyone else gets the same refusal as if it didn't exist.

It's only tested that each route for an episode uses that lookup, as its real caller, and that lists
give nothing away. A route that went around the lookup could show someone else's episode and still
pass the proofs.

Only checked at run time: the quota and the ceiling on reviews, on every change.

Only tested:

- The HTTP side, including the limits on requests, and lists. A review's steps are compared with a
  model.
- That a malformed `JOIN_CODE` stops the start and leaves the data alone, that a refusal to join is
  the same whether or not the name is taken, and that the code is never in a reply, the log or the
  saved data. The compiler checks that only src/join_code.stet unwraps the operator's code.
- Which of two equally good plans is chosen, that a new episode gets the same cuts as it did before
  there were pins, and the order of a review's lists.
- That with no margin, or a margin of 0, an episode with the same saved spans gets the same cuts as
  it did before there were margins.
- Which row a refusal to pin names, and that each pin counts toward the quota.
- That batches and a review's steps are safe to repeat under an `Idempotency-Key`.
- That a flood of review steps has to wait (test/flood.py), and a review of a whole large batch
  doesn't.
- That a stranger's 404 takes under twice as long for the largest episode as for a missing one.
  Nothing checks timing more finely.
- That an acceptance with a malformed body or an unknown field gets 400.
- That acknowledged work survives crashes and disk faults, and that when an acceptance races with an
  objection, with removing a pin that it needs, or with moving a cut that it gives, only one of them
  succeeds.
- That what earlier releases saved stays as it was: plans, approvals, pins, protected spans and
  manifests (test/upgrade.py, on data that two of them wrote).
- The largest inputs, on the built server (test/largest.py).

As a check on the proof's own idea of "better", plans are also compared with every slicing of 14,400
small strips, and with a plain search on 648 strips of up to 200,000 rows, at limits from 100 up.
Many of those strips have approvals, pins or both, and half have a margin.
