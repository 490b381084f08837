# Reviews

The bug below has since been fixed, and the owner has settled all six questions. README.md says what
holds today.

## 2027-01-08, at dcde3c7

**One bug found,** in looking where the review below didn't.

### Bug: a member who joins with an email address can never be named as an artist

**Input.** With `join`, `$api` and `$dev` as in README.md's example:

```sh
join '{"name": "mina@example.com", "password": "another long one"}'
curl -s $api/batches --oauth2-bearer $dev --json '{
  "limits": {"max_height": 1000, "min_height": 300},
  "episodes": [{"title": "1화", "artist": "mina@example.com", "slice_heights": [1500],
    "panels": [], "balloons": [], "comments": []}]
}'
```

**The right answer** is 201, with her as the artist. README.md and NOTES.md ask only that the artist
be a member, and she is one: she joined with the code, and can log in and submit batches. If such a
name isn't meant to be allowed, it's joining that should be refused.

**The program** lets her join, and then refuses the whole batch with 400, `episodes[0].artist: isn't
a member`. It does so after a restart too, and when she names herself. `mina@studio`, `민아@스튜디오`
and `Mina @ Studio` fail in the same way, while `@mina_art` and `mina.kim` work. To review anything,
she has to join again under another name, and nothing tells her so.

### What else was tried

All of this was on the built server, and showed no other bug.

- **Accounts.** Names in another case or with invisible characters, long and Korean passwords, and
  joining, logging in and logging out under one `Idempotency-Key`. A logout outlasts a kill.
- **Lists.** 600 walks through the pages of some 2,800 episodes, with each filter, agreed with a
  model. Episodes were pinned, accepted and deleted between pages, and the server was killed between
  walks. A mangled `from` gives the first page again, which is the library's way.
- **Upgrades.** Part-reviewed episodes from four earlier releases were opened by this one, directly
  and through each release in turn. Their plans, reviews, manifests and lists were unchanged, and
  sessions and keys still worked. The last release won't start on data that has a margin.
- **No margin.** 500 random episodes, with up to six steps each, got the same cuts and replies as
  from the release before margins.
- **Requests.** A misspelled `balloon_margin`, and bodies that were doubled, gzipped, cut short or
  deeply nested. Eight batches of 4 to 16 MB, most of them at several limits at once, each took under
  8 seconds.
- **While busy.** Pinning a million-row episode took at most 0.4 seconds beside eight large batches.
  After a hang-up or a SIGTERM during planning, a retry under the same key saved each batch once.
- **Running out.** The quota and the ceiling hold to the very item, and of twelve batches racing for
  the last room, one got it. Waiting out a `Retry-After` is enough. With memory or the size of files
  limited, members could still log in and delete, and nothing acknowledged was lost.

### For the owner to decide

These agree with README.md and NOTES.md, but could hurt a user. The first two use README.md's
episode, with its cut at 1800 approved. The three questions in the review below are still open.

1. **A cut can run through the middle of protected rows, if they're sent as two spans.** Protecting
   1700–1900 moves the cut. Protecting the same rows as 1700–1800 and 1800–1900 leaves it at 1800,
   still approved, and the episode can be accepted. Should protected spans that touch count as one?
2. **A developer can accept a plan that they haven't seen.** The developer sees `[900, 1800]` and
   `ready`. The artist then pins `[16]`, a slip for 1600, and it's still `ready`. Accepting now makes
   slices of 16, 884, 900 and 600 rows final. Should an acceptance be able to say which cuts it's for?
3. **Two members' names can look alike.** Beside `mina`, others could join as `ｍｉｎａ` and as `mіna`
   with a Cyrillic і. So could `김 민아` with one space and with two. An episode that names the wrong
   one is theirs to see and approve. Should such names count as taken?

## 2027-01-08, at 09550da

**No bug found.** All of this was tried on the built server.

- **Plans.** README.md's example, the margin ticket's episodes, and data from an earlier release.
  1,000 random episodes, each with up to five steps of protecting, pinning and approving, agreed
  with a separately written model on the plan's cost, the status, the review and the manifest.
- **Odd input.** Numbers at and past their limits, a field sent twice, a strip of one row, control
  characters in titles, and Korean names in both Unicode forms.
- **Strangers and repeats.** Each of an episode's routes as each kind of caller. One
  `Idempotency-Key` on other episodes, routes and bodies, on a 95 KB reply, and 16 times at once.
  200 races of an acceptance with an objection or an unpinning each had one winner.
- **Restarts.** Eight kills among six writers lost none of 594 acknowledged batches, and left none
  partly saved. A journal cut short, or a second server on the same folder, stops the start. A
  folder reached through a link works.
- **Size.** Batches of 100 episodes of 1,000,000 rows, at limits from 100 to 1,000,000, took 4 to 7
  seconds. Sixteen batches of nearly 16 MiB at once took 42 seconds and 2.6 GB, and each was saved or
  refused for the quota. A full account could finish a batch's review, and a flood of steps got 429.

### For the owner to decide

These agree with README.md and NOTES.md, but could hurt a user.

1. **A margin that can't be kept may give no room at all, and nobody is told.** This is the open
   question in NOTES.md. Take a strip of 1,500 rows with no panels and the balloons 100–700 and
   738–1400, at limits of 1000 and 300. A margin of 19 cuts at 719, which is 19 rows from each. A
   margin of 20 cuts at 738, on a balloon's very edge, and the episode is `ready` with an empty
   review. In 100 generated episodes at a limit of 1280, with about 9,000 cuts, margins of 20, 50,
   100 and 200 left 0, 3, 43 and 266 cuts on an edge. Most of those were through a panel, and so
   were reviewed. Should such a cut be kept as far off as it can be, or always be reviewed?
2. **Someone who leaves can't be shut out.** After `JOIN_CODE` was changed, an earlier member could
   still log in, submit a batch and delete their accepted episode. No route removes a member or
   changes a password. Is one needed?
3. **Guesses at the join code aren't limited.** 2,000 wrong ones took half a second, and each got
   403. That's harmless with a random code, as README.md suggests, but not with a guessable phrase.
   Should they be limited?
