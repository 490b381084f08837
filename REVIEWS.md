# Reviews

## 2027-01-08, at 09550da

**No bug found.** All of this was tried on the built server.

- **Plans.** README.md's example, the margin ticket's episodes, and data from an earlier release.
  1,000 random episodes, each with up to five steps of protecting, pinning and approving, agreed
  with a separately written model on the plan's cost, the status, the review and the manifest.
- **Odd input.** Numbers at and past their limits, a field sent twice, a strip of one row, control
  characters in titles, and Korean names in both Unicode forms.
- **Strangers and repeats.** Each of an episode's routes as each kind of caller. One
  `Idempotency-Key` on other episodes, routes and bodies, on a 95 KB reply, and 16 times at once.
  200 races of an acceptance with an objection or an unpinning each had one winner.
- **Restarts.** Eight kills among six writers lost none of 594 acknowledged batches, and left none
  partly saved. A journal cut short, or a second server on the same folder, stops the start. A
  folder reached through a link works.
- **Size.** Batches of 100 episodes of 1,000,000 rows, at limits from 100 to 1,000,000, took 4 to 7
  seconds. Sixteen batches of nearly 16 MiB at once took 42 seconds and 2.6 GB, and each was saved or
  refused for the quota. A full account could finish a batch's review, and a flood of steps got 429.

### For the owner to decide

These agree with README.md and NOTES.md, but could hurt a user.

1. **A margin that can't be kept may give no room at all, and nobody is told.** This is the open
   question in NOTES.md. Take a strip of 1,500 rows with no panels and the balloons 100–700 and
   738–1400, at limits of 1000 and 300. A margin of 19 cuts at 719, which is 19 rows from each. A
   margin of 20 cuts at 738, on a balloon's very edge, and the episode is `ready` with an empty
   review. In 100 generated episodes at a limit of 1280, with about 9,000 cuts, margins of 20, 50,
   100 and 200 left 0, 3, 43 and 266 cuts on an edge. Most of those were through a panel, and so
   were reviewed. Should such a cut be kept as far off as it can be, or always be reviewed?
2. **Someone who leaves can't be shut out.** After `JOIN_CODE` was changed, an earlier member could
   still log in, submit a batch and delete their accepted episode. No route removes a member or
   changes a password. Is one needed?
3. **Guesses at the join code aren't limited.** 2,000 wrong ones took half a second, and each got
   403. That's harmless with a random code, as README.md suggests, but not with a guessable phrase.
   Should they be limited?
