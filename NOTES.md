# Notes

## Open questions about the spec
None.

The owner has decided these:
- A cut through a panel is worse than a tiny slice, so a plan has a tiny slice if that keeps a panel
  whole.
- The artist has to approve each cut through a panel. An episode with no such cut doesn't wait for
  its artist.
- An episode has one artist, whom its developer names, and who may be the developer. Any member may
  submit, since the join code keeps membership to the platform's own people.
- The ceiling on reviews and the allowance keep their numbers, which are given below.
- A repeated row counts toward the 2,000 that a list of pins may have, though it makes only one pin.

## Rules that must always hold
1. The new slices cover every pixel row exactly once, and none is taller than the height limit.
2. No cut crosses a speech balloon. An episode is held if it would need one, and not if it could be
   sliced.
3. Every comment keeps its exact position in the whole strip.
4. Following the crop instructions gives the same strip, row for row.
5. No episode is accepted with a cut through a panel that its artist hasn't either approved or left
   pinned.
6. An accepted episode never changes, though its developer may delete it.
7. Only an episode's developer and its artist can see or change it. The developer adds, accepts and
   deletes it, and the artist approves its cuts, protects its rows and sets its pins.
8. An episode is saved as it was submitted, and that part of it never changes.
9. Reviews can't grow an account, or write to the disk, without limit.
10. While a join code is set, nobody becomes a member without it.
11. The join code is never in a reply, a message, the log or the saved data.
12. No allowed slicing that has every pin is better than a newly made plan, in the order that
    README.md gives.
13. No saved plan or manifest changes just because the program was upgraded.
14. Unless an episode is held, it has a cut at every pin.
15. A newly made plan has no cut inside a balloon's margin, other than its pins, unless every allowed
    slicing with those pins has one.
16. An episode keeps the margin that it was submitted with, and that margin is used each time it's
    planned.
17. With no margin, or a margin of 0, an episode gets exactly the cuts that it got before there were
    margins, given the same saved protected spans.
18. Any member can be named as an artist.
19. No allowed slicing with the same pins has a lower sum of squared shortfalls than a newly made
    plan.
20. When an artist sets her protected rows, no cut runs between two of them, however she divided
    them into spans.
21. An acceptance that gives cuts succeeds only for exactly those cuts.

## Other rules
- The join code is checked before the name and the password are read. A `Join-Code` header that's
  sent twice is wrong, whatever it holds.
- One invalid episode has its whole batch refused. A held episode is valid, and doesn't hold up the
  rest.
- To free an episode that its balloons hold, submit it again with a higher limit or corrected
  balloons, and delete the old one.
- A title is only a label of 1 to 200 characters, so submitting one twice makes two episodes.
- The artist has to be a member before the batch is submitted.
- `panels`, `balloons` and `comments` have to be sent, even if they're empty.
- Panels and balloons may overlap and come in any order, and a balloon needn't be in a panel. A cut
  through several panels at once counts as one.
- A comment's id has 1 to 64 bytes, and is unique in its episode. Its `x` is passed through, and
  isn't checked against a width.
- A margin never widens an episode's obstacles. A pin or protected rows can force another cut into a
  margin, and aren't refused for that.
- Among equally good plans, the taller slices tend to come first.
- Setting the protected rows replaces the earlier ones, and can hold or free the episode. It
  removes the pins that would cross them, and releasing those rows doesn't bring one back.
- Pins never hold or free an episode, or change its obstacles. A held episode may be pinned, and its
  pins take effect when it's freed.
- A list of pins with a row off the strip gets 400, even if another of its rows can't be cut. Either
  refusal names one row, and changes nothing.
- A pin counts as an approval only while it's there. A pinned cut through a panel may also be
  approved, and that approval outlasts the pin, as does one from before it.
- An episode that an earlier release saved keeps its plan and its approvals. It gets today's order
  only when its artist next sets its protected rows or its pins, even to the same ones.
- Its protected spans stay as they are until she next sets them, even if she pins. Until then, the
  row where two of them touch isn't inside either, so it can be cut, approved or pinned, and
  releasing them doesn't take that approval back.
- An approval is of a row, and outlasts replanning. To take one back, protect the rows around it.
  If those are released and the cut returns, it has to be approved again.
- An acceptance's body is read before its episode is looked up, as on the other routes. It gets 400
  if its `cuts` are null, or one isn't a whole number from 0 to 1,000,000.
- Repeating an acceptance, with or without an `Idempotency-Key`, gives the same manifest until the
  episode is deleted, and then 404.
- Repeating an approval, a protection or a pinning under its `Idempotency-Key` changes nothing, and
  shows the review as it is now, or 404 once the episode is deleted.
- Each approval, protection, pinning or acceptance, even a repeated or refused one, spends its
  episode's size from the member's allowance: 8 bytes for each item (see below), plus the comments'
  ids. That holds 128 MB and refills at 2 MB a second. Past it, they get 429 with a `Retry-After`.
- A developer may store 10,000,000 items. Each old or new slice, panel, balloon, comment, obstacle,
  protected span, approval and pin is one, and each episode is 100 more. A batch that would go past
  that gets 409. Reviews go on up to 20,000,000, and then a step that would add items gets 409 too.
