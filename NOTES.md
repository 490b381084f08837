# Notes

## Rules that must always hold
1. The new slices cover every pixel row exactly once, and none is taller than the height limit.
2. No cut crosses a speech balloon, or runs between two rows that the artist protects, however she
   divides them into spans. An episode is held if it would need such a cut, and not if it could be
   sliced.
3. Unless an episode is held, it has a cut at every pin.
4. No allowed slicing that has every pin is better than a newly made plan, in the order that
   README.md gives. So none has a lower sum of squared shortfalls, and apart from its pins, the plan
   only cuts inside a balloon's margin if every such slicing does.
5. Following the crop instructions gives the same strip, row for row, and every comment keeps its
   exact position in it.
6. No episode is accepted with a cut through a panel that its artist hasn't either approved or left
   pinned.
7. An acceptance that gives cuts succeeds only for exactly those cuts.
8. An episode is saved as it was submitted, with its limits and its margin. That part of it never
   changes, and is used each time it's planned.
9. An accepted episode never changes, though its developer may delete it.
10. No saved plan, approval or manifest changes just because the program was upgraded.
11. Only an episode's developer and its artist can see or change it. The developer adds, accepts and
    deletes it, and the artist approves its cuts, protects its rows and sets its pins.
12. Any member can be named as an artist.
13. While a join code is set, nobody becomes a member without it.
14. The join code is never in a reply, a message, the log or the saved data.
15. Reviews can't grow an account, or write to the disk, without limit.

## Other rules

### Joining
- The join code is checked before the name and the password are read. A `Join-Code` header that's
  sent twice is wrong, whatever it holds.

### Submitting
- An episode has one artist, who may be its developer, and has to be a member already.
- One invalid episode has its whole batch refused. A held episode is valid, and doesn't hold up the
  rest.
- A title is only a label of 1 to 200 characters, so submitting one twice makes two episodes.
- `panels`, `balloons` and `comments` have to be sent, even if they're empty.
- Panels and balloons may overlap and come in any order, and a balloon needn't be in a panel.
- A comment's id has 1 to 64 bytes, and is unique in its episode. Its `x` is passed through, and
  isn't checked against a width.

### Planning
- A cut through several panels at once counts as one.
- Among equally good plans, the taller slices tend to come first.
- Neither a margin nor a pin ever holds or frees an episode, or changes its obstacles. A held
  episode may be pinned, and its pins take effect when it's freed.
- Protected rows can force a cut into a margin, and aren't refused for that.
- To free an episode that its balloons hold, submit it again with a higher limit or corrected
  balloons, and delete the old one.

### Reviewing and accepting
- An approval is of a row, and outlasts replanning.
- A pin counts as an approval only while it's there. A pinned cut through a panel may also be
  approved, and that approval outlasts the pin, as does one from before it.
- Setting the protected rows replaces the earlier ones, and can hold or free the episode. It takes
  back the approvals and the pins inside them, and releasing those rows doesn't bring one back.
- A repeated row or span counts toward the 2,000 that a request may list, though only one is kept.
- A list of pins with a row off the strip gets 400, even if another of its rows can't be cut. Either
  refusal names one row, and changes nothing.
- An acceptance's body is read before its episode is looked up, as on the other routes. It gets 400
  if its `cuts` are null, or one isn't a whole number from 0 to 1,000,000.

### Repeating a request
- Repeating an acceptance, with or without an `Idempotency-Key`, gives the same manifest until the
  episode is deleted, and then 404.
- Repeating an approval, a protection or a pinning under its `Idempotency-Key` changes nothing, and
  shows the review as it is now, or 404 once the episode is deleted.

### The quota and the allowance
- A developer may store 10,000,000 items. Each old or new slice, panel, balloon, comment, obstacle,
  protected span, approval and pin is one, and each episode is 100 more. A batch that would go past
  that gets 409. Reviews go on up to 20,000,000, and then a step that would add items gets 409 too.
- Each approval, protection, pinning or acceptance, even a repeated or refused one, spends its
  episode's size from the member's allowance: 8 bytes for each item, plus the comments' ids. That
  holds 128 MB and refills at 2 MB a second. Past it, they get 429 with a `Retry-After`.

### Episodes that an earlier release saved
- Such an episode gets today's order of costs only when its artist next sets its protected rows or
  its pins, even to the same ones.
- Its protected spans may touch. They stay as they are until she next sets them, even if she pins.
  Until then, the row where two of them touch isn't inside either, so rule 2 doesn't cover it. It
  can be cut, approved or pinned, and releasing the spans doesn't take that approval back.
