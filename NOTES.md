# Notes

## Open questions about the spec
- **Which is worse, a cut through a panel or a tiny slice?** Here a cut through a panel is, since it
  costs an artist's time. So a plan has a tiny slice if that keeps a panel whole.
- **Must an artist agree, or only look?** Here they must approve each cut through a panel, and then
  the developer accepts the episode. An episode with no such cut doesn't wait for its artist.
- **Whose panels are they?** An episode has one artist, whom the developer names. Anyone may sign up
  and submit, and is trusted to name the right member, who may be themselves.

## Rules that must always hold
1. The new slices cover every pixel row exactly once, and none is taller than the height limit.
2. No cut crosses a speech balloon. An episode is held if it would need one, and not if it could be
   sliced.
3. Every comment keeps its exact position in the whole strip.
4. Following the crop instructions gives the same strip, row for row.
5. No episode is accepted with a cut through a panel that its artist hasn't approved.
6. An accepted episode never changes.
7. Only an episode's developer and its artist can see or change it.
