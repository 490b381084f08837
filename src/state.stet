// The stored data, and the rules that every change to it has to pass.
import server/private_rows { Private }
import server/saved_state { Tx }
import server/store
import ./episode { Episode, Status }

pub type Title = Text where 1 <= it.char_count() <= 200

// What people know an episode by. `developer` and `artist` are members' names.
pub data Label { batch: Text, title: Title, developer: Text, artist: Text }

pub data Submission { label: Label, episode: Episode }

// A submission, with the members who may see it. Its owner is its developer.
pub data EpisodeRow { artist_id: Text, submission: Private<Submission> }

pub fn EpisodeRow.developer_id(self) -> Str { @submission.owner }

// One list of episodes: a member's, narrowed to a batch or a status if those are given.
pub type ListKey = (Text, Text, Text)

pub fn list_key(member_id: Str, batch: Str?, status: Status?) -> ListKey {
  (member_id, batch else "", status?.name else "")
}

// Episodes differ in size by a thousand times, so a developer's quota counts what's in them.
const max_items_per_developer = 10_000_000
const items_per_bare_episode = 100

// A full account can still finish its reviews, since approving every cut less than doubles it.
const max_items_with_reviews = 2 * max_items_per_developer

fn items_in(episode: Episode) -> Size {
  strip = episode.strip
  planned = match episode.plan {
    :held(obstacles) => obstacles.size
    :sliced(slices, _) => slices.count()
  }

  submitted =
    strip.old_slices.count() + strip.panels.size + strip.balloons.size + strip.comments.size
  reviewed = episode.protected.size + episode.approved_cuts.size + episode.pins.size
  items_per_bare_episode + submitted + planned + reviewed
}

// About how many bytes it takes to save an episode.
pub fn saved_size(episode: Episode) -> Int {
  8 * items_in(episode) + episode.strip.comments.sum(comment => comment.id.size)
}

pub data EpisodeIndexes { lists: store.Index<ListKey>, items_by_developer: store.Index<Text> }

pub EpisodeIndexes is store.Indexes<Text, EpisodeRow> {
  fn add_keys(edit self, _id: Text, row: EpisodeRow) {
    submission = row.submission.read_for_index(@lists)
    @items_by_developer.add_amount(row.submission.owner, items_in(submission.episode))

    (batch, status) = (submission.label.batch, submission.episode.status())
    for member_id in Set.of([row.submission.owner, row.artist_id]) {
      @lists.add(list_key(member_id, none, none))
      @lists.add(list_key(member_id, batch, none))
      @lists.add(list_key(member_id, none, status))
      @lists.add(list_key(member_id, batch, status))
    }
  }
}

pub type State {
  pub episodes: store.Table<Text, EpisodeRow, store.InMemory, EpisodeIndexes> = store.Table(),
}

pub State is store.Tables

pub const database = saved_state.Database<State>.new()

pub State is saved_state.Stored {
  keeps_members = true

  fn rules(before: State, after: State, edit tx: Tx) {
    State { episodes: _ } = after  // A new table won't compile until it's listed here.

    may_add_or_remove = only_developer_adds_or_removes(before, after, tx.user_id)
    is_unreviewed = all_added(before, after, starts_unreviewed)
    is_as_submitted = all_edits(before, after, stays_as_submitted)
    may_review = all_edits(before, after, (was, now) => only_artist_reviews(was, now, tx.user_id))
    may_accept =
      all_edits(before, after, (was, now) => only_developer_accepts(was, now, tx.user_id))
    is_final = all_edits(before, after, is_final_once_accepted)

    tx.guard_rule("only its developer can add or remove an episode", may_add_or_remove)
    tx.guard_rule("a new episode hasn't been reviewed", is_unreviewed)
    tx.guard_rule("what was submitted never changes", is_as_submitted)
    tx.guard_rule("only its artist can review an episode", may_review)
    tx.guard_rule("only its developer can accept an episode", may_accept)
    tx.guard_rule("an accepted episode never changes", is_final)

    // Those are checked on every change, and these lines prove that no route could break one. Only
    // the tests that break them on purpose skip that. In a helper, the proofs wouldn't see what
    // each route changes, and as one line, the proof for a batch doesn't always go through.
    if not tx.skips_proof {
      proved require may_add_or_remove
      proved require is_unreviewed
      proved require is_as_submitted
      proved require may_review
      proved require may_accept
      proved require is_final
    }

    guard_quotas(before, after, edit tx)
  }
}

fn only_developer_adds_or_removes(before: State, after: State, user_id: Str) -> Bool {
  after.episodes.all_changes(before.episodes, (_, was, now) => match (was, now) {
    (some(row), none) | (none, some(row)) => row.developer_id() == user_id
    else => true
  })
}

// Otherwise a developer could supply their artist's approvals along with the episode.
fn starts_unreviewed(row: EpisodeRow) -> Bool { row.for_rules().episode.is_unreviewed() }

fn stays_as_submitted(was: EpisodeRow, now: EpisodeRow) -> Bool {
  (a, b) = (was.for_rules(), now.for_rules())
  was.developer_id() == now.developer_id()
    and was.artist_id == now.artist_id
    and a.label == b.label
    and a.episode.strip == b.episode.strip
    and a.episode.limits == b.episode.limits
}

fn only_artist_reviews(was: EpisodeRow, now: EpisodeRow, user_id: Str) -> Bool {
  (a, b) = (was.for_rules().episode, now.for_rules().episode)
  user_id == was.artist_id
    or (a.approved_cuts == b.approved_cuts
      and a.protected == b.protected
      and a.pins == b.pins
      and a.plan == b.plan)
}

fn only_developer_accepts(was: EpisodeRow, now: EpisodeRow, user_id: Str) -> Bool {
  user_id == was.developer_id() or not now.for_rules().episode.is_accepted
}

fn is_final_once_accepted(was: EpisodeRow, now: EpisodeRow) -> Bool {
  not was.for_rules().episode.is_accepted or now == was
}

// An honest request can break these rules, so they can't be proved. It gets 409 with the message.
fn guard_quotas(before: State, after: State, edit tx: Tx) {
  adds_within_quota =
    all_added(before, after, row => after.items_of(row.developer_id()) <= max_items_per_developer)
  tx.guard_rule(
    "a developer stays within their quota",
    adds_within_quota,
    message: "Your account is full. Delete the episodes that you've finished with.",
  )

  edits_within_ceiling = all_edits(before, after, (_, row) => {
    developer_id = row.developer_id()
    after.items_of(developer_id) <= max(max_items_with_reviews, before.items_of(developer_id))
  })

  tx.guard_rule(
    "reviews don't grow an account past its ceiling",
    edits_within_ceiling,
    message: "The developer's account is full. Ask them to delete some episodes.",
  )
}

fn State.items_of(self, developer_id: Str) -> Size {
  @episodes.sum_by(it => it.items_by_developer, developer_id)
}

// Tests each row that a change has added.
fn all_added(before: State, after: State, rule: fn(EpisodeRow) -> Bool) -> Bool {
  after.episodes.all_changes(before.episodes, (_, was, now) => {
    if was is none and now is some(row) { rule(row) } else { true }
  })
}

// Tests each row that a change has edited, as it was and as it is now.
fn all_edits(before: State, after: State, rule: fn(EpisodeRow, EpisodeRow) -> Bool) -> Bool {
  after.episodes.all_changes(before.episodes, (_, was, now) => {
    if was is some(old_row) and now is some(new_row) { rule(old_row, new_row) } else { true }
  })
}

// The rules have to look inside everyone's rows. A claim in main.stet keeps other code from this.
fn EpisodeRow.for_rules(self) -> read Submission {
  @submission.read(private_rows.read_as(@developer_id())) else panic("an owner can read their row")
}

pub spec fn EpisodeRow.holds(self, submission: Submission) -> Bool {
  identical(@for_rules(), submission)
}
