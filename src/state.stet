// The stored data, and the rules that every change to it has to pass.
import server/private_rows { Private }
import server/saved_state { Tx }
import server/store
import ./episode { Episode }

pub type Title = Text where 1 <= it.char_count() <= 200

// An episode that a developer has submitted.
pub data Submission { batch: Text, title: Title, episode: Episode }

// The key is the episode's id, and the row's owner is its developer.
pub type State { pub episodes: store.Table<Text, Private<Submission>> = store.Table() }
pub State is store.Tables

pub const database = saved_state.Database<State>.new()

pub State is saved_state.Stored {
  keeps_members = true

  fn rules(before: State, after: State, edit tx: Tx) {
    State { episodes } = after  // A new table won't compile until it's listed here.

    by_developer = episodes.all_old_rows(before.episodes, row => row.owner == tx.user_id)
      and episodes.all_new_values(before.episodes, row => row.owner, id => id == tx.user_id)
    tx.guard_rule("only its developer can change an episode", by_developer)
  }
}
