// The stored data, and the rules that every change to it has to follow.
import server/saved_state
import server/store
import ./layout { Layout }
import ./rejection { Rejection }
import ./units { Name }

const max_texts = 100_000

pub type State { texts: store.Table<Name, Layout> = store.Table(max_rows: max_texts) }

pub State is store.Tables

pub const database = saved_state.Database<State>.new()

pub State is saved_state.Stored {
  fn rules(before: State, after: State, edit tx: saved_state.Tx) {
    tx.guard_rule("a text never changes", after.texts.all_old_rows(before.texts, _ => false))
  }
}

// Adding the same text again does nothing, so an experiment can send its texts at every start.
pub fn State.add_text(edit self, name: Name, layout: Layout) fails Rejection {
  if @texts.get(name) is some(known) {
    if known != layout { fail :exists }
    return
  }

  if @texts.size() >= max_texts { fail :full }
  @texts.insert(name, layout)
}
