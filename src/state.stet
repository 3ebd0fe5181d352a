// Everything that's saved, and the rules that every change to it has to follow.
import server/saved_state
import server/store
import ./observers { Name, Observer }
import ./refusal { Refusal }

pub const max_observers = 2_000

pub type State { pub observers: store.Table<Name, Observer> = store.Table() }

pub State is store.Tables

pub const database = saved_state.Database<State>.new()

pub State is saved_state.Stored {
  fn rules(before: State, after: State, edit tx: saved_state.Tx) {
    names_are_kept = after.observers.all_changes(
      before.observers,
      (_, was, now) => was is none or was?.key_hash == now?.key_hash,
    )
    tx.guard_rule("a name never passes to someone else", names_are_kept)
  }
}

pub fn State.join(edit self, name: Name, key: Str) {
  if @observers.has(name) { fail Refusal.name_taken }
  if @observers.size() >= max_observers { fail Refusal.island_full }
  @observers.insert(name, Observer(key))
}

// The name has to be that of someone who has signed in.
pub fn State.observer(self, name: Name) -> Observer {
  @observers.get(name) else panic("observers are never removed")
}

pub fn State.edit_observer(edit self, name: Name, make_edit: fn(edit Observer) fails Refusal) {
  var observer = @observer(name)
  make_edit(edit observer)
  @observers.put(name, observer)
}
