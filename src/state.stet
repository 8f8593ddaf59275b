// The stored data, and the rules that every change to it has to pass.
import error
import server/saved_state { Tx }
import server/store

pub const max_systems = 50

// Names go into paths and into lists of counts, so they have no punctuation that those use.
pub type SystemName = Text
  where is_system_name(it), "must be 1 to 64 lowercase letters, digits, hyphens or underscores"

fn is_system_name(text: Str) -> Bool {
  1 <= text.size <= 64 and text.bytes.all(byte => byte is 'a'..='z' | '0'..='9' | '-' | '_')
}

pub data System { key_hash: Text }

pub data SystemIndexes { key_hash: store.Index<Text> }

SystemIndexes is store.Indexes<Text, System> {
  fn add_keys(edit self, _name: Text, system: System) { @key_hash.add_unique(system.key_hash) }
}

pub type State {
  pub systems: store.Table<Text, System, store.InMemory, SystemIndexes> = store.Table(),  // by name
}

pub State is store.Tables

pub const database = saved_state.Database<State>.new()

pub const system_role = 0
pub const staff_role = 1

// The id that a system signs in with. The prefix keeps it apart from the names of staff.
pub fn caller_id_of(system: Str) -> Text { "system:{system}" }

pub State is saved_state.Stored {
  fn check_caller(self, user: saved_state.AppUser, _now: Moment) {
    hash = user.key_hash else return
    if @systems.find(it => it.key_hash, hash) is none { fail error.new(401, code: "key_revoked") }
  }

  fn rules(before: State, after: State, edit tx: Tx) {
    State { systems } = after  // A new table won't compile until it's listed here.

    same_keys = systems.all_changes(before.systems, (_, was, now) => was?.key_hash == now?.key_hash)
    tx.guard_rule("only staff give out or revoke keys", same_keys or tx.role == staff_role)
  }
}
