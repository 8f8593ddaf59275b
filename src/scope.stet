// Which backups a set may be chosen from, and which systems are awaiting in it.
//
// To be awaiting is to stand at `blank_number`, before any backup. That's the number of such a
// system's place in a set (`Candidate.blank`), and so it's also what a restore saves as that
// system's limit, and what finishing the restore undoes everything after (`System.is_awaiting`). A
// search needn't know which of those applies, since it asks its Scope.
import ./state { State }

// Real backups start at 1.
pub const blank_number = 0

pub type Scope =
  | current                           // the vault as it is now
  | restore(at_most: Map<Text, Int>)  // an open restore, with the limits that it saved

// In a restore that goes by its limits alone, whatever the system has uploaded since.
pub fn Scope.is_awaiting(self, state: State, system: Str) -> Bool {
  claim result == @has_awaiting(state, system)

  match self {
    :current => state.systems.read(system, row => row.is_awaiting()) else true
    :restore(at_most) => at_most.get(system) == blank_number
  }
}

// The highest number that the system's backup may have. It's none if the restore doesn't know it.
pub fn Scope.limit_for(self, system: Str) -> Int? {
  match self {
    :current => Int.max_value()
    :restore(at_most) => at_most.get(system)
  }
}

pub spec fn Scope.has_awaiting(self, state: State, system: Str) -> Bool {
  match self {
    :current => state.has_awaiting(system)
    :restore(at_most) => at_most.get(system) == 0
  }
}

pub spec fn Scope.allows(self, system: Str, number: Int) -> Bool {
  match self {
    :current => true
    :restore(at_most) => at_most.get(system) is some(highest) and number <= highest
  }
}
