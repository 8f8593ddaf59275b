// Which backups a set may be chosen from, and which systems are awaiting in it.
//
// An awaiting system stands at `blank_number`, which comes before any backup. Its place in a set
// has that number (`Candidate.blank`). So a restore saves that as its limit, and finishing undoes
// every number after it, which is how `System.is_awaiting` knows. The search asks only its Scope.
import ./state { State }

// Real backups start at 1.
pub const blank_number = 0

pub type Scope =
  | current                           // the vault as it is now
  | restore(at_most: Map<Text, Int>)  // an open restore, with the limits that it saved

// A restore goes by its limits alone, whatever the system has uploaded since.
pub fn Scope.is_awaiting(self, state: State, system: Str) -> Bool {
  claim result == @has_awaiting(state, system)

  match self {
    :current => state.systems.read(system, row => row.is_awaiting()) else true
    :restore(at_most) => at_most.get(system) == blank_number
  }
}

// The highest number that the system's backup may have. It's none if a restore has no limit for it.
pub fn Scope.limit_for(self, system: Str) -> Int? {
  match self {
    :current => Int.max_value()
    :restore(at_most) => at_most.get(system)
  }
}

pub spec fn Scope.has_awaiting(self, state: State, system: Str) -> Bool {
  match self {
    :current => state.has_awaiting(system)
    :restore(at_most) => at_most.get(system) == 0
  }
}

pub spec fn Scope.allows(self, system: Str, number: Int) -> Bool {
  match self {
    :current => true
    :restore(at_most) => at_most.get(system) is some(highest) and number <= highest
  }
}
