// The search goes by positions in histories, and the claims by stored backups. These lemmas carry
// facts from one to the other.
part of current_set

pub proof fn counts_grow(state: State, histories: [History], scope: Scope) {
  require are_histories_of(state, histories, scope)
  claim if state.counts_never_shrink() { recovery.receipts_never_shrink(histories) }
  claim if state.counts_never_shrink() { recovery.sends_never_shrink(histories) }
}

// Where each member is in its system's history.
pub spec fn positions(histories: [History], members: [Member]) -> [Size] {
  range_list(0, min(histories.size, members.size)).map(at => {
    histories[at].backups.find_where(backup => backup.number == members[at].backup.number) else 0
  })
}

pub proof fn sets_are_choices(state: State, histories: [History], scope: Scope) {
  require are_histories_of(state, histories, scope)
  claim every set: List<Member> {
    if is_recovery_set(state, set, scope) {
      is_at(histories, positions(histories, set), set)
        and recovery.is_consistent(histories, positions(histories, set))
    }
  } by {
    if is_recovery_set(state, set, scope) {
      set_is_choice(state, histories, positions(histories, set), set, scope)
    }
  }
}

pub proof fn set_is_choice(
  state: State,
  histories: [History],
  choice: [Size],
  set: [Member],
  scope: Scope,
) {
  require are_histories_of(state, histories, scope), is_at(histories, choice, set)
  claim is_recovery_set(state, set, scope) == recovery.is_consistent(histories, choice)

  names_are_distinct(state, histories.map(history => history.system))
}

pub proof fn has_every_system(state: State, set: [Member], scope: Scope) {
  require is_recovery_set(state, set, scope)
  claim every name: Text {
    (state.systems.row(name) is not none) == any member in set { member.system == name }
  }
}

pub proof fn names_are_distinct(state: State, names: [Text]) {
  require names == state.systems.entries().map(entry => entry.0)
  claim every j in 0..names.size {
    every i in 0..j { names[i] != names[j] }
  }
}
