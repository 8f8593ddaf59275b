// The promises in README.md that aren't about one call of one function, and so can't be claims on
// it. Nothing here runs. privacy.stet has one more, and proofs/ has only steps on the way to
// others.
import ./current_set
import ./fallback
import ./recovery { Member }
import ./report { is_report_on, Report }
import ./restores { has_finished }
import ./scope { Scope }
import ./state { State }

// `State.rules` shows that every change keeps it so.
pub proof fn new_state_is_valid() { claim State {}.is_valid() }

// `State.rules` shows that every change keeps the history, and that no system comes or goes while a
// restore is open.
pub proof fn set_never_gets_newer(
  before: State,
  after: State,
  number: Int,
  at_most: Map<Text, Int>,
) {
  require before.is_valid(), after.keeps_history_of(before)
  require before.restores.row(number) is some(:open(saved)) and identical(saved, at_most)
  require after.systems.entries().map(entry => entry.0)
    == before.systems.entries().map(entry => entry.0)
  claim if current_set.of(after, :restore(at_most)) is :found(later) {
    current_set.of(before, :restore(at_most)) is :found(earlier)
      and fallback.is_no_newer(later, earlier)
  }
}

// `members` and `awaiting` are as a finished restore records them, or as any reply shows them.
pub proof fn each_system_is_listed_once(
  state: State,
  set: [Member],
  scope: Scope,
  members: [Text],
  awaiting: [Text],
) {
  require state.is_valid(), current_set.is_recovery_set(state, set, scope)
  require members == set.filter(member => not member.is_blank()).map(member => member.system),
    current_set.are_awaiting_in(awaiting, set)
  claim lists_each_once(state, scope, members, awaiting)

  // No member remembers a message from a system that has no backup to have sent it.
  claim every member in set {
    every name in awaiting { member.backup.counts.received_from(name) == 0 }
  }

  current_set.has_every_system(state, set, scope)
  prove every member in set {
    member.is_blank() == scope.has_awaiting(state, member.system)
  }
}

// That goes for /recovery-set and for an open restore.
pub proof fn report_lists_each_system_once(
  report: Report,
  state: State,
  set: [Member],
  scope: Scope,
) {
  require state.is_valid(),
    current_set.is_recovery_set(state, set, scope),
    is_report_on(report, state, set)

  spec members = report.members.map(member => member.system)
  claim lists_each_once(state, scope, members, report.awaiting)

  each_system_is_listed_once(state, set, scope, members, report.awaiting)
}

// And it goes for what a finished restore records.
pub proof fn record_lists_each_system_once(
  before: State,
  after: State,
  number: Int,
  set: [Member],
  scope: Scope,
) {
  require before.is_valid(),
    current_set.is_recovery_set(before, set, scope),
    has_finished(before, after, number, set)
  claim after.restores.row(number) is some(:finished(restored))
    and lists_each_once(
      before,
      scope,
      restored.members.map(member => member.system),
      restored.awaiting,
    )

  if after.restores.row(number) is some(:finished(restored)) {
    each_system_is_listed_once(
      before,
      set,
      scope,
      restored.members.map(member => member.system),
      restored.awaiting,
    )
  }
}

// Each registered system is in just one of the lists, and no other system is in either.
spec fn lists_each_once(state: State, scope: Scope, members: [Text], awaiting: [Text]) -> Bool {
  every name: Text {
    is_registered = state.systems.row(name) is not none
    members.has(name) == (is_registered and not scope.has_awaiting(state, name))
      and awaiting.has(name) == (is_registered and scope.has_awaiting(state, name))
  }
}
