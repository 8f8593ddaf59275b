// The recovery set of the stored backups. It's worked out each time and never saved, so it can't be
// out of date.
import ./recovery { Candidate, History, Member }
import ./state { State }

pub type Verdict =
  | found(List<Member>)  // in the order of the systems' names
  | no_backup(system: Text)
  | ran_out(receiver: Text, sender: Text)

// It's empty if there's no set.
pub fn Verdict.members(self) -> List<Member> {
  if self is :found(members) { members } else { [] }
}

pub fn of(state: State) -> Verdict {
  histories = state.systems.all().keys().map(system => history_of(state, system))
  match recovery.newest_consistent(histories) {
    :found(choice) => :found(List.filled_by(histories.size, at => {
      Member { system: histories[at].system, backup: histories[at].backups[choice[at]] }
    }))
    :no_backup(system) => :no_backup(histories[system].system)
    :ran_out(receiver, sender) => :ran_out(histories[receiver].system, histories[sender].system)
  }
}

fn history_of(state: State, system: Str) -> History {
  var backups = List<Candidate>()
  for row in state.backups.all().under(system) {
    if row.value().is_damaged { continue }
    backups.push(Candidate { number: row.key().1, counts: row.value().counts })
  }

  History { system, backups }
}
