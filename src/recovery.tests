import ./counts { Count }

// The history of a system that talks to one peer. Each backup is a pair: sent, and received.
fn talking(system: Str, peer: Str, backups: [(Count, Count)]) -> History {
  var history = History { system, backups: [] }
  for at, (sent_count, received_count) in backups {
    counts = Counts {
      sent: Map.of_pairs([(copy peer, sent_count)]),
      received: Map.of_pairs([(copy peer, received_count)]),
    }

    history.backups.push(Candidate { number: at + 1, counts: Frozen.of(counts) })
  }

  history
}

fn search(a: [(Count, Count)], b: [(Count, Count)]) -> Outcome {
  newest_consistent([talking("a", "b", a), talking("b", "a", b)])
}

test "the newest backups are chosen if they agree, even with nothing to spare" {
  expect search([(1, 0), (5, 2)], [(0, 0), (2, 5)]) == :found([1, 1])
}

test "a system that remembers an unsent message steps back, and no further than it has to" {
  expect search([(5, 0)], [(0, 1), (0, 5), (0, 6), (0, 9)]) == :found([0, 1])
}

test "of backups with the same counts, the newest is chosen" {
  expect search([(5, 0), (5, 0)], [(0, 5), (0, 5), (0, 6)]) == :found([1, 1])
}

test "one step back can force the next, all the way to the start" {
  expect search([(0, 0), (1, 1), (2, 2)], [(0, 0), (0, 1), (1, 2)]) == :found([0, 0])
}

test "there's no set if a system has no backup, or none that's old enough" {
  expect search([(1, 0)], []) == :no_backup(1)
  expect search([(1, 0)], [(0, 2), (0, 3)]) == :ran_out(1, 0)
}

test "with no systems, the set is empty" { expect newest_consistent([]) == :found([]) }

test "counts may be as large as an Int" {
  most = Int.max_value()
  expect search([(most - 1, 0)], [(0, most - 1), (0, most)]) == :found([0, 0])
}
