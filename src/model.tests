// Runs the real server beside a model that's written from SPEC.md, and calls none of the server's
// code. Three systems exchange numbered messages, and the model tries every combination of backups.
import random
import server/scenarios { Reply, TestClient, kill, start }
import ./main
import ./scene { chosen, mark_damaged, named_in, prune, register, staff, staff_setting, upload }

const names = ["a", "b", "c"]

// Both are indexed by the other system's position in `names`.
data Tally { sent: [Int; 3] = [0; 3], received: [Int; 3] = [0; 3] }

data Saved { number: Int, tally: Tally, is_damaged: Bool = false }

data Site { client: TestClient, live: Tally = Tally {}, saved: List<Saved> = [], uploads: Int = 0 }

fn consistent_sets(sites: [Site]) -> List<[Saved; 3]> {
  var sets = List<[Saved; 3]>()
  for a in sites[0].saved {
    for b in sites[1].saved {
      for c in sites[2].saved {
        set = [a, b, c]
        if set.all(saved => not saved.is_damaged) and has_no_orphans(set) { sets.push(set) }
      }
    }
  }

  sets
}

fn has_no_orphans(set: [Saved]) -> Bool {
  for from in 0..3 {
    for to in 0..3 {
      if set[to].tally.received[from] > set[from].tally.sent[to] { return false }
    }
  }

  true
}

// Each system's newest backup that's in any consistent set.
fn best_set(sites: [Site]) -> List<Saved>? { newest_of(consistent_sets(sites)) }

fn newest_of(sets: [[Saved; 3]]) -> List<Saved>? {
  var best = List<Saved>()
  for at in 0..3 { best.push((try sets.max_by(set => set[at].number))[at]) }
  best
}

// A system takes an older backup if any consistent set has one for it, and any other stays.
fn step_back(sites: [Site], from: [Saved]) -> List<Saved> {
  sets = consistent_sets(sites)
  var fitting = copy sets
  for at, saved in from {
    if sets.any(set => set[at].number < saved.number) {
      fitting.retain(set => set[at].number < saved.number)
    } else {
      fitting.retain(set => set[at].number == saved.number)
    }
  }

  newest_of(fitting) else panic("no set is a step back")
}

// For each system, the sound backups that no message rules out. One is ruled out if it has received
// more than all of those that a sender has left. This stops short of a system's oldest.
fn not_ruled_out(sites: [Site]) -> List<List<Saved>> {
  var left = sites.map(site => site.saved.filter(saved => not saved.is_damaged))
  for _ in 0..sites.sum(site => site.saved.size) {
    for to in 0..3 {
      for from in 0..3 {
        if left[to].size > 1 and is_ahead(left, to, left[to].size - 1, from) { _ = left[to].pop() }
      }
    }
  }

  left
}

fn is_ahead(left: [List<Saved>], to: Int, at: Int, from: Int) -> Bool {
  left[from].all(theirs => theirs.tally.sent[to] < left[to][at].tally.received[from])
}

fn expect_right_system_named(sites: [Site], report: Reply) {
  named = position_of(report.text_at("system"))
  if sites.any(site => site.saved.all(saved => saved.is_damaged)) {
    expect sites[named].saved.all(saved => saved.is_damaged)
  } else {
    expect is_ahead(not_ruled_out(sites), named, 0, position_of(report.text_at("sender")))
  }
}

fn position_of(name: Str) -> Int { names.find(name) else panic("the reply names no system") }

fn expect_report_to_match(sites: [Site]) {
  report = staff().get("/recovery-set")
  best = best_set(sites) else {
    expect report.status() == 409
    return expect_right_system_named(sites, report)
  }

  expect named_in(report, "members") == "a {best[0].number}, b {best[1].number}, c {best[2].number}"

  for at, saved in best {
    download = staff().get(report.text_at("members.{at}.download"))
    expect download.body == contents_of(names[at], saved.number)
  }

  var newer = List<Text>()
  for at, site in sites {
    for saved in site.saved {
      if saved.number > best[at].number and not saved.is_damaged {
        newer.push("{names[at]} {saved.number}")
      }
    }
  }

  expect named_in(report, "stepped_over") == newer.join(", ")

  var in_flight = List<Text>(), resent = List<Text>()
  for from in 0..3 {
    for to in 0..3 {
      for message in 1..=best[from].tally.sent[to] {
        if message > best[to].tally.received[from] {
          in_flight.push("{names[from]}{names[to]}{message}")
        }
      }
    }
  }

  for at in 0..report.int_at("resend.size") {
    pair = report.text_at("resend.{at}.from") + report.text_at("resend.{at}.to")
    for message in report.int_at("resend.{at}.first")..=report.int_at("resend.{at}.last") {
      resent.push("{pair}{message}")
    }
  }

  expect resent == in_flight
}

fn listed(counts: [Int]) -> Text {
  var entries = List<Text>()
  for at, count in counts {
    if count > 0 { entries.push("{names[at]}:{count}") }
  }

  entries.join(",")
}

fn contents_of(system: Str, number: Int) -> Text { "backup {number} of {system}" }

fn back_up(edit site: Site) {
  site.uploads += 1
  contents = contents_of(site.client.name, site.uploads)
  reply = upload(site.client, listed(site.live.sent), listed(site.live.received), contents)
  expect reply.int_at("number") == site.uploads
  site.saved.push(Saved { number: site.uploads, tally: site.live })
}

fn exchange_messages(edit sites: List<Site>, edit rng: random.Rng) {
  for _ in 0..rng.below(3) {
    from = rng.below(3)
    to = (from + 1 + rng.below(2)) % 3
    sites[from].live.sent[to] += 1 + rng.below(2)
    if rng.below(3) > 0 {
      sites[to].live.received[from] = sites[from].live.sent[to] - rng.below(2)
    }
  }
}

fn prune_both(edit sites: List<Site>, keep: Int) {
  best = best_set(sites)
  var last_step = copy best
  for _ in 0..keep { last_step = last_step.map(set => step_back(sites, set)) }

  reply = prune(keep)
  expect reply.status() == 200 and reply.json_at("more") == "false"
  var removed = List<Text>()
  for at in 0..3 {
    stored = copy sites[at].saved
    sites[at].saved.retain(saved => not saved.is_damaged)
    if keep >= 1 and sites[at].saved.is_empty() and stored.last() is some(newest) {
      sites[at].saved.push(newest)
    }

    if best is some(set) and last_step is some(earliest) {
      while sites[at].saved.count(saved => saved.number < set[at].number) > keep
          and sites[at].saved[0].number < earliest[at].number {
        _ = sites[at].saved.remove(0)
      }
    }

    for saved in stored {
      if not sites[at].saved.has(saved) { removed.push("{names[at]} {saved.number}") }
    }

    left = sites[at].saved.reversed().map(saved => "{names[at]} {saved.number}").join(", ")
    expect named_in(staff().get("/systems/{names[at]}/backups"), "backups") == left
  }

  expect scene.names_in(reply, "removed").sorted() == removed.sorted()
  expect best_set(sites) == best
}

test "the server agrees with the model after every step" with scenarios {
  set_time_limit(5m)
  var rng = random.new(each(0..24))
  scenarios.run(main.main, settings: [staff_setting], () => {
    var sites = names.map(name => Site { client: register(name) })
    for _ in 0..40 {
      exchange_messages(edit sites, edit rng)
      at = rng.below(3)
      match rng.below(20) {
        0..=14 => back_up(edit sites[at])
        15 | 16 => if not sites[at].saved.is_empty() {
          edit saved = sites[at].saved[rng.below(sites[at].saved.size)]
          saved.is_damaged = true
          expect mark_damaged(names[at], saved.number).status() == 200
        }
        17 | 18 => prune_both(edit sites, rng.below(3))
        else => {
          kill()
          start([])
        }
      }

      expect_report_to_match(sites)
    }
  })
}
