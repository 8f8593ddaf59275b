// Runs the real server beside a model that's written from SPEC.md and NOTES.md, and calls none of
// the server's code. Three systems exchange numbered messages, and the model tries every
// combination of backups.
import json
import random
import server/scenarios { Reply, TestClient, kill, move_clock, start }
import ./scene {
  chosen, mark_damaged, named_in, prune, refusal, register, staff, with_server, upload,
}

const names = ["a", "b", "c"]

// Both are indexed by the other system's position in `names`.
data Tally { sent: [Int; 3] = [0; 3], received: [Int; 3] = [0; 3] }

data Saved {
  number: Int,
  tally: Tally,
  day: Int = 0,
  is_damaged: Bool = false,
  is_undone: Bool = false,
}

fn Saved.is_sound(self) -> Bool { not @is_damaged and not @is_undone }

data Site {
  client: TestClient,
  live: Tally = Tally {},
  saved: List<Saved> = [],
  uploads: Int = 0,
  is_awaiting: Bool = true,
}

// A system that's awaiting could only start again from nothing.
const nothing = Saved { number: 0, tally: Tally {} }

fn Site.choices(self) -> List<Saved> {
  if @is_awaiting { [nothing] } else { @saved }
}

fn consistent_sets(sites: [Site]) -> List<[Saved; 3]> {
  var sets = List<[Saved; 3]>()
  for a in sites[0].choices() {
    for b in sites[1].choices() {
      for c in sites[2].choices() {
        set = [a, b, c]
        if set.all(saved => saved.is_sound()) and has_no_orphans(set) { sets.push(set) }
      }
    }
  }

  sets
}

fn has_no_orphans(set: [Saved]) -> Bool {
  for from in 0..3 {
    for to in 0..3 {
      if set[to].tally.received[from] > set[from].tally.sent[to] { return false }
    }
  }

  true
}

// Each system's newest backup that's in any consistent set.
fn best_set(sites: [Site]) -> List<Saved>? { newest_of(consistent_sets(sites)) }

fn newest_of(sets: [[Saved; 3]]) -> List<Saved>? {
  var best = List<Saved>()
  for at in 0..3 { best.push((try sets.max_by(set => set[at].number))[at]) }
  best
}

// A system takes an older backup if any consistent set has one for it, and any other stays.
fn step_back(sites: [Site], from: [Saved]) -> List<Saved> {
  sets = consistent_sets(sites)
  var fitting = copy sets
  for at, saved in from {
    if sets.any(set => set[at].number < saved.number) {
      fitting.retain(set => set[at].number < saved.number)
    } else {
      fitting.retain(set => set[at].number == saved.number)
    }
  }

  newest_of(fitting) else panic("no set is a step back")
}

// For each system, the sound backups that no message rules out. One is ruled out if it has received
// more than all of those that a sender has left. This stops short of a system's oldest.
fn not_ruled_out(sites: [Site]) -> List<List<Saved>> {
  var left = sites.map(site => site.choices().filter(saved => saved.is_sound()))
  for _ in 0..sites.sum(site => site.saved.size) {
    for to in 0..3 {
      for from in 0..3 {
        if left[to].size > 1 and is_ahead(left, to, left[to].size - 1, from) { _ = left[to].pop() }
      }
    }
  }

  left
}

fn is_ahead(left: [List<Saved>], to: Int, at: Int, from: Int) -> Bool {
  left[from].all(theirs => theirs.tally.sent[to] < left[to][at].tally.received[from])
}

fn expect_right_system_named(sites: [Site], report: Reply) {
  named = position_of(report.text_at("system"))
  if sites.any(site => site.choices().all(saved => not saved.is_sound())) {
    expect sites[named].choices().all(saved => not saved.is_sound())
  } else {
    expect is_ahead(not_ruled_out(sites), named, 0, position_of(report.text_at("sender")))
  }
}

fn position_of(name: Str) -> Int { names.find(name) else panic("the reply names no system") }

fn expect_report_to_match(sites: [Site]) {
  report = staff().get("/recovery-set")
  best = best_set(sites) else {
    expect report.status() == 409
    return expect_right_system_named(sites, report)
  }

  expect_set(sites, best, report)
}

fn members_of(set: [Saved]) -> List<(Text, Int)> {
  List.filled_by(3, at => (Text(names[at]), set[at].number)).filter(member => member.1 > 0)
}

fn expect_systems(set: [Saved], report: Reply) {
  awaiting = names.filter(name => set[position_of(name)] == nothing).map(name => Text(name))
  expect report.json_at("awaiting") == json.encode(awaiting)
  expect scene.names_in(report, "members")
    == members_of(set).map(((name, number)) => "{name} {number}")
}

fn expect_set(sites: [Site], best: [Saved], report: Reply) {
  expect_systems(best, report)
  for at, (name, number) in members_of(best) {
    expect staff().get(report.text_at("members.{at}.download")).body == contents_of(name, number)
  }

  var newer = List<Text>()
  for at, site in sites {
    for saved in site.saved {
      if saved.number > best[at].number and saved.is_sound() {
        newer.push("{names[at]} {saved.number}")
      }
    }
  }

  expect named_in(report, "stepped_over") == newer.join(", ")
  expect_ranges(best, report)
}

fn expect_ranges(best: [Saved], report: Reply) {
  var in_flight = List<Text>(), resent = List<Text>()
  for from in 0..3 {
    for to in 0..3 {
      for message in 1..=best[from].tally.sent[to] {
        if message > best[to].tally.received[from] {
          in_flight.push("{names[from]}{names[to]}{message}")
        }
      }
    }
  }

  for at in 0..report.int_at("resend.size") {
    pair = report.text_at("resend.{at}.from") + report.text_at("resend.{at}.to")
    for message in report.int_at("resend.{at}.first")..=report.int_at("resend.{at}.last") {
      resent.push("{pair}{message}")
    }
  }

  expect resent == in_flight
}

fn listed(counts: [Int]) -> Text {
  var entries = List<Text>()
  for at, count in counts {
    if count > 0 { entries.push("{names[at]}:{count}") }
  }

  entries.join(",")
}

fn contents_of(system: Str, number: Int) -> Text { "backup {number} of {system}" }

fn back_up(edit site: Site, restore: Int = 0, today: Int = 0) {
  site.uploads += 1
  site.is_awaiting = false
  contents = contents_of(site.client.name, site.uploads)
  (sent, received) = (listed(site.live.sent), listed(site.live.received))
  given: Int? = if restore == 0 { none } else { restore }
  reply = upload(site.client, sent, received, contents, restore: given)
  expect reply.int_at("number") == site.uploads
  site.saved.push(Saved { number: site.uploads, tally: site.live, day: today })
}

fn mark_any(edit site: Site, edit rng: random.Rng) {
  if site.saved.is_empty() { return }
  edit saved = site.saved[rng.below(site.saved.size)]
  saved.is_damaged = true
  expect mark_damaged(site.client.name, saved.number).status() == 200
}

fn exchange_messages(edit sites: List<Site>, edit rng: random.Rng) {
  for _ in 0..rng.below(3) {
    from = rng.below(3)
    to = (from + 1 + rng.below(2)) % 3
    sites[from].live.sent[to] += 1 + rng.below(2)
    if rng.below(3) > 0 {
      sites[to].live.received[from] = sites[from].live.sent[to] - rng.below(2)
    }
  }
}

// The vault's clock moves by whole days, and pruning keeps the backups from the last `days` of
// them.
data Recent { days: Int = 0, today: Int = 0 }

// It's half a day short, so that the moments which requests take make no difference.
fn Recent.seconds(self) -> Int {
  if @days == 0 { 0 } else { @days * 86_400 - 43_200 }
}

fn Recent.has(self, saved: Saved) -> Bool { @days > 0 and saved.day > @today - @days }

fn prune_both(edit sites: List<Site>, keep: Int, undone: Bool = false, recent: Recent = Recent {}) {
  best = best_set(sites)
  var last_step = copy best
  for _ in 0..keep { last_step = last_step.map(set => step_back(sites, set)) }

  reply = prune(keep, recent.seconds(), undone)
  expect reply.status() == 200 and reply.json_at("more") == "false"
  var removed = List<Text>()
  for at in 0..3 {
    stored = copy sites[at].saved
    var sound = stored.filter(saved => saved.is_sound())
    var damaged = stored.filter(saved => saved.is_damaged or (undone and saved.is_undone))
    if keep >= 1 and sound.is_empty() { damaged.clear() }
    sites[at].saved.retain(saved => not damaged.has(saved))

    if best is some(set) and last_step is some(earliest) {
      while sound.count(saved => saved.number < set[at].number) > keep
          and sound[0].number < earliest[at].number {
        oldest = sound.remove(0)
        if not recent.has(oldest) { sites[at].saved.retain(saved => saved != oldest) }
      }
    }

    for saved in stored {
      if not sites[at].saved.has(saved) { removed.push("{names[at]} {saved.number}") }
    }

    left = sites[at].saved.reversed().map(saved => "{names[at]} {saved.number}").join(", ")
    expect named_in(staff().get("/systems/{names[at]}/backups"), "backups") == left
  }

  expect scene.names_in(reply, "removed").sorted() == removed.sorted()
  expect best_set(sites) == best
}

test "the server agrees with the model after every step" with scenarios {
  set_time_limit(5m)
  var rng = random.new(each(0..24))
  with_server(() => {
    var sites = names.map(name => Site { client: register(name) })
    for _ in 0..40 {
      exchange_messages(edit sites, edit rng)
      at = rng.below(3)
      match rng.below(20) {
        0..=14 => back_up(edit sites[at])
        15 | 16 => mark_any(edit sites[at], edit rng)
        17 | 18 => prune_both(edit sites, rng.below(3))
        else => {
          kill()
          start([])
        }
      }

      expect_report_to_match(sites)
    }
  })
}

// `held` is the open restore's set, which is none if it has run out of them.
data Restores {
  count: Int = 0,
  is_open: Bool = false,
  held: List<Saved>? = none,
  last_finished: Int = 0,
  finished: List<(Int, List<Saved>)> = [],
}

fn newest_up_to(sites: [Site], limits: [Int]) -> List<Saved>? {
  // A system whose limit is 0 is awaiting, whatever it has uploaded.
  var then = copy sites
  for at, limit in limits {
    if limit == 0 { then[at].is_awaiting = true }
  }

  var sets = consistent_sets(then)
  for at, limit in limits { sets.retain(set => set[at].number <= limit) }
  newest_of(sets)
}

fn Restores.open(edit self, sites: [Site], edit rng: random.Rng) {
  var limits = List.filled(3, Int.max_value()), at_most = Map<Text, Int>()
  for at, site in sites {
    if rng.below(3) > 0 { continue }
    limits[at] = if rng.below(4) == 0 { 0 } else { max(site.uploads + 1 - rng.below(4), 1) }
    at_most[names[at]] = limits[at]
  }

  reply = scene.open_restore("\{\"at_most\":{json.encode(at_most)}}")
  best = newest_up_to(sites, limits) else {
    expect refusal(reply) == "409 no_recovery_set"
    return
  }

  @count += 1
  expect reply.int_at("number") == @count
  expect_set(sites, best, reply)
  @is_open = true
  @held = best
}

// The systems go back to their members, and carry on from there with different messages.
fn Restores.finish(edit self, edit sites: List<Site>) {
  held = @held else {
    expect refusal(scene.finish_restore(@count, `{}`)) == "409 no_recovery_set"
    return
  }

  members = json.encode(Map.of_pairs(members_of(held)))
  expect scene.finish_restore(@count, members).status() == 200
  for at, member in held {
    edit site = sites[at]

    // A backup that was taken just before is still on its way.
    (sent, received) = (listed(site.live.sent), listed(site.live.received))
    late = upload(site.client, sent, received, restore: @last_finished)
    expect refusal(late) == "409 wrong_restore"

    site.live = member.tally
    site.is_awaiting = member == nothing
    for edit saved in site.saved {
      if saved.number > member.number { saved.is_undone = true }
    }
  }

  expect_set(sites, held, staff().get("/recovery-set"))
  @finished.push((@count, held))
  @last_finished = @count
  @is_open = false
}

fn Restores.expect_to_match(edit self, sites: [Site]) {
  for at, site in sites {
    undone = site.saved.filter(saved => saved.is_undone)
    expect scene.undone(names[at]) == undone.map(saved => "{names[at]} {saved.number}").join(", ")
  }

  if not @is_open { return }

  // A mark moves it to the newest consistent set that's no newer for any system.
  if @held is some(held) { @held = newest_up_to(sites, held.map(saved => saved.number)) }
  match @held {
    some(held) => expect_set(sites, held, scene.show_restore(@count))
    none => expect refusal(scene.show_restore(@count)) == "409 no_recovery_set"
  }
}

test "the server agrees with the model through restores" with scenarios {
  set_time_limit(5m)
  var rng = random.new(each(0..24))
  is_b_late = each(false, true)
  with_server(() => {
    var sites = names.map(name => Site { client: register(name) }), restores = Restores {}
    for at, edit site in sites {
      if not (is_b_late and at == 1) { back_up(edit site) }
    }

    var today = 0
    for step in 0..60 {
      if rng.below(8) == 0 {
        days = [-1, 1, 1, 2][rng.below(4)]
        move_clock(24h * days)
        today += days
      }

      exchange_messages(edit sites, edit rng)
      at = rng.below(3)
      match (rng.below(20), restores.is_open) {
        (0..=10, _) if is_b_late and at == 1 and step < 25 => {}
        (0..=10, _) => back_up(edit sites[at], restores.last_finished, today)
        (11 | 12, _) => mark_any(edit sites[at], edit rng)
        (13..=15, false) => restores.open(sites, edit rng)
        (16..=18, false) => {
          recent = Recent { days: max(rng.below(5) - 1, 0), today }
          prune_both(edit sites, rng.below(3), undone: rng.below(2) == 0, recent)
        }
        (13..=16, true) => restores.finish(edit sites)
        (17, true) => {
          expect scene.cancel_restore(restores.count).status() == 200
          restores.is_open = false
        }
        (18, true) => expect refusal(prune(0)) == "409 restore_open"
        else => {
          kill()
          start([])
        }
      }

      expect_report_to_match(sites)
      restores.expect_to_match(sites)
    }

    for (number, set) in restores.finished {
      shown = scene.show_restore(number)
      expect_systems(set, shown)
      expect_ranges(set, shown)
    }
  })
}
