// The routes with which staff say which systems belong in a recovery set.
part proofs/systems

import codec
import error
import json { Json }
import server/auth
import server/http { Request, Response, Staff }
import server/verbs { Verbs }
import ./current_set { is_recovery_set }
import ./fallback
import ./recovery { Candidate, Member }
import ./restores
import ./state { database, max_systems, State, System, SystemName }

pub fn add_routes(edit router: http.Router<Text>) {
  router.read("GET /systems", list)
  router.write("POST /systems", register)
  router.write("POST /systems/:name/key", replace_key)
  router.write("DELETE /systems/:name", remove)
}

data SystemView is Json { name: Text, backups: Int }
data SystemList is Json { systems: List<SystemView> }

fn list(_: Staff<Text>, request: Request) -> SystemList {
  database.read(request, state => {
    names = state.systems.all().keys()
    SystemList {
      systems: names.map(name => SystemView { name, backups: state.backups.count_under(name) }),
    }
  })
}

data Named is Json { name: SystemName }

fn register(caller: Staff<Text>, request: Request, new: Named) -> Response {
  key = auth.new_token()
  database.write(request, caller, (state, _) => {
    claim identical(state.backups, old state.backups)

    // The set is still there, with the same backups.
    claim if (old state).is_valid() and current_set.of(old state) is :found(was) {
      current_set.of(state) is :found(now) and has_backups_of(now, was) and has_backups_of(was, now)
    }

    // An open restore has no limit for it.
    if state.open_restore() is some(number) { return restores.still_open(number) }

    if state.systems.has(new.name) {
      fail error.conflict("a system has that name already", code: "name_taken")
    }

    if state.systems.size() >= max_systems {
      fail error.conflict("the vault has as many systems as it can hold", code: "too_many_systems")
    }

    state.systems.insert(new.name, System { key_hash: codec.hex(key.hash) })
    proof set_is_kept(old state, state, new.name)
    http.json_of(201, new).with_token("key", key)
  })
}

// Nothing more is stored under the old key, even by an upload that's under way.
fn replace_key(caller: Staff<Text>, request: Request, name: SystemName) -> Response {
  key = auth.new_token()
  database.write(request, caller, (state, _) => {
    claim identical(state.backups, old state.backups)

    if not state.systems.update(name, system => { system.key_hash = codec.hex(key.hash) }) {
      fail error.not_found()
    }

    http.json_of(200, Named { name }).with_token("key", key)
  })
}

// A system that was registered by mistake never uploads, so it's awaiting until it's removed.
fn remove(caller: Staff<Text>, request: Request, name: Str) -> Response {
  database.write(request, caller, (state, _) => {
    claim identical(state.backups, old state.backups)

    if not state.systems.has(name) { fail error.not_found() }
    if state.is_in_use(name) {
      fail error.conflict("it has uploaded, or another system's backup names it", code: "in_use")
    }

    // An open restore lists it as awaiting.
    if state.open_restore() is some(number) { return restores.still_open(number) }

    state.systems.remove(name)
    http.empty(204)
  })
}

spec fn has_backups_of(set: [Member], other: [Member]) -> Bool {
  every theirs in other {
    theirs.is_blank() or any member in set {
      member.system == theirs.system and member.backup.number == theirs.backup.number
    }
  }
}
