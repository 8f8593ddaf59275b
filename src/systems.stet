// The routes with which staff say which systems belong in a recovery set.
import codec
import error
import json { Json }
import server/auth
import server/http { Request, Response, Staff }
import server/verbs { Verbs }
import ./state { database, max_systems, System, SystemName }

pub fn add_routes(edit router: http.Router<Text>) { router.write("POST /systems", register) }

data Named is Json { name: SystemName }

fn register(caller: Staff<Text>, request: Request, new: Named) -> Response {
  key = auth.new_token()
  database.write(request, caller, (state, _) => {
    if state.systems.has(new.name) {
      fail error.conflict("a system has that name already", code: "name_taken")
    }

    if state.systems.size() >= max_systems {
      fail error.conflict("the vault has as many systems as it can hold", code: "too_many_systems")
    }

    state.systems.insert(new.name, System { key_hash: codec.hex(key.hash) })
    http.json_of(201, new).with_token("key", key)
  })
}
