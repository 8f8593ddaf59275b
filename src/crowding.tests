// Every open request holds a connection, and perhaps a file, out of a supply that all callers
// share. A scene has no such limit to run into, so these count the requests. test/crowding.py runs
// into it.
import tasks
import server/scenarios { TestClient, anonymous, fill_in_path, served_routes, wait }
import ./scene { register, staff, with_server, upload }

with scenarios

fn slow(client: TestClient) -> TestClient { client.with_slow_body(10s) }

// Sends a dozen slow requests at once, and counts those that the server keeps waiting for.
fn count_held(client: TestClient, method: Str, path: Str) -> Int {
  began = Clock.monotonic()
  waits = tasks.map_index(12, _ => {
    _ = slow(client).call(method, "{path}?sent=&received=", "contents", :text)
    Clock.monotonic() - began
  })

  waits.count(waited => waited > 5s)
}

test "on any route but the health check, nobody but staff can keep more than four requests open" {
  with_server(() => {
    (a, b) = (register("a"), register("b"))
    for (method, pattern) in served_routes() {
      // This waits for anyone, but a full server hangs up on them. test/crowding.py tries that.
      if "{method} {pattern}" == "GET /healthz" { continue }
      for path in fill_in_path(pattern, ["a", "1"]) {
        for outsider in [a, b, anonymous()] { expect count_held(outsider, method, path) <= 4 }
      }
    }
  })
}

test "every system can have four uploads open at once, and again when those have ended" {
  with_server(() => {
    systems = List.filled_by(50, number => register("s{number}"))
    for _ in 1..=2 {
      replies = tasks.map_index(200, at => upload(slow(systems[at % 50]), "", ""))
      expect replies.all(reply => reply.status() == 201)
    }
  })
}

test "a fifth upload gets 429, and can be sent again once the others have ended" {
  with_server(() => {
    a = register("a")
    (_, fifth) = tasks.all(
      () => tasks.map_index(4, _ => upload(slow(a), "", "")),
      () => {
        wait(2s)
        upload(a, "", "")
      },
    )

    expect fifth.status() == 429
    expect upload(a, "", "").int_at("number") == 5
  })
}
