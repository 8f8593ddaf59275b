"""The hardest vault for the search: each backup forces another back, all the way to the first."""
from concurrent.futures import ThreadPoolExecutor

from harness import STAFF, Client, Server, timed

BASE = 9_000_000_000_000_000_000  # so that every count has as many digits as it can


def run(names, depth):
    """Gives each system `depth` backups with a count for every peer, and tries each route."""
    with Server() as server:
        systems = [Client(STAFF).register(name) for name in names]

        def back_up(system, sent, received, status=201):
            peers = [name for name in names if name != system.name]
            counts = [{peer: BASE + count for peer in peers} for count in (sent, received)]
            return system.upload(*counts, status=status)

        def fill(system):
            for step in range(depth - 1):
                back_up(system, max(step - 1, 0), step)

        with ThreadPoolExecutor(len(systems)) as pool:
            timed("fill", lambda: list(pool.map(fill, systems)))

        server.kill()
        timed("restart", lambda: server.start(DATA_THERE="1"))
        for system in systems:
            system.connection.close()
        staff = Client(STAFF)

        def expect_set(number):
            report = timed("set", lambda: staff.call("GET", "/recovery-set"))
            assert [member["number"] for member in report["members"]] == [number] * len(names)
            return report

        def prune(keep=0):
            return timed(f"prune {keep}", lambda: staff.call("POST", "/prune", {"keep_older": keep}))

        assert len(expect_set(1)["stepped_over"]) == (depth - 2) * len(names)

        # Removing anything runs the whole search inside a change, and again for its rule.
        staff.call("POST", f"/systems/{names[0]}/backups/{depth - 1}/damaged")
        assert prune() == {"removed": [{"system": names[0], "number": depth - 1}], "more": False}
        back_up(systems[0], depth - 3, depth - 2)

        # With these, every system has sent more than any has received.
        for system in systems:
            back_up(system, depth, depth - 1)
        if depth == 2000:
            assert back_up(systems[0], depth, depth, status=409)["error"] == "too_many_backups"

        report = timed("set", lambda: staff.call("GET", "/recovery-set"))
        assert [member["number"] for member in report["members"]][1:] == [depth] * (len(names) - 1)
        assert len(report["resend"]) == len(names) * (len(names) - 1)
        assert all(gap["first"] == gap["last"] == BASE + depth for gap in report["resend"])
        page = timed("list", lambda: staff.call("GET", f"/systems/{names[0]}/backups?limit=200"))
        assert page["backups"][0]["number"] == depth + 1

        # One step back goes all the way to the first backups.
        assert prune(1) == {"removed": [], "more": False}

        # Without this one, the search for the oldest set goes all the way up instead.
        staff.call("POST", f"/systems/{names[0]}/backups/1/damaged")
        assert prune(depth) == {"removed": [{"system": names[0], "number": 1}], "more": False}

        while prune()["more"]:
            pass
        assert staff.call("GET", "/recovery-set") == report
        assert all(system["backups"] == 1 for system in staff.call("GET", "/systems")["systems"])
        timed("upload after pruning", lambda: back_up(systems[-1], depth, depth))
