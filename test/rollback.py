"""The largest restore: its set takes the hardest search, and it undoes all but the first backups."""
from concurrent.futures import ThreadPoolExecutor

from domino import BASE
from harness import STAFF, Client, Server, timed


def run(names, depth):
    """Gives each system `depth` backups, of which only the first is in a set, and restores those."""
    with Server() as server:
        systems = [Client(STAFF).register(name) for name in names]

        def back_up(system, sent, received, **options):
            peers = [name for name in names if name != system.name]
            counts = [{peer: BASE + count for peer in peers} for count in (sent, received)]
            return system.upload(*counts, **options)

        def fill(system):
            back_up(system, 1, 0)
            for step in range(1, depth):
                back_up(system, step, step + 1)

        with ThreadPoolExecutor(len(systems)) as pool:
            timed("fill", lambda: list(pool.map(fill, systems)))

        def call(label, *request):
            return timed(label, lambda: Client(STAFF).call(*request))

        def prune(**policy):
            """Returns how many backups pruning removes, in all of its batches."""
            reply = call("prune", "POST", "/prune", {"keep_older": 1, **policy})
            return len(reply["removed"]) + (prune(**policy) if reply["more"] else 0)

        newer = (depth - 1) * len(names)
        opened = call("open", "POST", "/restores", {"at_most": dict.fromkeys(names, depth)}, 201)
        assert len(opened["stepped_over"]) == newer
        assert len(opened["resend"]) == len(names) * (len(names) - 1)
        assert call("show", "GET", "/restores/1") == opened
        assert call("blocked", "POST", "/prune", {"keep_older": 0}, 409)["error"] == "restore_open"

        finished = call("finish", "POST", "/restores/1/finish", {"members": dict.fromkeys(names, 1)})
        assert finished["resend"] == opened["resend"]

        server.kill()
        timed("restart", server.start)
        for system in systems:
            system.connection.close()

        assert call("show", "GET", "/restores/1") == finished
        report = call("set", "GET", "/recovery-set")
        assert report["members"] == opened["members"] and report["stepped_over"] == []
        for name in names:
            page = Client(STAFF).call("GET", f"/systems/{name}/backups?limit=1")
            assert page["backups"][0]["undone"]

        assert back_up(systems[0], 1, 1, status=409)["error"] == "wrong_restore"
        if depth == 2000:
            assert back_up(systems[0], 1, 1, restore=1, status=409)["error"] == "too_many_backups"

        assert prune() == 0
        assert prune(undone=True) == newer
        assert back_up(systems[0], 1, 1, restore=1)["number"] == depth + 1
