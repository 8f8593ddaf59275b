"""The hardest vault for pruning's steps back: every backup is in a set, so it takes the most."""
from concurrent.futures import ThreadPoolExecutor

from domino import BASE
from harness import STAFF, Client, Server, timed


def run(names, depth):
    """Gives each system `depth` backups that agree only with the others' of the same number."""
    with Server():
        systems = [Client(STAFF).register(name) for name in names]

        def fill(system):
            for step in range(depth):
                counts = {peer: BASE + step for peer in names if peer != system.name}
                system.upload(counts, counts)

        with ThreadPoolExecutor(len(systems)) as pool:
            timed("fill", lambda: list(pool.map(fill, systems)))

        staff = Client(STAFF)

        def prune(keep, **policy):
            """Returns the numbers that pruning removes, in all of its batches."""
            removed, more = [], True
            while more:
                body = {"keep_older": keep, **policy}
                reply = timed(f"prune {body}", lambda: staff.call("POST", "/prune", body))
                removed += [backup["number"] for backup in reply["removed"]]
                more = reply["more"]
            return sorted(removed)

        for keep in [2**63 - 1, 1_000_000, depth - 1]:
            assert prune(keep) == []
        assert prune(0, keep_seconds=86_400) == []
        assert prune(depth - 2) == [1] * len(names)
        assert prune(3) == [number for number in range(2, depth - 3) for _ in names]

        for number in [depth, depth - 1, depth - 2]:
            staff.call("POST", f"/systems/{names[-1]}/backups/{number}/damaged")
        members = staff.call("GET", "/recovery-set")["members"]
        assert [member["number"] for member in members] == [depth - 3] * len(names)
