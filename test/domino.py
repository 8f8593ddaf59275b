"""The hardest vault for the search: each backup forces another back, all the way to the first."""
from filling import BASE, Vault, call, fill, prune, prune_all
from harness import timed


def run(names, depth):
    """Gives each system `depth` backups with a count for every peer, and tries each route."""
    with Vault(names) as vault:
        systems, back_up = vault.systems, vault.back_up
        fill(systems, depth - 1, lambda system, step: back_up(system, max(step - 1, 0), step))
        vault.restart(DATA_THERE="1")

        report = call("set", "GET", "/recovery-set")
        assert [member["number"] for member in report["members"]] == [1] * len(names)
        assert len(report["stepped_over"]) == (depth - 2) * len(names)

        # Removing anything runs the whole search inside a change, and again for its rule.
        call("mark", "POST", f"/systems/{names[0]}/backups/{depth - 1}/damaged")
        assert prune(0) == {"removed": [{"system": names[0], "number": depth - 1}], "more": False}
        back_up(systems[0], depth - 3, depth - 2)

        # With these, every system has sent more than any has received.
        for system in systems:
            back_up(system, depth, depth - 1)
        if depth == 2000:
            assert back_up(systems[0], depth, depth, status=409)["error"] == "too_many_backups"

        report = call("set", "GET", "/recovery-set")
        assert [member["number"] for member in report["members"]][1:] == [depth] * (len(names) - 1)
        assert len(report["resend"]) == len(names) * (len(names) - 1)
        assert all(gap["first"] == gap["last"] == BASE + depth for gap in report["resend"])
        page = call("list", "GET", f"/systems/{names[0]}/backups?limit=200")
        assert page["backups"][0]["number"] == depth + 1

        # One step back goes all the way to the first backups.
        assert prune(1) == {"removed": [], "more": False}

        # Without this one, the search for the oldest set goes all the way up instead.
        call("mark", "POST", f"/systems/{names[0]}/backups/1/damaged")
        assert prune(depth) == {"removed": [{"system": names[0], "number": 1}], "more": False}

        prune_all(0)
        assert call("set", "GET", "/recovery-set") == report
        assert all(system["backups"] == 1 for system in call("list", "GET", "/systems")["systems"])
        timed("upload after pruning", lambda: back_up(systems[-1], depth, depth))
