"""The largest restore: its set takes the hardest search, and it undoes all but the first backups."""
from filling import Vault, call, fill, prune_all


def run(names, depth):
    """Gives each system `depth` backups, of which only the first is in a set, and restores those."""
    with Vault(names) as vault:
        systems, back_up = vault.systems, vault.back_up
        counts = [(1, 0)] + [(step, step + 1) for step in range(1, depth)]
        fill(systems, depth, lambda system, step: back_up(system, *counts[step]))

        newer = (depth - 1) * len(names)
        opened = call("open", "POST", "/restores", {"at_most": dict.fromkeys(names, depth)}, 201)
        assert len(opened["stepped_over"]) == newer
        assert len(opened["resend"]) == len(names) * (len(names) - 1)
        assert call("show", "GET", "/restores/1") == opened
        assert call("blocked", "POST", "/prune", {"keep_older": 0}, 409)["error"] == "restore_open"

        finished = call("finish", "POST", "/restores/1/finish", {"members": dict.fromkeys(names, 1)})
        assert finished["resend"] == opened["resend"]

        vault.restart()
        assert call("show", "GET", "/restores/1") == finished
        report = call("set", "GET", "/recovery-set")
        assert report["members"] == opened["members"] and report["stepped_over"] == []
        for name in names:
            page = call("list", "GET", f"/systems/{name}/backups?limit=1")
            assert page["backups"][0]["undone"]

        assert back_up(systems[0], 1, 1, status=409)["error"] == "wrong_restore"
        if depth == 2000:
            assert back_up(systems[0], 1, 1, restore=1, status=409)["error"] == "too_many_backups"

        assert prune_all(1) == []
        assert len(prune_all(1, undone=True)) == newer
        assert back_up(systems[0], 1, 1, restore=1)["number"] == depth + 1
