"""A full vault with one system that's awaiting, which all but the first backups have heard from."""
from filling import BASE, Vault, call, fill, prune


def run(names, depth):
    """Gives the others `depth` backups, and the newcomer as many while a restore is open."""
    with Vault(names) as vault:
        *others, newcomer = vault.systems
        firsts = dict.fromkeys(names[:-1], 1)

        def back_up(system, step):
            sent = vault.counts(system, step)
            system.upload(sent, {**sent, newcomer.name: step})

        fill(others, depth, back_up)

        report = call("set", "GET", "/recovery-set")
        assert {member["system"]: member["number"] for member in report["members"]} == firsts
        assert report["awaiting"] == [newcomer.name]
        assert report["resend"] == [
            {"from": name, "to": newcomer.name, "first": 1, "last": BASE} for name in firsts
        ]
        assert prune(1)["removed"] == []
        opened = call("open", "POST", "/restores", {}, 201)
        assert opened == {"number": 1, "status": "open", **report}

        for _ in range(depth):
            newcomer.upload({}, {})
        shown = call("show", "GET", "/restores/1")
        assert len(shown["stepped_over"]) == (depth - 1) * len(others) + depth

        finished = call("finish", "POST", "/restores/1/finish", {"members": firsts})
        assert finished["awaiting"] == [newcomer.name] and finished["resend"] == report["resend"]
        assert call("set", "GET", "/recovery-set") == {**report, "stepped_over": []}

        # Then every system goes back to before it joined, which leaves none a sound backup.
        call("open", "POST", "/restores", {"at_most": dict.fromkeys(names, 0)}, 201)
        call("finish", "POST", "/restores/2/finish", {"members": {}})
        empty = {"members": [], "awaiting": names, "resend": [], "stepped_over": []}
        assert call("set", "GET", "/recovery-set") == empty
        assert prune(1, undone=True) == {"removed": [], "more": False}
