"""The hardest vault for pruning's steps back: every backup is in a set, so it takes the most."""
from filling import Vault, call, fill, prune_all


def run(names, depth):
    """Gives each system `depth` backups that agree only with the others' of the same number."""
    with Vault(names) as vault:
        fill(vault.systems, depth, lambda system, step: vault.back_up(system, step, step))

        for keep in [2**63 - 1, 1_000_000, depth - 1]:
            assert prune_all(keep) == []
        assert prune_all(0, keep_seconds=86_400) == []
        assert prune_all(depth - 2) == [1] * len(names)
        assert prune_all(3) == [number for number in range(2, depth - 3) for _ in names]

        for number in [depth, depth - 1, depth - 2]:
            call("mark", "POST", f"/systems/{names[-1]}/backups/{number}/damaged")
        members = call("set", "GET", "/recovery-set")["members"]
        assert [member["number"] for member in members] == [depth - 3] * len(names)
