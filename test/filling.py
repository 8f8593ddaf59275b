"""Fills a vault in which every system has a count for every other, and times staff's calls to it."""
from concurrent.futures import ThreadPoolExecutor

from harness import STAFF, Client, Server, timed

BASE = 9_000_000_000_000_000_000  # so that every count has as many digits as it can


class Vault(Server):
    """A server that has these systems registered, for the length of a `with` block."""

    def __init__(self, names):
        self.names = names

    def __enter__(self):
        super().__enter__()
        try:
            self.systems = [Client(STAFF).register(name) for name in self.names]
        except BaseException:
            self.kill()
            raise
        return self

    def counts(self, system, count):
        """The same count, on top of BASE, for each of the system's peers."""
        return {peer: BASE + count for peer in self.names if peer != system.name}

    def back_up(self, system, sent, received, **options):
        return system.upload(self.counts(system, sent), self.counts(system, received), **options)

    def restart(self, **settings):
        self.kill()
        timed("restart", lambda: self.start(**settings))
        for system in self.systems:
            system.connection.close()


def fill(systems, steps, back_up):
    """Has all the systems upload at once, each by calling `back_up(system, step)` for every step."""

    def fill_one(system):
        for step in range(steps):
            back_up(system, step)

    with ThreadPoolExecutor(len(systems)) as pool:
        timed("fill", lambda: list(pool.map(fill_one, systems)))


def call(label, *request):
    return timed(label, lambda: Client(STAFF).call(*request))


def prune(keep, **policy):
    body = {"keep_older": keep, **policy}
    return call(f"prune {body}", "POST", "/prune", body)


def prune_all(keep, **policy):
    """Returns the numbers that pruning removes, in all of its batches."""
    removed, more = [], True
    while more:
        reply = prune(keep, **policy)
        removed += [backup["number"] for backup in reply["removed"]]
        more = reply["more"]
    return sorted(removed)
