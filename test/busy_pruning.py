#!/usr/bin/env python3
"""Pruning gets its turn while uploads move the set on without a pause."""
import threading
from concurrent.futures import ThreadPoolExecutor

from harness import STAFF, Client, Server, timed

with Server():
    staff, done = Client(STAFF), threading.Event()
    systems = [staff.register(f"s{number}") for number in range(50)]
    for system in systems:
        system.upload({}, {})

    def keep_uploading(at):
        """Of each pair, the second's backups wait outside the set for the first's next one."""
        partner = systems[at ^ 1].name
        for count in range(1, 1500):
            if done.is_set():
                return
            lists = ({}, {partner: count + 1}) if at % 2 else ({partner: count}, {})
            systems[at].upload(*lists)
        raise AssertionError("pruning was still waiting when the uploads ran out")

    def prune_often():
        removed = 0
        while removed < 1000 and not any(upload.done() for upload in uploads):
            removed += len(staff.call("POST", "/prune", {"keep_older": 1})["removed"])

    with ThreadPoolExecutor(len(systems)) as pool:
        uploads = [pool.submit(keep_uploading, at) for at in range(len(systems))]
        try:
            timed("prune", prune_often)
        finally:
            done.set()
        for upload in uploads:
            upload.result()

    for member in staff.call("GET", "/recovery-set")["members"]:
        assert staff.open("GET", member["download"]).read() == b"contents"
