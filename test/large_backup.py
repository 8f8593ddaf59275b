#!/usr/bin/env python3
"""A large backup streams in and out, and outlasts a kill. BACKUP_MIB sets its size."""
import hashlib
import os

from harness import STAFF, Client, Server, timed

MIB = int(os.environ.get("BACKUP_MIB", 300))
uploaded = hashlib.sha256()


def chunks():
    noise = os.urandom((1 << 20) - 8)
    for index in range(MIB):
        chunk = index.to_bytes(8, "big") + noise
        uploaded.update(chunk)
        yield chunk


def download(path):
    reply, digest = Client(STAFF).open("GET", path), hashlib.sha256()
    while chunk := reply.read(1 << 20):
        digest.update(chunk)
    return digest.hexdigest()


with Server() as server:
    payroll = Client(STAFF).register("payroll")
    timed("upload", lambda: payroll.upload({}, {}, chunks()))
    server.kill()
    server.start()

    [member] = Client(STAFF).call("GET", "/recovery-set")["members"]
    assert member["size"] == MIB << 20 and member["sha256"] == uploaded.hexdigest()
    assert timed("download", lambda: download(member["download"])) == uploaded.hexdigest()

    server.process.terminate()
    assert server.process.wait(20) == 0
