#!/usr/bin/env python3
"""A large backup streams in and out, outlasts a kill, and never arrives whole once it's harmed.

BACKUP_MIB sets its size.
"""
import contextlib
import glob
import hashlib
import os

from harness import STAFF, Client, Server, first_status, timed

MIB = int(os.environ.get("BACKUP_MIB", 300))
uploaded = hashlib.sha256()


def chunks():
    noise = os.urandom((1 << 20) - 8)
    for index in range(MIB):
        chunk = index.to_bytes(8, "big") + noise
        uploaded.update(chunk)
        yield chunk


def download(path):
    reply, digest = Client(STAFF).open("GET", path), hashlib.sha256()
    while chunk := reply.read(1 << 20):
        digest.update(chunk)
    return digest.hexdigest()


with Server() as server:
    payroll = Client(STAFF).register("payroll")
    timed("upload", lambda: payroll.upload({}, {}, chunks()))

    # Only the disk stands in the way of a backup of 1 TiB. One with that much room answers 100.
    assert first_status(payroll.begin_upload(1 << 40)) in (100, 507)
    assert first_status(payroll.begin_upload((1 << 40) + 1)) == 413

    server.kill()
    server.start()

    [member] = Client(STAFF).call("GET", "/recovery-set")["members"]
    assert member["size"] == MIB << 20 and member["sha256"] == uploaded.hexdigest()
    assert timed("download", lambda: download(member["download"])) == uploaded.hexdigest()

    with open(max(glob.glob("data/blobs/*"), key=os.path.getsize), "r+b") as file:
        file.seek(member["size"] - 1)
        [last] = file.read(1)
        file.seek(member["size"] - 1)
        file.write(bytes([last ^ 1]))

    reply, arrived = Client(STAFF).open("GET", member["download"]), 0
    assert reply.status == 200 and int(reply.getheader("content-length")) == member["size"]
    with contextlib.suppress(ConnectionResetError):
        while chunk := reply.read(1 << 20):
            arrived += len(chunk)
    assert arrived < member["size"]

    server.process.terminate()
    assert server.process.wait(20) == 0
