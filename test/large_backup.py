#!/usr/bin/env python3
"""A large backup streams in and out, outlasts a kill, and never arrives whole once it's harmed.

BACKUP_MIB sets its size.
"""
import contextlib
import glob
import hashlib
import os

from harness import STAFF, Client, Server, first_status, timed

MIB = int(os.environ.get("BACKUP_MIB", 300))
uploaded = hashlib.sha256()


def chunks():
    noise = os.urandom((1 << 20) - 8)
    for index in range(MIB):
        chunk = index.to_bytes(8, "big") + noise
        uploaded.update(chunk)
        yield chunk


def download(path):
    reply, digest = Client(STAFF).open("GET", path), hashlib.sha256()
    while chunk := reply.read(1 << 20):
        digest.update(chunk)
    return digest.hexdigest()


def prune(status):
    return Client(STAFF).call("POST", "/prune", {"keep_older": 0}, status)


def bytes_read(server):
    with open(f"/proc/{server.process.pid}/io") as counts:
        return int(counts.readline().removeprefix("rchar:"))


with Server() as server:
    payroll = Client(STAFF).register("payroll")
    timed("upload", lambda: payroll.upload({}, {}, chunks()))

    # Only the disk stands in the way of a backup of 1 TiB. One with that much room answers 100.
    assert first_status(payroll.begin_upload(1 << 40)) in (100, 507)
    assert first_status(payroll.begin_upload((1 << 40) + 1)) == 413

    server.kill()
    server.start()

    [member] = Client(STAFF).call("GET", "/recovery-set")["members"]
    assert member["size"] == MIB << 20 and member["sha256"] == uploaded.hexdigest()
    assert timed("download", lambda: download(member["download"])) == uploaded.hexdigest()

    path = max(glob.glob("data/blobs/*"), key=os.path.getsize)

    # Pruning notices a file that's too long or can't be opened, and doesn't read one through.
    length, read_before = os.path.getsize(path), bytes_read(server)
    os.truncate(path, length + 1)
    assert prune(409)["error"] == "member_unreadable"
    os.truncate(path, length)

    os.rename(path, "aside")
    os.symlink(os.path.basename(path), path)  # a loop, which not even root can open
    assert prune(409)["error"] == "member_unreadable"
    os.replace("aside", path)

    assert timed("prune", lambda: prune(200)) == {"removed": [], "more": False}
    assert bytes_read(server) - read_before < 1 << 20

    with open(path, "r+b") as file:
        file.seek(member["size"] - 1)
        [last] = file.read(1)
        file.seek(member["size"] - 1)
        file.write(bytes([last ^ 1]))

    reply, arrived = Client(STAFF).open("GET", member["download"]), 0
    assert reply.status == 200 and int(reply.getheader("content-length")) == member["size"]
    with contextlib.suppress(ConnectionResetError):
        while chunk := reply.read(1 << 20):
            arrived += len(chunk)
    assert arrived < member["size"]

    server.process.terminate()
    assert server.process.wait(20) == 0
