#!/usr/bin/env python3
"""With DATA_THERE=1, the vault doesn't start without the folder that has its backups."""
import os
import shutil
import subprocess

from harness import STAFF, Client, Server

DAYS = [b"Monday", b"Tuesday", b"Wednesday"]


def expect_refusal():
    env = dict(os.environ, STAFF_TOKENS=f"rosa:{STAFF}")
    ended = subprocess.run([env["PROGRAM"]], env=env, capture_output=True, text=True, timeout=20)
    assert ended.returncode == 2 and "data/blobs" in ended.stderr, ended
    assert ended.stdout == "", "it said that it was ready"


def expect_backups():
    with Server():
        for number, day in enumerate(DAYS, 1):
            assert Client(STAFF).open("GET", f"/systems/payroll/backups/{number}").read() == day


with Server():
    payroll = Client(STAFF).register("payroll")
    for day in DAYS:
        payroll.upload({}, {}, day)

os.environ["DATA_THERE"] = "1"
os.rename("data/blobs", "disk")
os.mkdir("data/blobs")
expect_refusal()
expect_refusal()

shutil.rmtree("data/blobs")
expect_refusal()

os.rename("disk", "data/blobs")
expect_backups()
