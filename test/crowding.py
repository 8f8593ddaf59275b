#!/usr/bin/env python3
"""Stalled requests don't keep staff from a backup, or another system from making one."""
import contextlib
import resource

from harness import STAFF, Client, Server, first_status

# The server inherits this limit on open files. An upload holds several, so 600 would use them all.
resource.setrlimit(resource.RLIMIT_NOFILE, (1024, 1024))


def stall_health_check():
    stranger = Client("")
    stranger.connection.request("GET", "/healthz", headers={"content-length": 100})
    return stranger.connection


with Server():
    payroll, stockroom = Client(STAFF).register("payroll"), Client(STAFF).register("stockroom")
    path = stockroom.upload({}, {}, b"Monday")["download"]

    def expect_service():
        staff = Client(STAFF)
        staff.connection.timeout = 20
        reply = staff.open("GET", path)
        assert (reply.status, reply.read()) == (200, b"Monday"), reply.status
        Client(stockroom.key, stockroom.name).upload({}, {}, b"Tuesday")

    stalled = [payroll.begin_upload(100) for _ in range(600)]
    with contextlib.suppress(TimeoutError):
        for connection in stalled:
            connection.settimeout(2)
            first_status(connection)
    expect_service()

    # That's more connections than the server keeps under this limit.
    stalled.clear()
    stalled = [stall_health_check() for _ in range(950)]
    expect_service()

    # Staff may fetch a whole set at once. This one is too large to fit in a socket's buffer.
    stalled.clear()
    large = Client(stockroom.key, stockroom.name).upload({}, {}, bytes(32 << 20))["download"]
    downloads = [Client(STAFF).open("GET", large) for _ in range(50)]
    assert all(reply.status == 200 for reply in downloads)
