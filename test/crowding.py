#!/usr/bin/env python3
"""One system's stalled uploads don't keep staff from a backup, or another system from making one."""
import contextlib
import resource

from harness import STAFF, Client, Server, first_status

# The server inherits this limit on open files. Each upload holds two, so 600 would use them all.
resource.setrlimit(resource.RLIMIT_NOFILE, (1024, 1024))

with Server():
    payroll, stockroom = Client(STAFF).register("payroll"), Client(STAFF).register("stockroom")
    path = stockroom.upload({}, {}, b"Monday")["download"]

    stalled = [payroll.begin_upload(100) for _ in range(600)]
    with contextlib.suppress(TimeoutError):
        for connection in stalled:
            connection.settimeout(2)
            first_status(connection)

    staff = Client(STAFF)
    staff.connection.timeout = 20
    reply = staff.open("GET", path)
    assert (reply.status, reply.read()) == (200, b"Monday"), reply.status
    Client(stockroom.key, stockroom.name).upload({}, {}, b"Tuesday")
