"""Starts the built server and calls it, for the scripts in test/ and slow/."""
import http.client
import json
import os
import socket
import subprocess
import time

STAFF = "a-token-for-recovery-staff"
LONGEST_NAMES = [f"{number:02}".ljust(64, "x") for number in range(50)]


class Server:
    """Runs the program for the length of a `with` block, on the data in the current folder."""

    def __enter__(self):
        self.start()
        return self

    def __exit__(self, *_):
        self.kill()

    def start(self, **settings):
        env = dict(os.environ, STAFF_TOKENS=f"rosa:{STAFF}", **settings)
        with open("server.log", "ab") as log:
            self.process = subprocess.Popen(
                [env["PROGRAM"]], env=env, stdout=subprocess.PIPE, stderr=log
            )
        assert self.process.stdout.readline(), "the server didn't start"

    def kill(self):
        self.process.kill()
        self.process.wait()


class Client:
    def __init__(self, key, name=None):
        self.key, self.name = key, name
        self.connection = http.client.HTTPConnection("127.0.0.1", os.environ["PORT"], timeout=120)

    def open(self, method, path, body=None, headers=None):
        headers = {"authorization": f"Bearer {self.key}", **(headers or {})}
        self.connection.request(method, path, body, headers)
        return self.connection.getresponse()

    def call(self, method, path, body=None, status=200):
        headers = {}
        if isinstance(body, dict):
            body, headers = json.dumps(body), {"content-type": "application/json"}
        reply = self.open(method, path, body, headers)
        text = reply.read()
        assert reply.status == status, (method, path[:100], reply.status, text[:300])
        return json.loads(text) if text else None

    def register(self, name):
        return Client(self.call("POST", "/systems", {"name": name}, 201)["key"], name)

    def upload(self, sent, received, contents=b"contents", status=201, restore=None):
        lists = [",".join(f"{peer}:{n}" for peer, n in counts.items()) for counts in (sent, received)]
        path = f"/systems/{self.name}/backups?sent={lists[0]}&received={lists[1]}"
        if restore is not None:
            path += f"&restore={restore}"
        return self.call("POST", path, contents, status)

    def begin_upload(self, size):
        """Announces a backup of this size, sends none of it, and returns the open socket."""
        connection = socket.create_connection((self.connection.host, os.environ["PORT"]), 120)
        connection.sendall(
            f"POST /systems/{self.name}/backups?sent=&received= HTTP/1.1\r\nhost: localhost\r\n"
            f"authorization: Bearer {self.key}\r\n"
            f"content-length: {size}\r\nexpect: 100-continue\r\n\r\n".encode()
        )
        return connection


def first_status(connection):
    """Returns 100 if the server is waiting for the body, and otherwise its refusal's status."""
    return int(connection.makefile("rb").readline().split()[1])


def timed(label, action):
    began = time.monotonic()
    result = action()
    print(f"{label}: {time.monotonic() - began:.2f} s", flush=True)
    return result
