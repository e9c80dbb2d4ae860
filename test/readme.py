#!/usr/bin/env python3
"""Types README.md's first shipment into the built server, and expects the replies that it shows.

The test runner sets PROGRAM and PORT.
"""
import os
import pathlib
import secrets
import socket
import subprocess

PORT = int(os.environ["PORT"])
TOKEN = secrets.token_hex(16)

readme = (pathlib.Path(__file__).resolve().parent.parent / "README.md").read_text()
example = readme.split("\n## A first shipment\n")[1].split("\n## ")[0]
shown = [line.strip() for line in example.splitlines() if line.startswith("    ")]
assert any(line.startswith("> HARVEST ") for line in shown)

command = [os.environ["PROGRAM"], "--listen", f"127.0.0.1:{PORT}"]
command += ["--managers", "ana", "--data", "practice", "--today", "2027-01-07"]
server = subprocess.Popen(
    command, env=os.environ | {"TOKENS": f"ana:{TOKEN}"}, stdout=subprocess.PIPE
)
try:
    assert server.stdout.readline().startswith(b"listening")
    client = socket.create_connection(("127.0.0.1", PORT), timeout=60)
    replies = client.makefile()
    for line in shown:
        if line.startswith("> "):
            request = line.removeprefix("> ").replace("the-token-that-was-printed", TOKEN)
            client.sendall(f"{request}\n".encode())
        else:
            reply = replies.readline().rstrip("\n")
            assert reply == line, f"{request} gave {reply}, and README.md shows {line}"

    assert replies.read() == ""
finally:
    server.kill()
    server.wait()
