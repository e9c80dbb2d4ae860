#!/usr/bin/env python3
"""Checks the built server on a real socket and disk. The test runner sets PROGRAM and PORT."""
import os
import secrets
import socket
import subprocess

port = int(os.environ["PORT"])
command = [os.environ["PROGRAM"], "--listen", f"127.0.0.1:{port}", "--managers", "ana"]
command += ["--today", "2027-01-07"]
token = secrets.token_hex(16)
staff = {"TOKENS": f"ana:{token}"}
server = subprocess.Popen(command, env=os.environ | staff, stdout=subprocess.PIPE)
try:
    assert server.stdout.readline().startswith(b"listening")
    client = socket.create_connection(("127.0.0.1", port), timeout=30)
    client.sendall(f"LOGIN {token}\nFIELD north 1.25\nQUIT\n".encode())
    assert client.makefile().read() == "OK role=manager today=2027-01-07\nOK\nOK\n"
    server.terminate()
    assert server.wait(30) == 0
finally:
    server.kill()
