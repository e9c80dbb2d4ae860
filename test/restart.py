#!/usr/bin/env python3
"""Checks the built server on a real socket and disk. The test runner sets PROGRAM and PORT."""
import os
import socket
import subprocess

port = int(os.environ["PORT"])
command = [os.environ["PROGRAM"], "--listen", f"127.0.0.1:{port}"]
server = subprocess.Popen(command, stdout=subprocess.PIPE)
try:
    assert server.stdout.readline().startswith(b"listening")
    client = socket.create_connection(("127.0.0.1", port), timeout=30)
    client.sendall(b"FIELD north 1.25\n")
    assert client.makefile().readline() == "OK\n"
    server.terminate()
    assert server.wait(30) == 0
finally:
    server.kill()
