#!/usr/bin/env python3
"""Checks which folders the built server makes, with and without --today and --data.

The test runner sets PROGRAM and PORT.
"""
import os
import secrets
import subprocess
import tempfile


def run(*options):
    """Returns the exit code, the standard error and what's left in a folder that began empty."""
    command = [os.environ["PROGRAM"], "--listen", f"127.0.0.1:{os.environ['PORT']}"]
    with tempfile.TemporaryDirectory(dir=".") as folder:
        server = subprocess.Popen(
            [*command, "--managers", "ana", *options],
            cwd=folder,
            env=os.environ | {"TOKENS": f"ana:{secrets.token_hex(16)}"},
            stdout=subprocess.PIPE,
            stderr=subprocess.PIPE,
            text=True,
        )
        try:
            if server.stdout.readline().startswith("listening"):
                server.terminate()
            _, errors = server.communicate(timeout=30)
        finally:
            server.kill()
        return server.returncode, errors, os.listdir(folder)


code, errors, made = run("--today", "2027-02-01")
assert (code, made) == (2, []) and "--data" in errors, (code, errors, made)

for options, folder in [([], "data"), (["--today", "2027-02-01", "--data", "practice"], "practice")]:
    code, errors, made = run(*options)
    assert (code, made) == (0, [folder]), (options, code, errors, made)
