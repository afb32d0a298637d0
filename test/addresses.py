#!/usr/bin/env python3
# An address that has used up its joins doesn't shut out another. This is in Python so that it can
# choose which loopback address to connect from.
import os
import socket
import subprocess
import sys

port = int(os.environ["PORT"])
first, second = "127.0.0.1", "127.0.0.2"


def replies(source, lines):
    with socket.create_connection((first, port), 30, (source, 0)) as connection:
        connection.sendall((lines + "quit\n").encode())
        return connection.makefile().read()


try:
    socket.create_server((second, 0)).close()
except OSError:
    with open(os.environ["SKIP_FILE"], "w") as reason:
        reason.write("there's no second loopback address")
    sys.exit()

server = subprocess.Popen([os.environ["PROGRAM"], "--listen", f"{first}:{port}"], stdout=subprocess.PIPE)
try:
    assert server.stdout.readline().startswith(b"listening")
    assert "Welcome, ann." in replies(first, "join ann\n")
    assert replies(first, "join ann\n" * 200).count("! Too many explorers") == 1
    assert "Welcome, bo." in replies(second, "join bo\n")
finally:
    server.kill()
    server.wait()
