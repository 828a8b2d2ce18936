"""Sends the message on standard input to the server at HOST PORT, and prints the report."""
import socket
import sys

with socket.create_connection((sys.argv[1], int(sys.argv[2]))) as connection:
    connection.sendall(sys.stdin.buffer.read())
    connection.shutdown(socket.SHUT_WR)
    report = connection.makefile("rb").read()

sys.stdout.buffer.write(report)
sys.exit(0 if report.endswith(b"\n== End ==\n") else 1)
