"""Runs the built server and talks to it, for the scripts in test/ and slow/.

PROGRAM is the server's full path, and PORT is a free port.
"""
import os
import socket
import subprocess
import tempfile
import threading
import time

MAX_VERDICTS = 1_000_000
MAX_ANSWERS = 100_000
TOKENS = {"tool": "tool-0123456789abcdef", "lead": "lead-0123456789abcdef"}
WHEN = "2020-01-01T09:00:00Z"


class Server:
    """A `with` block starts it with no data, and kills it and removes its data at the end."""

    def __enter__(self):
        self.folder = tempfile.TemporaryDirectory()
        self.start()
        return self

    def __exit__(self, *_):
        self.kill()
        self.folder.cleanup()

    def start(self):
        self.process = subprocess.Popen(
            [os.environ["PROGRAM"], "--listen", f"127.0.0.1:{os.environ['PORT']}"],
            env=dict(
                os.environ,
                DATA=f"{self.folder.name}/data",
                TOOL_TOKENS=f"t:{TOKENS['tool']}",
                LEAD_TOKENS=f"l:{TOKENS['lead']}",
            ),
            stdout=subprocess.PIPE,
        )
        assert self.process.stdout.readline().startswith(b"listening"), "the server didn't start"

    def kill(self):
        self.process.kill()
        self.process.wait()

    def kill_and_restart(self):
        self.kill()
        self.start()

    def stop(self):
        self.process.terminate()
        assert self.process.wait(20) == 0, "the server didn't stop cleanly"


class Client:
    def __init__(self, role):
        self.socket = socket.create_connection(("127.0.0.1", int(os.environ["PORT"])), timeout=600)
        self.replies = self.socket.makefile()
        assert self.ask(f"AUTH {role} {TOKENS[role]}") == "OK"

    def ask(self, line):
        self.socket.sendall(f"{line}\n".encode())
        return self.replies.readline().strip()

    def stream(self, lines):
        """Sends the lines without waiting, and returns their replies."""
        sender = threading.Thread(target=self.socket.sendall, args=["".join(lines).encode()])
        sender.start()
        replies = [self.replies.readline().strip() for _ in lines]
        sender.join()
        return replies

    def listing(self, line):
        """Returns the fields of each line in the reply."""
        head = self.ask(line)
        assert head.startswith("OK "), f"{line} gave {head!r}"
        rows = [self.replies.readline().split() for _ in range(int(head[3:]))]
        return [dict(field.split("=") for field in row) for row in rows]

    def report(self, line):
        """A listing, whose time is printed."""
        started = time.monotonic()
        rows = self.listing(line)
        print(f"{line}: {len(rows)} lines in {time.monotonic() - started:.2f} s")
        return rows

    def quick_report(self, line):
        """For a version that's already analyzed."""
        started = time.monotonic()
        rows = self.report(line)
        assert time.monotonic() - started < 2, f"{line} took over two seconds"
        return rows
