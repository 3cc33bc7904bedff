"""Runs the built program, PROGRAM, and types into it on a terminal of its own."""
import fcntl
import os
import pty
import select
import struct
import subprocess
import termios

PROGRAM = os.environ["PROGRAM"]


def new_tour(list_file):
    options = ["--list", list_file, "--holder", "Tyne Sinfonia", "--home", "UK", "--currency", "GBP"]
    subprocess.run([PROGRAM, "new", "tour", *options], check=True)


def type_keys(keys, awaited):
    """Opens the tour, types the keys, and quits once the awaited text has been drawn."""
    pid, terminal = pty.fork()
    if pid == 0:
        fcntl.ioctl(0, termios.TIOCSWINSZ, struct.pack("HHHH", 24, 80, 0, 0))
        os.execve(PROGRAM, [PROGRAM, "open", "tour"], {**os.environ, "TERM": "xterm-256color"})

    drawn, unsent, has_quit = b"", keys.encode(), False
    while True:
        if not has_quit and awaited.encode() in drawn:
            unsent, has_quit = unsent + b"q", True

        # Keys are held back until the first screen, which ends with the help for q.
        sending = [terminal] if unsent and b"quit" in drawn else []
        readable, writable, _ = select.select([terminal], sending, [], 120)
        assert readable or writable, f"it's stuck after drawing {drawn[-2000:]}"
        if writable:
            unsent = unsent[os.write(terminal, unsent[:200]):]
        if readable:
            try:
                output = os.read(terminal, 65536)
            except OSError:  # This is how Linux reports that the program has ended.
                output = b""
            if not output:
                break
            drawn += output

    assert os.waitpid(pid, 0)[1] == 0 and has_quit, f"it failed after drawing {drawn[-2000:]}"
    os.close(terminal)
