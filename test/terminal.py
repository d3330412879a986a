# Runs the built program, PROGRAM, on a terminal of its own.
import fcntl
import os
import pty
import select
import struct
import termios

DOWN, UP, RIGHT, END, ENTER = "\x1b[B", "\x1b[A", "\x1b[C", "\x1b[F", "\r"


def start(*command):
    """Returns the command's process id, and its terminal."""
    pid, terminal = pty.fork()
    if pid == 0:
        fcntl.ioctl(0, termios.TIOCSWINSZ, struct.pack("HHHH", 24, 80, 0, 0))
        os.execvp(command[0], command)
    return pid, terminal


def read_until(terminal, text):
    drawn = b""
    while text.encode() not in drawn:
        assert select.select([terminal], [], [], 120)[0], f"no {text!r} after {drawn[-500:]}"
        drawn += os.read(terminal, 65536)


def play(folder, keys, once_open=lambda: None):
    """Types the keys, which have to end by quitting, and returns all that the program drew.

    It calls `once_open` just before it types."""
    pid, terminal = start(os.environ["PROGRAM"], folder)
    drawn = b""
    while True:
        if not select.select([terminal], [], [], 120)[0]:
            os.kill(pid, 9)
            raise SystemExit(f"it stopped answering after {drawn[-500:]}")
        try:
            output = os.read(terminal, 65536)
        except OSError:  # The program has closed the terminal.
            output = b""
        if not output:
            break
        drawn += output
        if keys and b"Page 1" in drawn:
            once_open()
            os.write(terminal, keys.encode())
            keys = ""

    assert os.waitpid(pid, 0)[1] == 0, drawn[-500:]
    return drawn.decode()
