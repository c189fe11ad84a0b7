"""Runs the built program on a terminal of 80 by 24, for the scripts beside this file."""
import fcntl
import os
import pty
import select
import struct
import subprocess
import termios


class Program:
    def __init__(self, products, folder):
        self.terminal, device = pty.openpty()
        fcntl.ioctl(device, termios.TIOCSWINSZ, struct.pack("4H", 24, 80, 0, 0))
        self.process = subprocess.Popen(
            [os.environ["PROGRAM"], products, folder],
            stdin=device,
            stdout=device,
            stderr=device,
            env={**os.environ, "TERM": "xterm"},
        )

    def __enter__(self):
        return self

    def __exit__(self, *_):
        self.process.kill()
        self.process.wait()

    def press(self, keys, text):
        """Types the keys, and waits for the program to write the text."""
        os.write(self.terminal, keys)
        output = b""
        while text not in output:
            assert select.select([self.terminal], [], [], 20)[0], f"no {text} in {output}"
            output += os.read(self.terminal, 65536)
