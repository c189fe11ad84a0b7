#!/usr/bin/env python3
"""Changes the program's files while it runs, in ways that a simulated disk can't."""
import fcntl
import json
import os
import pty
import select
import shutil
import struct
import subprocess
import termios
import threading

PRODUCTS = """\
code,name,width_mm,height_mm,depth_mm,weight_g,max_stack,daily_sales,member_lift_percent,refill_days
B,Beans,100,100,100,500,,10,,3
"""


class Program:
    def __init__(self, products, folder):
        self.terminal, device = pty.openpty()
        fcntl.ioctl(device, termios.TIOCSWINSZ, struct.pack("4H", 24, 80, 0, 0))
        self.process = subprocess.Popen(
            [os.environ["PROGRAM"], products, folder],
            stdin=device,
            stdout=device,
            stderr=device,
            env={**os.environ, "TERM": "xterm"},
        )

    def __enter__(self):
        return self

    def __exit__(self, *_):
        self.process.kill()
        self.process.wait()

    def press(self, keys, text):
        os.write(self.terminal, keys)
        output = b""
        while text not in output:
            assert select.select([self.terminal], [], [], 20)[0], f"no {text} in {output}"
            output += os.read(self.terminal, 65536)


def beans_in(path):
    with open(path) as file:
        return json.load(file)["this_week"][0]["blocks"][0]["facings"]


def write_products(path):
    with open(path, "w") as file:
        file.write(PRODUCTS)


write_products("products.csv")

# The lock stays with the old folder, so a second copy can open the new one.
with Program("products.csv", "bay") as first:
    first.press(b"", b"quit")
    first.press(b"abeans\rp", b"ready")
    os.rename("bay", "old")
    shutil.copytree("old", "bay")
    with Program("products.csv", "bay") as second:
        second.press(b"", b"quit")
        second.press(b"++p", b"ready")
        first.press(b"+q", b"bay/rescued-1.json")
        assert first.process.wait(20) == 1
    assert (beans_in("bay/plan.json"), beans_in("bay/rescued-1.json")) == (3, 2)

# A pipe in the plan's place isn't waited for.
with Program("products.csv", "bay") as program:
    program.press(b"", b"quit")
    os.remove("bay/plan.json")
    os.mkfifo("bay/plan.json")
    program.press(b"+q", b"bay/rescued-2.json")
    assert program.process.wait(20) == 1 and beans_in("bay/rescued-2.json") == 4

# Products that came through a pipe are read just once.
os.mkfifo("pipe.csv")
threading.Thread(target=write_products, args=["pipe.csv"], daemon=True).start()
with Program("pipe.csv", "piped") as program:
    program.press(b"", b"quit")
    program.press(b"abeans\rp", b"ready")

# But a pipe that takes the product file's place can't be checked.
with Program("products.csv", "unpiped") as program:
    program.press(b"", b"quit")
    os.rename("pipe.csv", "products.csv")
    program.press(b"p", b"Not printed")
    assert not os.path.exists("unpiped/printout.txt")
