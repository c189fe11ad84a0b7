#!/usr/bin/env python3
"""Changes the program's files while it runs, in ways that a simulated disk can't."""
import json
import os
import shutil
import threading

from program import Program

PRODUCTS = """\
code,name,width_mm,height_mm,depth_mm,weight_g,max_stack,daily_sales,member_lift_percent,refill_days
B,Beans,100,100,100,500,,10,,3
"""


def beans_in(path):
    with open(path) as file:
        return json.load(file)["this_week"][0]["blocks"][0]["facings"]


def write_products(path):
    with open(path, "w") as file:
        file.write(PRODUCTS)


write_products("products.csv")

# The lock stays with the old folder, so a second copy can open the new one.
with Program("products.csv", "bay") as first:
    first.press(b"", b"quit")
    first.press(b"abeans\rp", b"ready")
    os.rename("bay", "old")
    shutil.copytree("old", "bay")
    with Program("products.csv", "bay") as second:
        second.press(b"", b"quit")
        second.press(b"++p", b"ready")
        first.press(b"+q", b"bay/rescued-1.json")
        assert first.process.wait(20) == 1
    assert (beans_in("bay/plan.json"), beans_in("bay/rescued-1.json")) == (3, 2)

# A pipe in the plan's place isn't waited for.
with Program("products.csv", "bay") as program:
    program.press(b"", b"quit")
    os.remove("bay/plan.json")
    os.mkfifo("bay/plan.json")
    program.press(b"+q", b"bay/rescued-2.json")
    assert program.process.wait(20) == 1 and beans_in("bay/rescued-2.json") == 4

# Products that came through a pipe are read just once.
os.mkfifo("pipe.csv")
threading.Thread(target=write_products, args=["pipe.csv"], daemon=True).start()
with Program("pipe.csv", "piped") as program:
    program.press(b"", b"quit")
    program.press(b"abeans\rp", b"ready")

# But a pipe that takes the product file's place can't be checked.
with Program("products.csv", "unpiped") as program:
    program.press(b"", b"quit")
    os.rename("pipe.csv", "products.csv")
    program.press(b"p", b"Not printed")
    assert not os.path.exists("unpiped/printout.txt")
