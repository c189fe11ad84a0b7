#!/usr/bin/env python3
"""Times the preview of a balance on a real terminal, in a crowded bay and in the largest one."""
import json
import os
import random
import time

from program import Program


def write_bay(folder, shelf_count, block_count):
    """Every other product runs out, and the shelves are full, so cures need donors or new layers."""
    random.seed(1)
    os.mkdir(folder)
    with open(f"{folder}/products.csv", "w") as file:
        file.write("code,name,width_mm,height_mm,depth_mm,weight_g,")
        file.write("max_stack,daily_sales,member_lift_percent,refill_days\n")
        for code in range(50_000):
            height = random.randint(40, 120)
            held = 3 * 7 * (200 // height)
            sales = held * (random.uniform(1.1, 2) if code % 2 else random.uniform(0.1, 0.9))
            file.write(f"{code},Product {code},30,{height},60,100,,{sales:.2f},,1\n")

    shelves = [
        {
            "fitting": {"level": 100 + 225 * shelf, "depth": 450, "max_kilograms": 1000},
            "blocks": [
                {"code": str(shelf * block_count + place), "facings": 3}
                for place in range(block_count)
            ],
        }
        for shelf in range(shelf_count)
    ]
    bay = {"width": 90 * block_count, "height": 75 + 225 * shelf_count}
    with open(f"{folder}/plan.json", "w") as file:
        json.dump({"bay": bay, "last_week": shelves, "this_week": shelves}, file)


def seconds_until(program, keys, text):
    start = time.monotonic()
    program.press(keys, text)
    return time.monotonic() - start


def balance(shelf_count, block_count):
    """Returns the seconds until the preview, and those to scroll it 50 times and make it."""
    folder = f"bay{shelf_count}"
    write_bay(folder, shelf_count, block_count)
    with Program(f"{folder}/products.csv", folder) as program:
        program.press(b"", b"quit")
        preview = seconds_until(program, b"b", b"Cures")
        scrolling = seconds_until(program, b"\x1b[B" * 50 + b"\r", b"balanced.")
    print(f"{shelf_count * block_count} blocks: {preview:.3f} s, then {scrolling:.3f} s to scroll")
    return preview, scrolling


preview, _ = balance(8, 25)
assert preview < 1

# If each key worked the balance out again, scrolling would take over 50 times as long as the preview.
preview, scrolling = balance(40, 100)
assert scrolling < 25 * preview
