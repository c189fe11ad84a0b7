#!/usr/bin/env python3
"""Prints a plan for the largest bay, from a product file as long as a hypermarket's."""
import json
import os
import random
import subprocess

PRODUCTS, SHELVES, BLOCKS = 50_000, 40, 100
random.seed(1)

with open("products.csv", "w") as file:
    file.write("code,name,width_mm,height_mm,depth_mm,weight_g,")
    file.write("max_stack,daily_sales,member_lift_percent,refill_days\n")
    for code in range(PRODUCTS):
        file.write(f"{code},Product {code},30,70,60,100,,{code % 20},,3\n")


def arrangement(first_level):
    codes = iter(random.sample(range(PRODUCTS), SHELVES * BLOCKS))
    return [
        {
            "fitting": {"level": first_level + 225 * shelf, "depth": 450, "max_kilograms": 1000},
            "blocks": [{"code": str(next(codes)), "facings": 3} for _ in range(BLOCKS)],
        }
        for shelf in range(SHELVES)
    ]


plan = {
    "bay": {"width": 10_000, "height": 10_000},
    "last_week": arrangement(100),
    "this_week": arrangement(900),
}
os.mkdir("bay")
with open("bay/plan.json", "w") as file:
    json.dump(plan, file)

command = [os.environ["PROGRAM"], "products.csv", "bay", "--print"]
sheet = subprocess.run(command, capture_output=True, encoding="utf-8", check=True, timeout=60).stdout

# Each block holds 3 wide, 7 deep and 2 high, except on the top shelf, which has room for 4 high.
short = sum(
    int(block["code"]) % 20 * 3 > (84 if shelf is plan["this_week"][-1] else 42)
    for shelf in plan["this_week"]
    for block in shelf["blocks"]
)
shortages = sheet.split("RUNNING OUT")[1].split("CHANGES FROM LAST WEEK")[0]
assert shortages.count("d!") == short, (shortages.count("d!"), short)
assert sheet.count("put on") == sheet.count("take off") > SHELVES * BLOCKS * 0.9
