#!/usr/bin/env python3
"""Runs each command on a register of 50,000 finds, one of which is a bag of 5,000 books."""
import json
import os
import shutil
import subprocess

from command import lost

FINDS = 50_000
BOOKS = 5_000

rule = {
    "personal_information": False,
    "to_central_within": "2 days",
    "owner_period": "1 month",
    "finder_period": "1 month",
    "disposal_route": "sale",
}
personal = {**rule, "personal_information": True, "disposal_route": "shredding"}
for name, book_rule in [("rules.json", rule), ("personal.json", personal)]:
    with open(name, "w") as file:
        categories = {"bag": rule, "book": book_rule, "diary": personal}
        json.dump({"stations": ["Shibuya"], "categories": categories}, file)

lost("init", "rules.json")
lost("found", "bag", "school bag", "--at", "Shibuya", "--finder", "Sato")
lost("inside", "1", "book", "atlas")

# Logging them one by one would take hours, so the rest are copies of those two records.
with open("lost-property.json") as file:
    register = json.load(file)
first = register["finds"][0]
bag, book = first["objects"]
first["objects"] += [{**book, "tag": f"1.{position}"} for position in range(2, BOOKS + 1)]
for number in range(2, FINDS + 1):
    register["finds"].append({**first, "number": number, "objects": [{**bag, "tag": str(number)}]})
with open("lost-property.json", "w") as file:
    json.dump(register, file)

assert lost("list").count("\n") == FINDS + BOOKS
assert lost("due", on="2020-04-03").count("forward to central") == FINDS
assert lost("due", on="2020-07-01").count("dispose (sale)") == FINDS
assert lost("found", "bag", "red", "--at", "Shibuya") == f"Logged as {FINDS + 1}.\n"
assert lost("inside", "1", "book", "comic") == f"Logged as 1.{BOOKS + 1}. Leave it packed.\n"
lost("adopt", "rules.json")
with open("no-books.json", "w") as file:
    json.dump({"stations": ["Shibuya"], "categories": {"bag": rule}}, file)
refusal = subprocess.run([os.environ["PROGRAM"], "adopt", "no-books.json"], capture_output=True)
assert refusal.returncode == 1 and b"category book" in refusal.stderr
assert "Take out" not in lost("correct", "1.2", "bag")
assert "Take out" not in lost("correct", "1.2", "book")

# This one unpacks every book, so it's tried on a copy.
shutil.copy("lost-property.json", "copy.json")
assert lost("correct", "1", "diary", "--register", "copy.json").count("Take out") == BOOKS + 1

lost("adopt", "personal.json")
assert lost("due", on="2020-07-01").count("unpack before disposal") == 1
lost("unpack", "1.1")
assert lost("transfer", "1", "central").count("at central") == BOOKS + 1
lost("claim", "1", "Suzuki")
lost("claim", "1", "Tanaka")
lost("dismiss", "1-c1")
lost("uphold", "1-c2")
assert lost("return", "1").count("returned to its owner (Tanaka)") == BOOKS + 1
assert "its owner (Tanaka) may collect it" in lost("show", "1.1")
lost("waive", "2")
assert "disposed of (sale)" in lost("dispose", "2", on="2020-05-02")
assert "released to its finder (Sato)" in lost("release", "3", on="2020-05-02")
