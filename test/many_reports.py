#!/usr/bin/env python3
"""Runs each command on 50,000 umbrellas and 2,000 open reports that match three each.

They all have one category, day and station, so only their words tell them apart.
"""
import json

from command import lost

FINDS = 50_000
REPORTS = 2_000
MATCHES = 3 * REPORTS


def words(report):
    return f"blue folding ({report})"


rule = {
    "personal_information": False,
    "owner_period": "1 month",
    "finder_period": "1 month",
    "disposal_route": "sale",
}
with open("rules.json", "w") as file:
    json.dump({"stations": ["Shibuya"], "categories": {"umbrella": rule, "cane": rule}}, file)

loss = ["--lost", "2020-04-01"]
lost("init", "rules.json")
lost("found", "umbrella", words(1), "--at", "Shibuya", "--finder", "Sato")
lost("report", "umbrella", "Suzuki", "090-1234", *loss, "--words", words(1))

# The rest are copies of those records. Finds 1 to 3 match r1, 4 to 6 match r2, and so on.
with open("lost-property.json") as file:
    register = json.load(file)
[find], [report] = register["finds"], register["reports"]
[umbrella], [match] = find["objects"], find["matches"]
for number in range(2, REPORTS + 1):
    its_loss = {**report["loss"], "words": words(number)}
    register["reports"].append({**report, "id": f"r{number}", "loss": its_loss})
for number in range(2, FINDS + 1):
    tag, group = str(number), (number + 2) // 3
    label = {"category": "umbrella", "description": words(group)}
    objects = [{**umbrella, "tag": tag, "label": label}]
    matches = [{**match, "tag": tag, "report": f"r{group}"}] if group <= REPORTS else []
    register["finds"].append({**find, "number": number, "objects": objects, "matches": matches})
with open("lost-property.json", "w") as file:
    json.dump(register, file)

# An older build missed every match, since the words were typed full-width.
older = json.loads(json.dumps({**register, "stet_version": 2}))
for find in older["finds"]:
    find["matches"] = []
for number, report in enumerate(older["reports"], 1):
    report["loss"]["words"] = f"ＢＬＵＥ、ｆｏｌｄｉｎｇ、（{number}）"
with open("older.json", "w") as file:
    json.dump(older, file)
assert lost("due", "--register", "older.json") == lost("due")

assert lost("list").count("on hold") == MATCHES
assert lost("due").count("check against report") == MATCHES
assert lost("due", on="2020-07-01").count("dispose (sale)") == FINDS - MATCHES
assert lost("reports").count("matches") == REPORTS
assert lost("search", "umbrella", *loss, "--words", "BLUE").count("\n") == FINDS
assert "report r1 " in lost("show", "1")
assert lost("found", "umbrella", words(7), "--at", "Shibuya").endswith("report r7.\n")
assert lost("inside", "1", "umbrella", words(8)).endswith("report r8.\n")
lost("adopt", "rules.json")
assert "its owner may claim it" in lost("correct", "4", "cane")
assert lost("correct", "4", "umbrella").endswith("checked\nIt matches report r2.\n")
assert "on hold" in lost("transfer", "1", "central")
assert lost("confirm", "r1", "1") == "Logged as claim 1-c1.\n"
lost("uphold", "1-c1")
assert "Suzuki (090-1234)" in lost("show", "1.1")
assert lost("return", "1").count("returned to its owner (Suzuki)") == 2
assert "its owner may claim it" in lost("rule-out", "r1", "2")
assert lost("close", "r1") == "Closed report r1.\n"
assert "released to its finder (Sato)" in lost("release", "3", on="2020-05-02")

# A report without words matches all that's left.
held = FINDS - 1
assert lost("report", "umbrella", "Tanaka", "03-5678", *loss).count("on hold") == held
assert lost("due").count(f"check against report r{REPORTS + 1}\n") == held
assert lost("reports").count("\n") == REPORTS
lost("close", f"r{REPORTS + 1}")
assert lost("due").count("\n") == MATCHES - 2
