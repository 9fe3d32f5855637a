#!/usr/bin/env python3
# Runs the built program on a six-week trip: ten rooms that are read every minute, and 40,320 blocks
# on 1,008 pallets. It asks for the report, and then for histories.
import json
import os
import subprocess
import tempfile
from datetime import datetime, timedelta, timezone

HOURS = 6 * 7 * 24
END = HOURS * 60 + 180
FREEZERS = [f"freezer-{n}" for n in range(8)]
CELSIUS = {"deck": 3, "hold": -25, **{name: -35 for name in FREEZERS}}


def stamp(minute):
    return (datetime(2027, 1, 1, tzinfo=timezone.utc) + timedelta(minutes=minute)).isoformat()


def run(*options):
    command = [os.environ["PROGRAM"], "policy.json", "handling.csv", "temperatures.csv", *options]
    return subprocess.check_output(command + ["--all", "--at", stamp(END)], encoding="utf-8", timeout=60)


folder = tempfile.TemporaryDirectory()  # This is removed when the script ends.
os.chdir(folder.name)

with open("policy.json", "w") as file:
    json.dump({
        "bands": [{"up_to_celsius": -18, "rate": 0.001}, {"up_to_celsius": 4, "rate": 1}],
        "cautious_rate": 3,
        "reading_lasts_minutes": 1,
        "grades": [{"name": "A", "limit": 60}, {"name": "B", "limit": 200}],
        "rooms": [{"name": name, "zone": name.split("-")[0]} for name in CELSIUS],
    }, file)

with open("temperatures.csv", "w") as file:
    file.write("time,room,celsius\n")
    stamps = [stamp(minute) for minute in range(END + 1)]
    for room, celsius in CELSIUS.items():
        file.writelines(f"{time},{room},{celsius}\n" for time in stamps)

with open("handling.csv", "w") as file:
    file.write("time,action,lot,room,all_of,part_of\n")
    for hour in range(HOURS):
        start = hour * 60
        blocks = [f"K{hour}-{n}" for n in range(40)]
        file.write(f"{stamp(start)},haul,H{hour},deck,,\n")
        for n, block in enumerate(blocks):
            file.write(f"{stamp(start + n + 1)},block,{block},{FREEZERS[n % 8]},,H{hour}\n")
        file.write(f"{stamp(start + 40)},finish,H{hour},,,\n")
        file.write(f"{stamp(start + 220)},pallet,P{hour},hold,{' '.join(blocks)},\n")

report = run()
assert "Waiting to be frozen: 0 lots" in report
assert sum(" block " in line for line in report.splitlines()) == HOURS * 40

# A pallet's worst block spent 40 minutes on deck, and has been frozen ever since.
pallets = [line.split() for line in report.splitlines() if " pallet " in line]
assert len(pallets) == HOURS
for lot, _, _, _, grade, spent, *_, missing in pallets:
    thousandths = 40_000 + END - int(lot[1:]) * 60 - 40
    assert round(float(spent) * 1000) == thousandths, (lot, spent)
    assert grade == ("A" if thousandths <= 60_000 else "B"), (lot, grade)
    assert missing == "0m", (lot, missing)

# The readings give the same report as a Norwegian spreadsheet saves them.
with open("temperatures.csv") as file:
    norwegian = file.read().replace(",", ";").replace("\n", ";dør åpen\r\n")

for saved in [norwegian.encode("cp1252"), norwegian.replace(";-", ";\u2212").encode("utf-8")]:
    with open("temperatures.csv", "wb") as file:
        file.write(saved)
    assert run() == report

# Now every haul goes through one bin that's never emptied, and no room has the same temperature for
# two minutes running. The bin changes rooms as each block is taken, so its path is long too.
with open("temperatures.csv", "w") as file:
    file.write("time,room,celsius\n")
    for room, celsius in CELSIUS.items():
        file.writelines(f"{time},{room},{celsius - n % 2}\n" for n, time in enumerate(stamps))

made = ["BIN"]
with open("handling.csv", "w") as file:
    file.write("time,action,lot,room,all_of,part_of\n")
    for hour in range(HOURS):
        start = hour * 60
        blocks = [f"K{hour}-{n}" for n in range(40)]
        file.write(f"{stamps[start]},haul,H{hour},deck,,\n")
        file.write(f"{stamps[start]},{'add,BIN,' if hour else 'batch,BIN,deck'},H{hour},\n")
        for n, block in enumerate(blocks):
            file.write(f"{stamps[start + n + 1]},block,{block},hold,,BIN\n")
            file.write(f"{stamps[start + n + 1]},move,BIN,{'deck' if n % 2 else 'hold'},,\n")
        file.write(f"{stamps[start + 50]},pallet,P{hour},hold,{' '.join(blocks)},\n")
        made += blocks + [f"P{hour}"]


# Returns the lot's row of the report, and then the rows of each part.
def history(lot):
    (row,), *parts = [
        [line.split() for line in part.splitlines()[2:]] for part in run("--history", lot).split("\n\n")
    ]
    return row, *parts


*_, went_into = history("H0")
assert [lot for lot, *_ in went_into] == made

# The last pallet's last two blocks tie, so its path leaves the bin with the first of them.
row, stays, lost, made_from, went_into = history(made[-1])
assert len(stays) == HOURS * 40 + 1
assert stays[-1][-1] == row[-6]
assert sum(round(float(stay[-2]) * 1000) for stay in stays) == round(float(row[-6]) * 1000)
assert [haul for haul, _ in made_from] == [f"H{hour}" for hour in range(HOURS)]
assert went_into == []

# An hour costs the bin 20.02 in its first 40 minutes, and 20 in the rest.
assert lost == [["A", "2027-01-01T01:39:00Z", "BIN", "deck"], ["B", "2027-01-01T05:00:00Z", "BIN", "deck"]]

# On the same trip, the bin is inspected as each block is taken, and found to be one grade worse
# every hour. So the policy has a grade for each hour, and an hour's later inspections change nothing.
with open("policy.json") as file:
    policy = json.load(file)

policy["grades"] = [{"name": f"G{n}", "limit": 100 * (n + 1)} for n in range(HOURS + 1)]
with open("policy.json", "w") as file:
    json.dump(policy, file)

with open("handling.csv") as file:
    header, *rows = file.read().splitlines()

with open("handling.csv", "w") as file:
    file.write(f"{header},found_grade\n")
    file.writelines(f"{row},\n" for row in rows)
    for hour in range(HOURS):
        file.writelines(f"{stamps[hour * 60 + n + 1]},inspect,BIN,,,,G{hour + 1}\n" for n in range(40))

row, stays, lost, *_ = history(made[-1])
inspections = [stay for stay in stays if stay[3] == "inspected"]
assert len(stays) == HOURS * 41 + 1
assert [stay[-1] for stay in inspections] == [f"{100 * (hour + 1)}.0001" for hour in range(HOURS)]
assert sum(round(float(stay[-2]) * 10_000) for stay in stays) == round(float(row[-6]) * 10_000)
assert lost == [[f"G{hour}", *stay[:3]] for hour, stay in enumerate(inspections)]
assert row in [line.split() for line in run().splitlines()]
