#!/usr/bin/env python3
"""Orders a year for 500 people with the built program, reporting every absence a month late.

Extra Saturdays come in late too. Then it settles with them all.
"""
import csv
import json
import os
import random
import subprocess
from collections import Counter
from datetime import date, timedelta
from decimal import Decimal
from pathlib import Path

EMPLOYEES = [f"E{number}" for number in range(500)]
MONTHS = [f"2027-{month:02}" for month in range(2, 13)] + ["2028-01"]
DAYS = [date(2027, 2, 1) + timedelta(offset) for offset in range(365)]


def run(*arguments):
    return subprocess.check_output([os.environ["PROGRAM"], *arguments], text=True)


def append(name, rows):
    with open(name, "a", newline="") as file:
        csv.writer(file).writerows(rows)


# The year is ordered with no prices.
rules = json.loads((Path(__file__).parent.parent / "example/rules.json").read_text())
del rules["prices"]
Path("rules.json").write_text(json.dumps(rules))
append("schedules.csv", ["employee name from until holidays mon tue wed thu fri sat sun".split()])
append("schedules.csv", [[e, e, "2020-01-01", "", "worked", *["09:00-17:00"] * 5, "", ""] for e in EMPLOYEES])
append("absences.csv", [["employee", "from", "until", "part", "reason"]])
append("meals.csv", [["employee", "date", "note"]])
append("extra-shifts.csv", [["employee", "date", "hours", "note"]])

random.seed(1)
lost = {employee: set() for employee in EMPLOYEES}
saturdays = {employee: set() for employee in EMPLOYEES}
ordered, months_with_debt = Counter(), 0
for month in MONTHS:
    working_days = {day for day in DAYS if day.weekday() < 5 and f"{day:%Y-%m}" <= month}
    rows = list(csv.DictReader(run("order", ".", month, "--csv").splitlines()))
    assert len(rows) == len(EMPLOYEES)
    for row in rows:
        employee = row["employee"]
        balance = len((working_days | saturdays[employee]) - lost[employee]) - ordered[employee]
        assert (int(row["order"]), int(row["carried_out"])) == (max(balance, 0), max(-balance, 0)), row
        ordered[employee] += int(row["order"])
        months_with_debt += balance < 0

    this_month = [day for day in DAYS if f"{day:%Y-%m}" == month]
    absences, meals, extra_shifts = [], [], []
    for employee in EMPLOYEES:
        for length in random.choices([1, 3, 45], weights=[20, 10, 1], k=2):
            first = random.choice(this_month)
            absences.append([employee, first, first + timedelta(length - 1), "day", "leave"])
            lost[employee].update(first + timedelta(offset) for offset in range(length))
        meals.append([employee, random.choice(this_month), "client"])
        lost[employee].add(meals[-1][1])
        for day in random.choices([day for day in this_month if day.weekday() == 5], k=2):
            extra_shifts.append([employee, day, "09:00-17:00", "stocktaking"])
            saturdays[employee].add(day)
    append("absences.csv", absences)
    append("meals.csv", meals)
    append("extra-shifts.csv", extra_shifts)

assert months_with_debt > 0
assert run("calendar", ".", MONTHS[-1]).count(" in this order\n") == len(EMPLOYEES)
assert "\nTotal " in run("compare", ".", MONTHS[-1])

# Prices come in, and it turns out that everyone left after their first day, and only came
# back for those Saturdays.
rules["prices"] = [{"from": "2028-02", "value": "99.99", "employer": "59.99"}]
Path("rules.json").write_text(json.dumps(rules))
Path("schedules.csv").write_text(Path("schedules.csv").read_text().replace("2020-01-01,,", "2020-01-01,2027-02-01,"))
run("order", ".", "2028-02")
rows = list(csv.DictReader(run("payroll", ".", "2028-02", "--csv").splitlines()))
assert len(rows) == len(EMPLOYEES)
for row in rows:
    employee = row["employee"]
    excess = ordered[employee] - len(({DAYS[0]} | saturdays[employee]) - lost[employee])
    assert (int(row["settled"]), row["deduction"]) == (excess, str(excess * Decimal("59.99"))), row
assert len(run("show", ".", "2028-03", "--csv").splitlines()) == 1
