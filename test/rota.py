#!/usr/bin/env python3
"""Times the built program's drafts of long histories that are kept as short rows.

Each time is compared with another on the same machine, so a slow machine doesn't matter.
"""
import json
import os
import random
import shutil
import subprocess
import time
from datetime import date, timedelta
from pathlib import Path

HEADERS = {
    "schedules": "employee,name,from,until,holidays,mon,tue,wed,thu,fri,sat,sun",
    "absences": "employee,from,until,part,reason",
    "meals": "employee,date,time,note",
    "extra-shifts": "employee,date,hours,note",
}
FIRST = date(2027, 2, 1)


def one_row(_weekdays):
    return {"schedules": [f"Ana,{FIRST},,off" + ",09:00-17:00" * 5 + ",,"]}


def daily_rota(weekdays):
    def hours(day):
        return ",".join("09:00-17:00" if each == day.weekday() else "" for each in range(7))

    return {"schedules": [f"Ana,{day},{day},off,{hours(day)}" for day in weekdays]}


def newest_first(weekdays):
    return daily_rota(weekdays[::-1])


def shuffled(weekdays):
    return daily_rota(random.Random(1).sample(weekdays, len(weekdays)))


def daily_absences(weekdays):
    return one_row(weekdays) | {"absences": [f"{day},{day},09:00-10:00,late" for day in weekdays]}


def daily_meals(weekdays):
    return one_row(weekdays) | {"meals": [f"{day},12:45,client" for day in weekdays]}


def daily_extra_shifts(weekdays):
    # Each runs into the next morning's shift, and is then not worked, so it's checked for a clash.
    return one_row(weekdays) | {
        "extra-shifts": [f"{day},23:00-10:00,on call" for day in weekdays],
        "absences": [f"{FIRST},9999-12-31,23:00-10:00,not called"],
    }


def draft(rows_of, employees, years):
    """Drafts the last month of these years, after empty orders. Returns it and the seconds it took."""
    days = [FIRST + timedelta(n) for n in range((FIRST.replace(year=FIRST.year + years) - FIRST).days)]
    *ordered, last = sorted({f"{day:%Y-%m}" for day in days})
    shutil.rmtree("orders", ignore_errors=True)
    os.mkdir("orders")
    for month in ordered:
        Path(f"orders/{month}.json").write_text(json.dumps({"month": month, "lines": []}))

    rows = rows_of([day for day in days if day.weekday() < 5])
    for name, header in HEADERS.items():
        lines = [f"E{number},{row}" for number in range(employees) for row in rows.get(name, [])]
        Path(f"{name}.csv").write_text("\n".join([header, *lines, ""]))

    command, seconds = [os.environ["PROGRAM"], "show", ".", last, "--csv"], []
    for _ in range(2):
        start = time.monotonic()
        printed = subprocess.run(command, check=True, capture_output=True, text=True).stdout
        seconds.append(time.monotonic() - start)
    assert len(printed.splitlines()) == 1 + employees
    return printed, min(seconds)


shutil.copy(Path(__file__).parent.parent / "example/rules.json", ".")

expected, usual = draft(one_row, employees=100, years=5)
printed, taken = draft(daily_rota, employees=100, years=5)
assert printed == expected
assert taken < 15 * usual, f"a row for each weekday took {taken:.1f} s, and one row each {usual:.1f} s"

# The same rows and days take as long when they're one long history as when they're many short ones.
too_slow = []
for rows_of in [daily_rota, newest_first, shuffled, daily_absences, daily_meals, daily_extra_shifts]:
    _, short = draft(rows_of, employees=80, years=1)
    _, long = draft(rows_of, employees=1, years=80)
    if long > 4 * short:
        too_slow.append(f"{rows_of.__name__}: {long:.1f} s against {short:.1f} s")
assert not too_slow, "; ".join(too_slow)
