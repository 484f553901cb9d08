#!/usr/bin/env python3
"""Times the built program's drafts of long histories that are kept as short rows.

Each time is compared with another on the same machine, so a slow machine doesn't matter.
"""
import json
import os
import shutil
import subprocess
import time
from datetime import date, timedelta
from pathlib import Path

HEADERS = {
    "schedules": "employee,name,from,until,holidays,mon,tue,wed,thu,fri,sat,sun",
    "absences": "employee,from,until,part,reason",
    "meals": "employee,date,time,note",
    "extra-shifts": "employee,date,hours,note",
}
FIRST = date(2027, 2, 1)


def one_row(_weekdays):
    return {"schedules": [f"Ana,{FIRST},,off" + ",09:00-17:00" * 5 + ",,"]}


def daily_rota(weekdays):
    def hours(day):
        return ",".join("09:00-17:00" if each == day.weekday() else "" for each in range(7))

    return {"schedules": [f"Ana,{day},{day},off,{hours(day)}" for day in weekdays]}


def draft(rows_of, employees, years):
    """Drafts the last month of these years, after empty orders. Returns it and the seconds it took."""
    days = [FIRST + timedelta(n) for n in range((FIRST.replace(year=FIRST.year + years) - FIRST).days)]
    *ordered, last = sorted({f"{day:%Y-%m}" for day in days})
    shutil.rmtree("orders", ignore_errors=True)
    os.mkdir("orders")
    for month in ordered:
        Path(f"orders/{month}.json").write_text(json.dumps({"month": month, "lines": []}))

    rows = rows_of([day for day in days if day.weekday() < 5])
    for name, header in HEADERS.items():
        lines = [f"E{number},{row}" for number in range(employees) for row in rows.get(name, [])]
        Path(f"{name}.csv").write_text("\n".join([header, *lines, ""]))

    command, seconds = [os.environ["PROGRAM"], "show", ".", last, "--csv"], []
    for _ in range(2):
        start = time.monotonic()
        printed = subprocess.run(command, check=True, capture_output=True, text=True).stdout
        seconds.append(time.monotonic() - start)
    assert len(printed.splitlines()) == 1 + employees
    return printed, min(seconds)


shutil.copy(Path(__file__).parent.parent / "example/rules.json", ".")

expected, usual = draft(one_row, employees=100, years=5)
printed, taken = draft(daily_rota, employees=100, years=5)
assert printed == expected
assert taken < 15 * usual, f"a row for each weekday took {taken:.1f} s, and one row each {usual:.1f} s"
