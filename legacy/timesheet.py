"""The company's older module: work schedules, and the flat monthly count of meal vouchers.

Times are minutes from the midnight that starts a day, so a night shift ends after 1440.
"""

import calendar
import csv
import io
import math
import re
from bisect import bisect_left
from contextlib import suppress
from dataclasses import dataclass
from datetime import date, timedelta
from decimal import Decimal
from functools import cache

MINUTES_PER_DAY = 24 * 60
MAX_NIGHT_PAUSE_HOURS = 6  # Before a period that starts on the next date.
WEEKDAYS = ["mon", "tue", "wed", "thu", "fri", "sat", "sun"]
COLUMNS = ["employee", "name", "from", "until", "holidays", *WEEKDAYS]


class ScheduleError(Exception):
    """A mistake in the file of schedules."""

    def __init__(self, line, message):
        super().__init__(f"line {line}: {message}")
        self.line = line
        self.message = message


@dataclass(frozen=True)
class Schedule:
    """An employee's weekly hours from one date to another, both included."""

    name: str
    first: date
    last: date
    works_holidays: bool
    week: tuple  # For each weekday, the hours of each week of its rotation.

    def hours_on(self, day):
        rotation = self.week[day.weekday()]
        weeks_passed = ((day - self.first).days + self.first.weekday()) // 7
        return rotation[weeks_passed % len(rotation)]


def easter(year):
    """Easter Sunday, by the anonymous Gregorian algorithm, whose letters these are."""
    a = year % 19
    b, c = divmod(year, 100)
    d, e = divmod(b, 4)
    g = (8 * b + 13) // 25
    h = (19 * a + b - d - g + 15) % 30
    i, k = divmod(c, 4)
    l = (32 + 2 * e + 2 * i - h - k) % 7
    m = (a + 11 * h + 22 * l) // 451
    month, day = divmod(h + l - 7 * m + 114, 31)
    return date(year, month, day + 1)


@cache
def public_holidays(year):
    """The names of the public holidays of mainland France, by date."""
    sunday = easter(year)
    return {
        sunday + timedelta(1): "Lundi de Pâques",
        sunday + timedelta(39): "Ascension",
        sunday + timedelta(50): "Lundi de Pentecôte",
        date(year, 1, 1): "Jour de l'an",
        date(year, 5, 1): "Fête du Travail",
        date(year, 5, 8): "Victoire 1945",
        date(year, 7, 14): "Fête nationale",
        date(year, 8, 15): "Assomption",
        date(year, 11, 1): "Toussaint",
        date(year, 11, 11): "Armistice 1918",
        date(year, 12, 25): "Noël",
    }


def parse_hours(text):
    """Reads a day such as "09:00-12:30 13:30-17:00", "22:00-06:00" or "off" as (start, end) pairs."""
    if text.strip() in ("", "off"):
        return ()

    hours = []
    for word in text.split():
        match = re.fullmatch(r"([01]\d|2[0-3]):([0-5]\d)-([01]\d|2[0-3]):([0-5]\d)", word, re.ASCII)
        if not match:
            raise ValueError(f"expected hours such as 09:00-12:30, but found {word!r}")
        start = int(match[1]) * 60 + int(match[2])
        length = (int(match[3]) * 60 + int(match[4]) - start) % MINUTES_PER_DAY
        if length == 0:
            raise ValueError(f"{word} starts and ends at the same time")
        if hours and start < hours[-1][1]:
            start += MINUTES_PER_DAY  # It resumes after midnight.
        if start >= MINUTES_PER_DAY and start - hours[-1][1] > MAX_NIGHT_PAUSE_HOURS * 60:
            raise ValueError(
                f"the hours {text.strip()!r} seem out of order, or overlap: they would resume "
                f"on the next date, after a pause of more than {MAX_NIGHT_PAUSE_HOURS} hours"
            )
        if hours and (start < hours[-1][1] or start + length > hours[0][0] + MINUTES_PER_DAY):
            raise ValueError(f"the hours {text.strip()!r} overlap, or last more than a day")
        hours.append((start, start + length))
    return tuple(hours)


@cache  # A rota repeats a few weeks in thousands of rows.
def parse_week(cells):
    return tuple(tuple(map(parse_hours, cell.split("/"))) for cell in cells)


def parse_date(text):
    # By itself, fromisoformat takes other forms too, and reads the week 2027-W06 as its Monday.
    if re.fullmatch(r"\d{4}-\d\d-\d\d", text, re.ASCII):
        with suppress(ValueError):
            return date.fromisoformat(text)
    raise ValueError(f"expected a date such as 2027-01-31, but found {text!r}")


def parse_schedule(row):
    if not row["employee"]:
        raise ValueError("the employee is missing")
    if row["holidays"] not in ("off", "worked"):
        raise ValueError("holidays must be off or worked")
    first = parse_date(row["from"])
    last = parse_date(row["until"]) if row["until"] else date.max
    if last < first:
        raise ValueError("until is before from")
    week = parse_week(tuple(row[weekday] for weekday in WEEKDAYS))
    return Schedule(row["name"], first, last, row["holidays"] == "worked", week)


def find_separator(text):
    """A semicolon if that gives the header its column of employees, or else a comma."""
    with suppress(csv.Error):
        header = next(csv.reader(io.StringIO(text, newline=""), delimiter=";"), [])
        if "employee" in map(str.strip, header):
            return ";"
    return ","


def check_quotes(cells, separator):
    """Two stray quotes are valid CSV, and make one cell of all the rows between them."""
    if any(separator in cell and ("\n" in cell or "\r" in cell) for cell in cells):
        raise ValueError("a quoted cell seems to hold other rows, so keep it on one line")


def read_rows(text):
    """Yields (employee, schedule, line) for each row of schedules.csv."""
    text = text.removeprefix("\ufeff")
    separator = find_separator(text)
    reader = csv.reader(io.StringIO(text, newline=""), delimiter=separator, strict=True)
    try:
        header = [name.strip() for name in next(reader, [])]
        check_quotes(header, separator)
        if any(header.count(name) != 1 for name in COLUMNS):
            raise ValueError("expected the columns " + ", ".join(COLUMNS))
        for cells in reader:
            if not any(cells):
                continue
            check_quotes(cells, separator)
            if len(cells) != len(header):
                raise ValueError(f"expected {len(header)} cells, but found {len(cells)}")
            row = dict(zip(header, map(str.strip, cells)))
            yield row["employee"], parse_schedule(row), reader.line_num
    except (ValueError, csv.Error) as error:
        raise ScheduleError(max(reader.line_num, 1), str(error)) from None


def overlapping_lines(rows):
    """Yields lines that share a date with one above them, of which the least is the file's first.

    The rows are one employee's (schedule, line), oldest first.
    """
    kept, kept_line = rows[0]
    for schedule, line in rows[1:]:
        overlaps = schedule.first <= kept.last
        if overlaps:
            yield max(line, kept_line)
        # Of two that overlap, the one that was just yielded can't lead to an earlier line.
        if not overlaps or line < kept_line:
            kept, kept_line = schedule, line


def read_schedules(text):
    """Reads the text of schedules.csv, and returns each employee's schedules, oldest first."""
    by_employee, errors = {}, []
    try:
        for employee, schedule, line in read_rows(text):
            by_employee.setdefault(employee, []).append((schedule, line))
    except ScheduleError as error:
        errors.append(error)  # An overlap among the rows above it comes first.

    for employee, rows in by_employee.items():
        rows.sort(key=lambda row: row[0].first)
        if line := min(overlapping_lines(rows), default=None):
            errors.append(ScheduleError(line, f"{employee} already has a schedule on some of these dates"))
    if errors:
        raise min(errors, key=lambda error: error.line)
    return {employee: [schedule for schedule, _ in rows] for employee, rows in by_employee.items()}


def expand(schedules, first, last):
    """Yields (day, hours, holiday) for every day from first to last, both included.

    The holiday is the name of a public holiday that cancelled the day's hours, or else None.
    The schedules are oldest first and don't overlap, as read_schedules returns them.
    """
    at = bisect_left(schedules, first, key=lambda schedule: schedule.last)
    for ordinal in range(first.toordinal(), last.toordinal() + 1):
        day, hours, holiday = date.fromordinal(ordinal), (), None
        if at < len(schedules) and schedules[at].first <= day:
            schedule = schedules[at]
            hours = schedule.hours_on(day)
            if hours and not schedule.works_holidays:
                holiday = public_holidays(day.year).get(day)
            if day == schedule.last:
                at += 1
        yield day, () if holiday else hours, holiday


@dataclass(frozen=True)
class Absence:
    """Time off on each day from first to last: "day", "half", or a number of minutes."""

    first: date
    last: date
    length: str | int

    def fraction_of(self, hours):
        if self.length == "day":
            return Decimal(1)
        if self.length == "half":
            return Decimal("0.5")
        scheduled = sum(end - start for start, end in hours)
        return round(Decimal(min(self.length, scheduled)) / scheduled, 2)


def day_fractions(schedules, absences, year, month):
    """What each day of the month counts for: one if it's scheduled, less each of its absences.

    Absences are subtracted one by one, so a day on which two overlap can go below zero.
    """
    last = date(year, month, calendar.monthrange(year, month)[1])
    fractions = []
    for day, hours, _ in expand(schedules, last.replace(day=1), last):
        fraction = Decimal(0)
        if hours:
            fraction += 1 - sum(a.fraction_of(hours) for a in absences if a.first <= day <= a.last)
        fractions.append(fraction)
    return fractions


def monthly_count(schedules, absences, year, month):
    """The month's vouchers: the sum of its days, rounded to the nearest, with a half going up."""
    return math.floor(sum(day_fractions(schedules, absences, year, month)) + Decimal("0.5"))
