"""The Python side of schedules.stet, which passes each call on to the older module."""
from __future__ import annotations

from datetime import date

import timesheet
from stet import BadSchedule, Employee, Length, OldCount, Plan, Span, TimeOff


class Schedules:
    def __init__(self, by_employee):
        self.by_employee = by_employee

    @staticmethod
    def read(text: str) -> Schedules:
        try:
            return Schedules(timesheet.read_schedules(text))
        except timesheet.ScheduleError as error:
            raise BadSchedule(error.line, error.message) from None

    def employees(self) -> list[Employee]:
        return [
            Employee(id, schedules[-1].name, schedules[-1].last)
            for id, schedules in self.by_employee.items()
        ]

    def expand(self, employee: str, first: date, last: date) -> list[Plan]:
        return [
            Plan([Span(start, end) for start, end in hours], holiday)
            for _, hours, holiday in timesheet.expand(self.by_employee[employee], first, last)
        ]

    def old_count(self, employee: str, time_off: list[TimeOff], year: int, month: int) -> OldCount:
        absences = [timesheet.Absence(off.first, off.last, old_length(off.length)) for off in time_off]
        arguments = self.by_employee[employee], absences, year, month
        return OldCount(timesheet.monthly_count(*arguments), timesheet.day_fractions(*arguments))


def old_length(length: Length) -> str | int:
    match length:
        case Length.minutes(minutes):
            return minutes
        case _:
            return length.name
