import unittest
from datetime import date

import timesheet

HEADER = "employee,name,from,until,holidays,mon,tue,wed,thu,fri,sat,sun\n"
OFFICE = "E1,Ana,2027-01-01,,off" + ",09:00-17:00" * 5 + ",,\n"


def schedules_of(rows):
    return timesheet.read_schedules(HEADER + rows)["E1"]


def days_worked(rows, first, last):
    return [day.day for day, hours, _ in timesheet.expand(schedules_of(rows), first, last) if hours]


class Schedules(unittest.TestCase):
    def test_easter(self):
        for sunday in [date(2008, 3, 23), date(2027, 3, 28), date(2038, 4, 25), date(2049, 4, 18)]:
            self.assertEqual(timesheet.easter(sunday.year), sunday)

    def test_weekends_and_holidays_are_off(self):
        may = date(2027, 5, 1), date(2027, 5, 18)
        self.assertEqual(days_worked(OFFICE, *may), [3, 4, 5, 7, 10, 11, 12, 13, 14, 18])
        holidays = [name for _, _, name in timesheet.expand(schedules_of(OFFICE), *may) if name]
        self.assertEqual(holidays, ["Ascension", "Lundi de Pentecôte"])

    def test_a_year_has_these_eleven_holidays(self):
        days = " ".join(f"{day:%m-%d}" for day in sorted(timesheet.public_holidays(2026)))
        self.assertEqual(days, "01-01 04-06 05-01 05-08 05-14 05-25 07-14 08-15 11-01 11-11 12-25")

    def test_holidays_may_be_worked(self):
        ascension = date(2027, 5, 6)
        self.assertEqual(days_worked(OFFICE.replace("off", "worked"), ascension, ascension), [6])

    def test_a_rotation_starts_in_the_week_of_the_first_date(self):
        rows = "E1,Ana,2027-02-03,,off,09:00-17:00/off,,,,off/09:00-17:00,,\n"
        self.assertEqual(days_worked(rows, date(2027, 2, 1), date(2027, 2, 28)), [12, 15, 26])

    def test_schedules_follow_one_another(self):
        rows = "E1,Ana,2027-02-09,2027-02-16,off,,09:00-17:00,,,,,\n"
        rows += "E1,Ana,2027-02-01,2027-02-08,off,09:00-17:00,,,,,,\n"
        self.assertEqual(days_worked(rows, date(2027, 2, 1), date(2027, 2, 28)), [1, 8, 9, 16])

    def test_a_night_shift_runs_past_midnight(self):
        self.assertEqual(timesheet.parse_hours("22:00-06:00"), ((1320, 1800),))
        self.assertEqual(timesheet.parse_hours("21:00-00:00 01:00-05:00"), ((1260, 1440), (1500, 1740)))

    def test_a_french_spreadsheet_is_read(self):
        text = "\ufeff" + (HEADER + OFFICE).replace(",", ";").replace("\n", "\r\n")
        self.assertEqual(timesheet.read_schedules(text)["E1"], schedules_of(OFFICE))

    def test_mistakes_are_refused_with_their_line(self):
        for rows, message in [
            (OFFICE + OFFICE, "line 3: E1 already has a schedule"),
            (OFFICE.replace("09:00", "9h"), "line 2: expected hours"),
            (OFFICE.replace("17:00", "09:00"), "starts and ends at the same time"),
            (OFFICE.replace("17:00", "13:00 12:00-17:00"), "overlap"),
            (OFFICE.replace("17:00", "23:00 01:00-10:00"), "last more than a day"),
            (OFFICE.replace("01-01", "02-30"), "expected a date"),
            (OFFICE.replace(",,off", ",2026-12-31,off"), "until is before from"),
            (OFFICE.replace("off", "no"), "holidays must be"),
            (OFFICE.replace("E1", ""), "the employee is missing"),
            ("E1,Ana\n", "expected 12 cells"),
        ]:
            with self.assertRaisesRegex(timesheet.ScheduleError, message):
                schedules_of(rows)
        with self.assertRaisesRegex(timesheet.ScheduleError, "line 1: expected the columns"):
            timesheet.read_schedules("")


class MonthlyCount(unittest.TestCase):
    def february(self, *absences):
        absences = [timesheet.Absence(date(2027, 2, a), date(2027, 2, b), n) for a, b, n in absences]
        return timesheet.monthly_count(schedules_of(OFFICE), absences, 2027, 2)

    def test_only_scheduled_days_are_subtracted(self):
        self.assertEqual(self.february(), 20)
        self.assertEqual(self.february((5, 8, "day")), 18)

    def test_fractions_add_up_before_they_are_rounded(self):
        self.assertEqual(self.february((1, 1, "half")), 20)
        self.assertEqual(self.february((1, 2, "half")), 19)
        self.assertEqual(self.february((1, 4, 120)), 19)

    def test_overlapping_absences_are_subtracted_twice(self):
        # This is one of the faults for which the count is being replaced.
        self.assertEqual(self.february((1, 28, "day"), (1, 5, "day")), -5)
