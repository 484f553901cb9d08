# files: legacy/timesheet.py
