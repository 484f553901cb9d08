employee,name,from,until,holidays,mon,tue,wed,thu,fri,sat,sun
E1,Amélie Roux,2024-09-02,,off,09:00-12:30 13:30-17:00,09:00-12:30 13:30-17:00,09:00-12:30 13:30-17:00,09:00-12:30 13:30-17:00,09:00-12:30 13:30-17:00,,
E2,Karim Benali,2026-01-05,,off,09:00-17:00,09:00-17:00,08:00-12:00,09:00-17:00,08:00-13:00/off,,
E3,Zoé Martin,2025-03-03,,worked,22:00-06:00,22:00-06:00,22:00-06:00,,,,
