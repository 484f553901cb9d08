{
  "first_month": "2027-02",
  "rules": [
    {
      "from": "2027-01-01",
      "meal_breaks": ["12:30-13:30", "01:00-02:00"],
      "minutes_each_side": 30,
      "midday": "12:30",
      "half_days": "if_into_meal_break",
      "half_day_minutes": 180
    }
  ],
  "prices": [{"from": "2027-02", "value": "10.00", "employer": "6.00"}]
}
