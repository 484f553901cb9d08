// The contents of rules.json. Rules are dated, so that a new one doesn't change earlier months.
import json { Json }
import time
import ./entitlement { Rules }

pub data Policy { first_month: time.YearMonth, rules: List<Rules> }
  where rules.size > 0 and rules[0].from <= first_month.first_day(),
    "the first rules must apply from the start of first_month, or earlier",
    rules.all(each => each.from.year > 0), "there is no year 0",
    every i in 1..rules.size { rules[i - 1].from < rules[i].from },
    "rules must be listed by date, with the oldest first"

Policy is Json

pub fn Policy.read(text: Str) -> Policy { json.decode_strict<Policy>(text) }

pub fn Policy.rules_on(self, date: time.Date) -> read Rules? {
  claim if date >= @first_month.first_day() { result is not none }
  claim (result is none) == every rules in @rules { date < rules.from }

  // They're the latest that have begun.
  claim if result is some(found) {
    @rules.has(found) and found.from <= date and every other in @rules {
      other == found or other.from < found.from or date < other.from
    }
  }

  @rules.last_where(rules => rules.from <= date)
}
