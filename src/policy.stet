// The contents of rules.json. Rules and prices are dated, so that a new one doesn't change earlier
// months.
import json { Json }
import time
import ./entitlement { Rules }
import ./price { Amount, Price }

pub data DatedPrice { from: time.YearMonth, value: Amount, employer: Amount }
  where price.is_allowed(value.euros, employer.euros),
    "the value must be from 0.01 to 100.00, and the employer's share from 50% to 60% of it"

pub data Policy { first_month: time.YearMonth, rules: List<Rules>, prices: List<DatedPrice> = [] }
  where rules.size > 0 and rules[0].from <= first_month.first_day(),
    "the first rules must apply from the start of first_month, or earlier",
    rules.all(each => each.from.year > 0), "there is no year 0",
    every i in 1..rules.size { rules[i - 1].from < rules[i].from },
    "rules must be listed by date, with the oldest first",
    every i in 1..prices.size { prices[i - 1].from < prices[i].from },
    "prices must be listed by month, with the oldest first"

Policy is Json

pub fn Policy.read(text: Str) -> Policy { json.decode_strict<Policy>(text) }

pub fn Policy.rules_on(self, date: time.Date) -> read Rules? {
  claim if date >= @first_month.first_day() { result is not none }
  claim (result is none) == every rules in @rules { date < rules.from }

  // They're the latest that have begun.
  claim if result is some(found) {
    @rules.has(found) and found.from <= date and every other in @rules {
      other == found or other.from < found.from or date < other.from
    }
  }

  @rules.last_where(rules => rules.from <= date)
}

pub fn Policy.price_in(self, month: time.YearMonth) -> Price? {
  claim (result is none) == every entry in @prices { month < entry.from }

  // It's the latest that has begun.
  claim if result is some(found) {
    any entry in @prices {
      entry.value.euros == found.value
        and entry.employer.euros == found.employer
        and entry.from <= month
        and every other in @prices {
          other == entry or other.from < entry.from or month < other.from
        }
    }
  }

  latest = try @prices.last_where(entry => entry.from <= month)
  Price { value: latest.value.euros, employer: latest.employer.euros }
}
