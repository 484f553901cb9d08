# Meal voucher day count
`vouchers` orders a French company's meal vouchers day by day. Each month is ordered in advance. When
an absence or a reimbursed meal comes in late, the next order corrects it, and each employee gets a
calendar that says why. Work schedules still come from the company's older Python module,
legacy/timesheet.py, which the command runs in a sandbox.

## Running it
Build it with `stet build`, which needs Python 3.11 and a C compiler. That writes tmp/main, and the
folder tmp/main.foreign that has to stay beside it.

    cp -R example tmp/company
    tmp/main order tmp/company 2027-02

    echo 'E1,2027-02-08,2027-02-10,day,sick leave' >> tmp/company/absences.csv
    echo 'E1,2027-02-16,client lunch' >> tmp/company/meals.csv

    tmp/main show tmp/company 2027-03
    tmp/main calendar tmp/company 2027-03 --employee E1
    tmp/main compare tmp/company 2027-02
    tmp/main order tmp/company 2027-03 --csv

| Command | What it does |
|-|-|
| `order DIR MONTH [--csv]` | Records the next month's order in DIR/orders, and prints it. For a month that's already ordered, it prints that order again |
| `show DIR MONTH [--csv]` | Prints a recorded order, or a draft of the next one |
| `payroll DIR MONTH [--csv]` | Gives that order in euros, with what comes off each payslip. It refuses an order with no price |
| `calendar DIR MONTH [--employee ID]` | Explains that order to each employee, with every corrected day and its reason |
| `compare DIR MONTH [--employee ID]` | Sets the month's count beside the old module's, with the days that differ |

Only `order` writes anything. The exit code is 1 if a file or a month is refused, and 2 for a wrong
command line. The calendar above begins like this:

    == Amélie Roux (E1): 18 vouchers for March 2027 ==
         22 earned this month
      -   4 taken back for earlier months
      =  18 in this order

    Corrections to February 2027
      Mo    Tu    We    Th    Fr    Sa    Su
       1     2     3     4     5     6     7
       8-    9-   10-   11    12    13    14
      15    16-   17    18    19    20    21
      22    23    24    25    26    27    28
      - Mon  8 Feb: absent (sick leave)
      - Tue  9 Feb: absent (sick leave)
      - Wed 10 Feb: absent (sick leave)
      - Tue 16 Feb: meal already reimbursed (client lunch)

## The company's folder
example/ has the four files that are needed. The CSV files are UTF-8, with commas or semicolons. Dates
are written as 2027-02-08, and a range includes both ends. **Keep old rows.** Every order recounts all
the days since the first month, so deleting an absence gives its vouchers back. Headings are in lower
case. One in meals.csv that differs from `time` only by capitals is refused. Other extra columns are ignored.

- **rules.json** has `first_month`, the first month that this command orders, and a list of `rules`,
  each in force `from` its date. To change a rule, add an entry. Editing an old one corrects the past.
  It may also have `prices`, which are described below.
- **schedules.csv** has `employee`, `name`, `from`, `until` (empty if there's no end), `holidays`
  (`off` or `worked`), and the hours for `mon` to `sun`, in the order that they're worked, such as
  `09:00-12:30 13:30-17:00` or `22:00-06:00`. `08:00-13:00/off` alternates by week, starting in the
  week of `from`. An employee may have several rows, whose dates don't overlap. A period may start on
  the next date after a pause of at most six hours, as in `20:00-23:00 05:00-07:00`. After a longer one,
  the hours seem out of order and are refused. A pause that ends on the shift's own date has no limit.
  A shift may start at the minute that the one of the day before ends. If it starts earlier, any
  command that counts both dates is refused. Recorded orders still print.
- **absences.csv** has `employee`, `from`, `until`, `part` and `reason`. The part is `day`, `morning`,
  `afternoon` or hours such as `09:00-11:00`, and applies to each date. Half days split at `midday`.
- **meals.csv** has `employee`, `date` and `note`, for each meal that was reimbursed, and may have a
  `time`, from `00:00` to `23:59`. With a time, `date` is the one on the receipt. The meal belongs to the
  shift of the day before if that's scheduled to end later than this moment, and otherwise to its own
  date. Pauses and absences don't change that, and a holiday that's off has no shift. Without a time,
  the meal belongs to `date`, so for a night shift give the date on which it starts. If a receipt falls
  both in a count's first shift and in the uncounted night before it, it cancels the counted shift.
- **extra-shifts.csv** is optional. It has `employee`, `date`, `hours` and `note`, as in
  `E2,2027-02-13,09:00-17:00,stocktaking`. The hours are one period that starts on `date`, and are added
  to that date's shift. A date may have several rows, and hours that it already has count once. It may be
  a day off, or outside the employee's schedule rows, and on a holiday that's off only the extra hours
  are worked. The notes come first in a calendar's brackets. Alternating weeks, who has left and the old
  count go by schedules.csv alone.

  If the file had any row when the latest order was recorded, the next month can't be drafted or ordered
  without it. Put it back, or leave just its header if no extra shift should count. Orders from older
  versions, which have no `had_extra_shifts` in their files, don't cause that refusal. A link to nothing
  is refused by every command that would read the file.

  An extra shift may overlap the shift of the day before or after, and a receipt that falls in both
  cancels both. But the two dates *clash* if both would earn a voucher but for meals, and either some
  minute is worked in both or one receipt cancels both. The extra shift isn't cut short: any command that
  counts both dates is refused, until the hours are corrected.

`order` saves each month twice, in **orders/** and **order-copies/**. Keep both. An order that's missing
from orders/, or differs from its copy, is refused until it's put back. A missing copy is made by the
next `order`. If `order` fails, the month may still have been recorded, so run it again to get the order.

## What a day earns
The time worked is the scheduled and extra hours that no absence covers. The first line that fits decides.
1. With no time worked, or with a reimbursed meal, the day earns nothing.
2. With `minutes_each_side` of work before one of the `meal_breaks`, and as much after it, it earns
   one voucher.
3. Any other day is a half day. With less than `half_day_minutes` of work, it earns nothing. Otherwise
   `half_days` decides: `no_voucher`, `voucher`, or `if_into_meal_break`, which gives one if some of
   the work falls within a meal break.

An order is the month's days, plus those given back, less those taken back and any excess carried in.
If that's below zero, nothing is ordered and the rest is carried out to the next order.

## Prices, leavers and payroll
Prices go in rules.json, oldest first, and each applies from its month until the next one's:

    "prices": [{"from": "2027-02", "value": "10.00", "employer": "6.00"}]

Amounts are euros, with a dot and two decimals. The value is from 0.01 to 100.00, the employer's share
is from 50% to 60% of it, and the employee pays the rest. An order is recorded with its month's price,
so editing `prices` changes only orders to come. Once an order has a price, every later one needs one.

An employee has left if all their schedule rows end before the order's month begins. In an order that
has a price:
- What a leaver would carry out is settled on their payslip instead. They repay the employer's share of
  their latest vouchers that aren't settled yet, each at the price of the order that it came in. One
  from an order with no price counts at the price of the first order that has one.
- What a leaver would be ordered first undoes their settled vouchers, earliest ordered first. Each is
  refunded at what they repaid, and only the rest is ordered.
- Someone who hasn't left, as after a return or a leaving date that was a mistake, has as many vouchers
  refunded as the smallest of these: their days given back, what they would otherwise be ordered, and
  what stands settled. They're chosen and priced like a leaver's, and only the rest is ordered. Any day
  given back counts, whatever the cause, such as a withdrawn absence or a late extra shift.
- A last column, `Settled`, counts those vouchers, and is negative for refunds. The calendar's sum has
  a line for them, with the amount.

`payroll` lists each employee who has vouchers ordered, settled or refunded. Its CSV columns are:

    month,employee,name,vouchers,value,employer_share,employee_share,settled,repayment,deduction

The value and the two shares are for the vouchers ordered. `repayment` is for those settled, and is
negative for a refund. `deduction` is the employee's share plus the repayment.

## What's proved, and what's only tested
The proofs start from the rules, rows and saved orders as they were read. They take Python's word for
who the employees are, their scheduled hours, the public holidays and when each schedule ends.

**Proved of a day**
- It earns a voucher exactly as the three lines above say, by that employee's own hours, extra shifts,
  absences and meals, and by the latest rules that had begun on its date. Nobody else's rows play a part.
- Its hours are the scheduled ones and those of that date's extra shifts, and no others. Repeating or
  reordering the rows of extra-shifts.csv doesn't change whether it earns a voucher.
- It earns nothing if a reimbursed meal belongs to it (see meals.csv above), or if a receipt's time falls
  between its shift's start and end. No other meal cancels it.
- It earns nothing if it has a `day` absence.
- Absences that overlap or repeat take each minute just once, and adding one never earns a voucher. An
  absence takes nothing from other dates, except that one given in hours may reach the shift of the day
  before or after.
- Its reason, such as "absent" or "public holiday", is the true one. The note in brackets after it,
  and the earlier reason after "was", are only tested.

**Proved of an order**
- A new order counts each date since the first month once for each employee, so no day earns two
  vouchers. Their line lists exactly the days that gained or lost one, and the month's working days
  and holidays that earn none.
- An order is never negative, and each line adds up: days gained - days lost - carried in = order -
  carried out - settled. Whoever still owes is on the order, with all that they owe.
- After a new order, all that an employee was ever ordered, less what they still owe and what stands
  settled, is the number of days that they earned. A line changes nobody else's account.
- Working out the next order fails for just three reasons: someone who was ordered a voucher is missing
  from schedules.csv; it has no price and an earlier order had one; or someone's shifts on neighbouring
  dates overlap in schedules.csv, or clash through an extra shift. That a good folder isn't refused
  while it's being read is only tested.
- A new order records whether any extra shift was read. If the latest saved order says so, no draft is
  made until extra-shifts.csv has been read. Refusing a link to nothing is only tested.
- A saved order is accepted only if it follows from those before it. It has to be for the next month,
  have a price if an earlier one had, list nobody twice and leave out nobody who owes. It can't give a
  day a second voucher or take back one that wasn't given, and its numbers and repayments have to add
  up, though a line may lack a settlement or a refund that a new order would have. It's refused if its
  copy holds a different order.
- The text that's saved for an order reads back as that order. `order` prints only after the order has
  been recorded or found, and prints that same order. Laying it out is only tested.
- The command never overwrites, renames or removes a file, and only `order` writes one.

**Proved of the money**
- A new order has the latest price that had begun by its month.
- It settles and refunds just the vouchers that the rules above name, at the prices that they name. Only
  leavers settle.
- While an employee's vouchers stand settled after a new order with a price, it gives them no more
  vouchers than its own month earns.
- An employee's repayments less their refunds are, to the cent, the employer's share of their vouchers
  that stand settled, and are never below zero. No voucher is repaid again while it stands settled.
- Given a price, a number of vouchers and a repayment, payroll's value, shares and deduction are right.
  That each row is given its own line's numbers and the order's price is only tested.

**Checked on every new order and draft:** the files can break these four rules, and the command then
refuses to go on. It's proved that the check misses no case.
- No minute is among an employee's hours from schedules.csv on two dates.
- No minute of work, including extra shifts, counts towards two dates' vouchers.
- No minute of work whose voucher a meal cancelled counts towards another date's.
- No meal cancels two dates that would both earn a voucher but for meals.

The check covers the dates from the start of the first month to the end of the order's, so it leaves out
the night before the first month.

**Also checked as it runs:** no month is missing between the saved orders. Python has to list each
employee once and give one answer for each day, with hours that end by the second midnight, and none
on a holiday that's off.

**Not noticed:** if the latest order and its copy are both lost, as when the whole folder is restored
from an older backup, that month can be ordered again. An edit to any order passes if the orders still
add up and its copy is missing or has the same edit. A lost extra-shifts.csv passes if the latest order
is from a version that didn't record whether it had rows.

**Only tested:** the Python module, reading the files without losing a row, the names of the orders'
files, making and finding their copies, `compare`, and the tables and calendars that are printed. So
are the limits on a price, that later edits leave a recorded month's amounts as they were, and that a
missing extra-shifts.csv is either refused or the same as one with only its header.
Nothing proves that the command can't crash. It's compared with a plain model on generated histories
of three employees over four months, with changing schedules, rules and prices, overlapping and extra
shifts, night meals, holidays and leavers. There each order is saved and read back, and its payroll and
each calendar's sum and reasons are compared too. Ordering is tested against kills, power cuts, disk
faults and a second run at the same time.

An order for 1,000 employees with five years to recount took about 12 seconds and under 400 MB. Settling
all five years with every one of them in one order took no longer, and about 520 MB. Time grows in
step with the rows and days, however the rows are sorted. That draft took about 13 seconds with an absence,
a meal and an extra shift for everyone on every weekday, and 30 to 40 with a row in schedules.csv for each.
For 100 employees, such a rota took about 3 seconds.
