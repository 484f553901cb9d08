# Meal voucher day count
A French company has to order a month's meal vouchers before it knows who will be away. `vouchers`
makes that order by counting, day by day, what each employee earns. When an absence or a reimbursed
meal is reported late, the next order corrects it, and each employee gets a calendar that says why. The
command also works out what comes off each payslip.

Work schedules come from the company's older Python module, legacy/timesheet.py, which the command
runs in a sandbox.

## The monthly routine
Build the command with `stet build`, which needs Python 3.11 and a C compiler. That writes tmp/main,
and a folder, tmp/main.foreign, that has to stay beside it.

A company is a folder of files. Make a copy of the example, and order its first month:

```sh
cp -R example tmp/company
tmp/main order tmp/company 2027-02
```

After that, each month has the same five steps.

**1. Add what has happened to the files.** In February, Amélie was ill for three days, and had a lunch
reimbursed.

```sh
echo 'E1,2027-02-08,2027-02-10,day,sick leave' >> tmp/company/absences.csv
echo 'E1,2027-02-16,client lunch' >> tmp/company/meals.csv
```

**2. Check a draft of the next order.** It takes those four vouchers back.

```sh
tmp/main show tmp/company 2027-03
```
```text
Meal vouchers for March 2027

Employee  Name          Earned  Given back  Taken back  Carried in  Order  Carried out  Settled
E1        Amélie Roux       22           0           4           0     18            0        0
E2        Karim Benali      15           0           0           0     15            0        0
E3        Zoé Martin        15           0           0           0     15            0        0
Total                       52           0           4           0     48            0        0
```

An order is the month's days, plus those given back, less those taken back and any excess carried in.
If that's below zero, nothing is ordered, and the rest is carried out to the next order. The last column
is for [people who leave](#people-who-leave).

**3. Record the order,** and send it to the vouchers' issuer. A recorded order never changes.

```sh
tmp/main order tmp/company 2027-03 --csv > tmp/march.csv
```

**4. Give each employee their calendar.** Amélie's begins like this:

```sh
tmp/main calendar tmp/company 2027-03 --employee E1
```
```text
== Amélie Roux (E1): 18 vouchers for March 2027 ==
     22 earned this month
  -   4 taken back for earlier months
  =  18 in this order

Corrections to February 2027
  Mo    Tu    We    Th    Fr    Sa    Su
   1     2     3     4     5     6     7
   8-    9-   10-   11    12    13    14
  15    16-   17    18    19    20    21
  22    23    24    25    26    27    28
  - Mon  8 Feb: absent (sick leave)
  - Tue  9 Feb: absent (sick leave)
  - Wed 10 Feb: absent (sick leave)
  - Tue 16 Feb: meal already reimbursed (client lunch)
```

**5. Tell payroll what to deduct.**

```sh
tmp/main payroll tmp/company 2027-03
```
```text
Meal voucher payroll for March 2027

Employee  Name          Vouchers   Value  Employer share  Employee share  Settled  Repayment  Deduction
E1        Amélie Roux         18  180.00          108.00           72.00        0       0.00      72.00
E2        Karim Benali        15  150.00           90.00           60.00        0       0.00      60.00
E3        Zoé Martin          15  150.00           90.00           60.00        0       0.00      60.00
Total                         48  480.00          288.00          192.00        0       0.00     192.00
```

The value and the two shares are for the vouchers ordered. The repayment is for those that are settled,
and is negative for a refund. The deduction is the employee's share plus the repayment.

## Commands
| Command | What it does |
|-|-|
| `show DIR MONTH [--csv]` | It prints a recorded order, or a draft of the next one. |
| `order DIR MONTH [--csv]` | It records the next month's order, and prints it. For a month that's already ordered, it prints that order again. |
| `calendar DIR MONTH [--employee ID]` | It explains an order or a draft to each employee, with every corrected day and its reason. |
| `payroll DIR MONTH [--csv]` | It gives an order or a draft in euros, for each employee who has vouchers ordered, settled or refunded. It refuses one with no price. |
| `compare DIR MONTH [--employee ID]` | It sets the month's count beside the old module's, with the days that differ. |

Months are ordered one after another, and only the next can be drafted. Only `order` writes anything.
With `--csv`, each row begins with the month, the headings are written like `employer_share`, and there
is no total. The exit code is 1 if a file or a month is refused, and 2 for a wrong command line.

## The company's folder
The folder needs the first four of these files, and example/ has one of each. The CSV files are UTF-8,
with commas or semicolons. Their headings are in lower case, and extra columns are ignored. Dates are
written as 2027-02-08, and a range includes both ends.

- **rules.json** has `first_month`, which is the first month that this command orders, and a list of
  the company's `rules`, each in force `from` its date. To change a rule, add an entry, since editing an
  old one corrects the past. The file may also have `prices`.
- **schedules.csv** has `employee`, `name`, `from`, `until` (empty if there's no end), `holidays`
  (`off` or `worked`), and the hours for `mon` to `sun`. Write those in the order that they're worked,
  as in `09:00-12:30 13:30-17:00` or `22:00-06:00`. `08:00-13:00/off` alternates by week, starting in the
  week of `from`. An employee may have several rows, whose dates don't overlap.
- **absences.csv** has `employee`, `from`, `until`, `part` and `reason`. The part is `day`, `morning`,
  `afternoon` or hours such as `09:00-11:00`, and applies to each date. Half days split at `midday`.
- **meals.csv** has `employee`, `date` and `note`, for each meal that was reimbursed. It may also have
  a `time`, which helps with [night shifts](#night-shifts).
- **extra-shifts.csv** is optional. It has `employee`, `date`, `hours` and `note`, for work outside the
  schedule, as in `E2,2027-02-13,09:00-17:00,stocktaking`.

Take care of these four things:
- **Keep old rows.** Every order recounts all the days since the first month, and none before it, so
  deleting an absence gives its vouchers back. Anyone who was ever ordered a voucher has to stay in
  schedules.csv.
- **Never give a leaver's id to someone else,** since their debt passes with it.
- **Keep both orders/ and order-copies/,** where `order` saves each month twice.
- **Keep the files inside the folder.** A link that leads out of it is refused.

## What a day earns
The time worked is the scheduled and extra hours that no absence covers. The first line that fits decides.
1. With no time worked, or with a reimbursed meal, the day earns nothing.
2. With `minutes_each_side` of work before one of the `meal_breaks`, and as much after it, it earns
   one voucher.
3. Any other day is a half day. With less than `half_day_minutes` of work, it earns nothing. Otherwise
   `half_days` decides: `no_voucher`, `voucher`, or `if_into_meal_break`, which gives one if some of
   the work falls within a meal break.

## Prices
Prices go in rules.json, oldest first, and each applies from its month until the next one's:

    "prices": [{"from": "2027-02", "value": "10.00", "employer": "6.00"}]

Amounts are euros, with a dot and two decimals. The value is from 0.01 to 100.00, the employer's share
is from 50% to 60% of it, and the employee pays the rest. An order is recorded with its month's price,
so editing `prices` changes only orders to come. Once an order has a price, every later one needs one.

## What's proved, and what's only tested
The rules below for days, orders and money are proved, so the compiler has checked them for every input.
Reading the files and laying out the answers are only tested. The proofs start from the rules, rows and
saved orders as they were read. They take Python's word for who the employees are, their scheduled
hours, the public holidays and when each schedule ends. Some of them concern the
[rarer cases](#rarer-cases) below.

**Proved of a day**
- It earns a voucher exactly as "What a day earns" says, by that employee's own hours, extra shifts,
  absences and meals, and by the latest rules that had begun on its date. Nobody else's rows play a part.
- Its hours are the scheduled ones and those of that date's extra shifts, and no others. Repeating or
  reordering the rows of extra-shifts.csv doesn't change whether it earns a voucher.
- It earns nothing if a reimbursed meal belongs to it (see "Night shifts"), or if a receipt's time falls
  between its shift's start and end. No other meal cancels it.
- It earns nothing if it has a `day` absence.
- Absences that overlap or repeat take each minute just once, and adding one never earns a voucher. An
  absence takes nothing from other dates, except that one given in hours may reach the shift of the day
  before or after.
- Its reason, such as "absent" or "public holiday", is the true one. The note in brackets after it,
  and the earlier reason after "was", are only tested.

**Proved of an order**
- A new order counts each date since the first month once for each employee, so no day earns two
  vouchers. Their line lists exactly the days that gained or lost one, and the month's working days
  and holidays that earn none.
- An order is never negative, and each line adds up: days gained - days lost - carried in = order -
  carried out - settled. Whoever still owes is on the order, with all that they owe.
- After a new order, all that an employee was ever ordered, less what they still owe and what stands
  settled, is the number of days that they earned. A line changes nobody else's account.
- Working out the next order fails for just three reasons: someone who was ordered a voucher is missing
  from schedules.csv; it has no price and an earlier order had one; or someone's shifts on neighbouring
  dates overlap in schedules.csv, or clash through an extra shift. That a good folder isn't refused
  while it's being read is only tested.
- A new order records whether any extra shift was read. If the latest saved order says so, no draft is
  made until extra-shifts.csv has been read. Refusing a link to nothing is only tested.
- A saved order is accepted only if it follows from those before it. It has to be for the next month,
  have a price if an earlier one had, list nobody twice and leave out nobody who owes. It can't give a
  day a second voucher or take back one that wasn't given, and its numbers and repayments have to add
  up, though a line may lack a settlement or a refund that a new order would have. It's refused if its
  copy holds a different order.
- The text that's saved for an order reads back as that order. `order` prints only after the order has
  been recorded or found, and prints that same order. Laying it out is only tested.
- The command never overwrites, renames or removes a file, and only `order` writes one.

**Proved of the money**
- A new order has the latest price that had begun by its month.
- It settles and refunds just the vouchers that "People who leave" names, at the prices that it names.
  Only leavers settle.
- While an employee's vouchers stand settled after a new order with a price, it gives them no more
  vouchers than its own month earns.
- An employee's repayments less their refunds are, to the cent, the employer's share of their vouchers
  that stand settled, and are never below zero. No voucher is repaid again while it stands settled.
- Given a price, a number of vouchers and a repayment, payroll's value, shares and deduction are right.
  That each row is given its own line's numbers and the order's price is only tested.

**Checked as it runs**

The files can break these four rules, so every new order and draft is checked, and the command refuses
to go on if one is broken. It's proved that the check misses no case.
- No minute is among an employee's hours from schedules.csv on two dates.
- No minute of work, including extra shifts, counts towards two dates' vouchers.
- No minute of work whose voucher a meal cancelled counts towards another date's.
- No meal cancels two dates that would both earn a voucher but for meals.

The check covers the dates from the start of the first month to the end of the order's, so it leaves out
the night before the first month.

The command also checks that no month is missing between the saved orders. Python has to list each
employee once and give one answer for each day, with hours that end by the second midnight, and none
on a holiday that's off.

**Only tested**
- The Python module is only tested, and so are `compare` and the tables and calendars that are printed.
- So are reading the files without losing a row, naming the orders' files, and making and finding their
  copies.
- Only tests show that a price is within its limits, that later edits leave a recorded month's amounts
  as they were, and that a missing extra-shifts.csv is either refused or the same as one with only its
  header.
- Nothing proves that the command can't crash.

The tests compare the command with a plain model on generated histories of three employees over four
months, with changing schedules, rules and prices, overlapping and extra shifts, night meals, holidays
and leavers. There each order is saved and read back, and its payroll and each calendar's sum and reasons
are compared too. Ordering is tested against kills, power cuts, disk faults and a second run at the same
time. `stet prove` checks the proofs, and `stet test --scripts` runs the tests, including the example above.

## Rarer cases
### People who leave
An employee has left if all their schedule rows end before the order's month begins. These rules apply
to an order that has a price:
- What a leaver would carry out is *settled* on their payslip instead. They repay the employer's share of
  their latest vouchers that aren't settled yet, each at the price of the order that it came in. One
  from an order with no price counts at the price of the first order that has one.
- What a leaver would be ordered first undoes their settled vouchers, earliest ordered first. Each is
  refunded at what they repaid, and only the rest is ordered.
- Someone who hasn't left, as after a return or a leaving date that was a mistake, has as many vouchers
  refunded as the smallest of these: their days given back, what they would otherwise be ordered, and
  what stands settled. They're chosen and priced like a leaver's, and only the rest is ordered. Any day
  given back counts, whatever the cause, such as a withdrawn absence or a late extra shift.
- The column `Settled` counts those vouchers, and is negative for refunds. The calendar's sum has a line
  for them, with the amount. An order with no price has no such column.

### Night shifts
In schedules.csv, a period may start on the next date after a pause of at most six hours, as in
`20:00-23:00 05:00-07:00`. After a longer one, the hours seem out of order and are refused. A pause that
ends on the shift's own date has no limit.

A shift may start at the minute that the one of the day before ends. If it starts earlier, any command
that counts both dates is refused. Recorded orders still print.

A meal with no time belongs to its `date`, so for a night shift give the date on which the shift starts.
With a `time`, from `00:00` to `23:59`, the date is the one on the receipt. The meal then belongs to the
shift of the day before if that's scheduled to end later than this moment, and otherwise to its own date.
Pauses and absences don't change that, and a holiday that's off has no shift. If a receipt falls both in
a count's first shift and in the uncounted night before it, it cancels the counted shift. A heading in
meals.csv that differs from `time` only by capitals is refused.

### Extra shifts
The hours of a row are one period that starts on its `date`, and are added to that date's shift. A date
may have several rows, and hours that it already has count once. It may be a day off, or outside the
employee's schedule rows, and on a holiday that's off only the extra hours are worked. The notes come
first in a calendar's brackets. Alternating weeks, who has left and the old count go by schedules.csv
alone.

An extra shift may overlap the shift of the day before or after, and a receipt that falls in both
cancels both. But the two dates *clash* if both would earn a voucher but for meals, and either some
minute is worked in both or one receipt cancels both. The extra shift isn't cut short: any command that
counts both dates is refused, until the hours are corrected.

### Lost or damaged files
An order that's missing from orders/, or differs from its copy, is refused until it's put back. A missing
copy is made by the next `order`. If `order` fails, the month may still have been recorded, so run it
again to get the order.

If extra-shifts.csv had any row when the latest order was recorded, the next month can't be drafted or
ordered without it. Put it back, or leave just its header if no extra shift should count. If it's a link
to nothing, every command that would read it is refused.

Three kinds of damage aren't noticed:
- If the latest order and its copy are both lost, as when the whole folder is restored from an older
  backup, that month can be ordered again.
- An edit to any order passes if the orders still add up, and its copy is missing or has the same edit.
- A lost extra-shifts.csv passes if the latest order is from an older version, and so has no
  `had_extra_shifts` in its file.

### Large companies
An order for 1,000 employees with five years to recount took about 12 seconds and under 400 MB. Settling
all five years with every one of them in one order took no longer, and about 520 MB. Time grows in
step with the rows and days, however the rows are sorted. That draft took about 13 seconds with an absence,
a meal and an extra shift for everyone on every weekday, and 30 to 40 with a row in schedules.csv for each.
For 100 employees, such a rota took about 3 seconds.
