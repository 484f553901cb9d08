# Notes

## Rules that must always hold
1. A day earns at most one voucher, and no minute of my work counts towards two dates' vouchers in the
   same count.
2. A day with no work earns no voucher, and nor does one whose meal was reimbursed. That includes any
   shift during which I had the meal, if it's entered with its receipt's date and time.
3. One reimbursed meal never costs me more than one voucher.
4. A counted shift that a meal cancelled never regains its voucher by being repeated under another date.
   The limit of this rule is that a receipt belongs to the earlier date's shift, even when that is an
   extra shift that earns nothing. So a receipt of 05:30 cancels Tuesday's `06:00-14:00`, but Tuesday
   earns again once Monday has an extra `23:00-14:00`, even if Monday has a `day` absence.
5. Overlapping absences never take the same voucher away twice.
6. Entering an extra shift twice gives the same vouchers as entering it once.
7. An extra shift never moves my alternating weeks, or changes anyone else's vouchers.
8. A lost file never takes back my extra shifts' vouchers, once an order has recorded that it had them.
   A missing extra-shifts.csv is either refused, or the same as one with only its header.
9. An order is never negative, and what's still to be recovered carries forward exactly: all that I
   was ever ordered, less what I still owe and what stands settled, is the number of days that I earned.
10. Every correction names its day and its reason.
11. A month is ordered once, and an order that's recorded never changes. Later edits to prices,
    schedules, absences or meals never change its amounts.
12. My repayments less my refunds are, to the cent, the employer's share of my vouchers that stand
    settled. So I never repay one twice, or get back more than I paid.
13. While vouchers of mine stand settled after a new order, it gives me no more vouchers than its own
    month earns.

## Other rules
### Days
- Any reimbursed meal cancels the day that it belongs to, so a dinner cancels a lunch voucher.
- Every absence counts alike, whatever its reason. Remote work and training aren't absences, so they
  don't belong in absences.csv.
- There's one `midday` for everyone, so a morning off and an afternoon off needn't cost the same. With the
  example's rules and hours of `09:00-17:00`, only the afternoon loses the voucher. From an evening or
  night shift, a morning off takes nothing and an afternoon off takes it all, so give the hours instead.
- The public holidays are the eleven of mainland France, including Whit Monday. A local holiday has to
  be entered as an absence, and a worked one as a schedule row with `worked`.
- A holiday with extra hours is judged like any working day, and its name isn't in the reason.
- A note that's both an extra shift's and an absence's or a meal's is given once.

### Nights
- A night shift belongs to the date on which it starts, and so do its voucher, its public holiday and
  a day off. An absence that's given in hours goes by the clock, so 02:00-06:00 on Tuesday is taken from
  Monday night.
- The six hours limit even a pause that began after midnight, as in `22:00-06:00 14:00-16:00`. They apply
  to every row, whichever dates are counted.
- The shifts of schedules.csv overlap by their hours, from first start to last end, whatever the pauses
  and absences. `compare` looks for overlaps only in its month, and in the employees that it's asked about.
- A receipt that falls both in a count's first shift and in the night before is shown on that night too,
  by a `compare` of the earlier month.
- A date's extra hours and its usual ones are one shift, however long the pause between them. So a
  receipt from the small hours of Sunday cancels Saturday, if its extra hours end later than that.

### Orders
- Today's date plays no part, so nothing stops ordering far ahead.
- No command undoes an order. Deleting the latest month from both orders/ and order-copies/ does, which
  is safe only if it was never sent.
- An order leaves out an employee who has no scheduled day, no correction and no excess.
- An employee's name is the one on their latest schedule.
- A recorded order keeps its reasons, so its calendar stays the same when the files change. Those
  reasons may be private. They're in orders/, order-copies/, `calendar` and `compare`, and not in the
  printed order. Saved orders get the system's usual permissions.
- `--csv` prints names unchanged, for a program to import, so a spreadsheet would run one that begins
  with `=`.
- `compare` uses today's files and ignores the orders, so it works for any month that has rules. The
  old count takes 1 off for a day, 0.5 for a half day and a share of the day for hours, for each
  absence separately. It ignores meals, and rounds the month's sum, with a half going up.

### Leavers
- Nothing writes an excess off. In orders with no price, a leaver's stays on each one.
- Leaving goes by the rows' dates alone. Someone with a later row, however far off or empty of hours,
  hasn't left.
- Days that a recorded order gave back with no refund aren't refunded later. Their vouchers stand settled
  until other days are given back, or the employee leaves and is due some.
- The first order that has a price is the company's first, whether or not the employee is on it.

### Files
- An amount in rules.json is in quotes, with digits before the dot and no sign or spaces. A mistake in
  `prices` stops every command, like any other in rules.json.
- A row for an unknown employee stops the command, and so does a CSV file that's empty or has no header.
- Any row of extra-shifts.csv makes the next order need that file, whatever its date or what it earns,
  but a blank one doesn't.
- Columns may be in any order. A `Time` in meals.csv is refused even if there's a `time` too.
- Every CSV file ignores the same spaces around an id or a heading, including no-break ones.
- A quoted cell may hold the separator or a line break. One with both stops the command, since that's
  how rows look when they lie between two stray quotes.
