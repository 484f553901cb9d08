# Notes

## Rules that must always hold
1. A day earns at most one voucher, and no minute of my work counts towards two dates' vouchers in the
   same count.
2. A day with no work earns no voucher, and nor does one whose meal was reimbursed. That includes any
   shift during which I had the meal, if it's entered with its receipt's date and time.
3. One reimbursed meal never costs me more than one voucher.
4. A counted shift that a meal cancelled never regains its voucher by being repeated under another date.
   The limit of this rule is that a receipt belongs to the earlier date's shift, even when that is an
   extra shift that earns nothing. So a receipt of 05:30 cancels Tuesday's `06:00-14:00`, but Tuesday
   earns again once Monday has an extra `23:00-14:00`, even if Monday has a `day` absence.
5. Overlapping absences never take the same voucher away twice.
6. Entering an extra shift twice gives the same vouchers as entering it once.
7. An extra shift never moves my alternating weeks, or changes anyone else's vouchers.
8. A lost file never takes back my extra shifts' vouchers, once an order has recorded that it had them.
   A missing extra-shifts.csv is either refused, or the same as one with only its header.
9. An order is never negative, and what's still to be recovered carries forward exactly: all that I
   was ever ordered, less what I still owe and what stands settled, is the number of days that I earned.
10. Every correction names its day and its reason.
11. A month is ordered once, and an order that's recorded never changes. Later edits to prices,
    schedules, absences or meals never change its amounts.
12. My repayments less my refunds are, to the cent, the employer's share of my vouchers that stand
    settled. So I never repay one twice, or get back more than I paid.
13. While vouchers of mine stand settled after a new order, it gives me no more vouchers than its own
    month earns.

## Other rules
- The meal breaks, the work needed on each side of one, and what a half day earns are the company's
  settings. The program has no figures of its own for them.
- Any reimbursed meal cancels the day that it belongs to, so a dinner cancels a lunch voucher.
- There's one `midday` for everyone. A morning off takes nothing from an evening or night shift, and
  an afternoon off takes all of it, so give the hours instead.
- A morning off and an afternoon off needn't cost the same. With the example's rules and hours of
  `09:00-17:00`, a morning off keeps the voucher and an afternoon off loses it.
- The public holidays are the eleven of mainland France, including Whit Monday. A local holiday has to
  be entered as an absence, and a worked one as a schedule row with `worked`.
- A night shift belongs to the date on which it starts, and so do its voucher, its public holiday and
  a day off. An absence that's given in hours goes by the clock, so 02:00-06:00 on Tuesday is taken from
  Monday night.
- A meal that falls both in a count's first shift and in the uncounted night before it cancels the
  counted shift, and that overlap isn't refused. A `compare` of the earlier month shows it on that night too.
- The six hours limit every pause that ends on the date after the shift's, even one that began after
  midnight, as in `22:00-06:00 14:00-16:00`. They apply to every row, whichever dates are counted.
- The shifts of schedules.csv overlap by their hours, from first start to last end, whatever the pauses
  and absences. A holiday that's off has none. A new order counts everyone since the first month, and
  `compare` only its month and the employees that it's asked about.
- A date's extra hours and its usual ones are one shift, however long the pause between them. So a
  receipt from the small hours of Sunday cancels Saturday, if its extra hours end later than that.
- A holiday with extra hours is judged like any working day, and its name isn't in the reason.
- A note that's both an extra shift's and an absence's or a meal's is given once.
- Every absence counts alike, whatever its reason. Remote work and training aren't absences, so they
  don't belong in absences.csv.
- Months are ordered one after another, and only the next can be drafted. Today's date plays no part, so
  nothing stops ordering far ahead.
- No command undoes an order. Deleting the latest month from both orders/ and order-copies/ does, which
  is safe only if it was never sent.
- Corrections go back to the first month that this command ordered, with no cutoff. Months that the old
  module ordered are never corrected.
- An excess is recovered from the same employee's later vouchers, or from their pay if they have left
  and the order has a price. In orders with no price, a leaver's stays on each one. Nothing writes it off.
- Leaving goes by the rows' dates alone. Someone with a later row, however far off or empty of hours,
  hasn't left. Nor has someone whose last day is in the order's month, so they settle in the next.
- Days that an older version gave back with no refund aren't refunded now. Their vouchers stand settled
  until other days are given back, or the employee leaves and is due some.
- The first order that has a price is the company's first, whether or not the employee is on it.
- An amount in rules.json is in quotes, with digits before the dot and no sign or spaces. A mistake in
  `prices` stops every command, like any other in rules.json.
- An employee who has ever been ordered a voucher has to stay in schedules.csv.
- A row for an unknown employee, or a file that's missing or has no header, stops the command. Only
  extra-shifts.csv may be missing, if it had no rows at the latest order, and it may not be empty. Any
  row counts for that, whatever its date or what it earns, but a blank one doesn't.
- Columns may be in any order. A `Time` in meals.csv is refused even if there's a `time` too.
- Every CSV file ignores the same spaces around an id or a heading, including no-break ones.
- A quoted cell may hold the separator or a line break. One with both stops the command, since that's
  how rows look when they lie between two stray quotes.
- An order leaves out an employee who has no scheduled day, no correction and no excess.
- An employee's name is the one on their latest schedule.
- A recorded order keeps its reasons, so its calendar stays the same when the files change. Those
  reasons may be private. They're in orders/, order-copies/, `calendar` and `compare`, and not in the
  printed order. Saved orders get the system's usual permissions.
- `--csv` prints names unchanged, for a program to import, so a spreadsheet would run one that begins
  with `=`.
- `compare` uses today's files and ignores the orders, so it works for any month that has rules. The
  old count takes 1 off for a day, 0.5 for a half day and a share of the day for hours, for each
  absence separately. It ignores meals, and rounds the month's sum, with a half going up.
