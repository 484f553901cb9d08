# Notes

## Open questions
SPEC.md is a brief, so these were decided without the owner.

- **What are the company's rules?** The brief names them but gives no figures, so they're settings:
  the meal breaks, the work needed on each side of one, and what a half day earns.
- **Does a reimbursed dinner cancel a lunch voucher?** Here it does. Any meal that's reimbursed on a
  date means that the date earns nothing.
- **What happens to the excess of someone who has left?** It stays on every later order, since the
  brief says that it carries forward exactly. Nothing writes it off or records a payroll deduction.
- **How far back do corrections go?** To the first month that this command ordered, with no cutoff.
  Months that the old module ordered are never corrected.

## Rules that must always hold
1. A day earns at most one voucher.
2. A day whose meal was reimbursed earns no voucher, and nor does a day with no work.
3. Overlapping absences never take the same voucher away twice.
4. An order is never negative, and what's still to be recovered carries forward exactly: all that I
   was ever ordered, less what I still owe, is the number of days that I earned.
5. Every correction names its day and its reason.
6. A month is ordered once, and an order that's recorded never changes.
