# Reviews
Since these were written, gaps 1, 2 and 8, the heading in gap 6 and the slow rota have been fixed. The
owner has decided that the other points stay as they are.

## 2027-01-08, at fb09878
**No bug found.** All of this was tried on the built program.
- 249 random histories of five months, against a separate model that counts minute by minute. They had
  extra shifts, nights, holidays, receipts, withdrawn rows, leavers, and changing rules and prices. All
  1,245 orders agreed, as did their payroll, their calendars' corrections and extra-shift notes, the new
  count in `compare`, and 153 refusals for a clash. Extra shifts never changed the old count.
- About 40 odd rows and headers in extra-shifts.csv: other separators and line ends, stray quotes,
  no-break spaces, control characters, and the years 0 and 9999. Easter for every year from 1583.
- Files that were cut short, replaced during a run or reached through links, one company inside another,
  an order fed back as input, six orders at once, and 30 orders killed at different moments.
- 1,000 employees with 59 recorded months. A draft took 10 s with no other rows, 16 s with 200,000 days
  off, and 43 s with 200,000 absences in hours and 500,000 receipts. One employee's calendar for that
  last draft took as long.

### For the owner to decide
Each of these follows the written rules, but could hurt someone. The inputs are added to example/.

1. **A lost extra-shifts.csv takes back all its vouchers, with no warning.** Order February with
   `E2,2027-02-13,09:00-17:00,stocktaking`, and then rename the file. March takes that Saturday back as
   "not scheduled to work". The same happens while the name is still in the folder, as a link to a file
   that has moved. If Karim has left, and the employer's share is 6.00 €, that comes off his pay. Putting
   the file back mends only the next order. Should a broken link be refused, and a missing file once an
   order has counted an extra shift?
2. **An overlapping extra shift can earn a voucher for a night whose meal was reimbursed.** Zoé works
   Wednesday 22:00-06:00. The meal `E3,2027-02-03,night meal` brings her February from 12 to 11. The extra
   shift `E3,2027-02-04,00:00-06:00,cover` adds no minute of work, yet brings it back to 12, since
   Thursday now earns one. Without the meal, that row is refused as a clash. A receipt at 23:00 gives
   12 too. Should the row be refused here as well?
3. **A clash holds up everyone's order, even where the row changes no voucher.**
   `E3,2027-02-02,05:30-07:00,handover` is refused with "the same work would count for two vouchers",
   though Monday and Tuesday each earn one without it. The ticket says that every well-formed row counts
   in full. This is the open question in NOTES.md.
4. **Being called in during leave earns nothing.** With `E2,2027-02-08,2027-02-19,day,paid leave`, an
   extra 09:00-17:00 on Saturday the 13th is "absent". The absence has to be cut in two. Should an extra
   shift win over a longer absence that spans it?
5. **A leaver's extra shift may give a refund in place of a voucher.** Order February at 10.00 € with a
   share of 6.00 €, end Karim's schedule on the 14th, and order March. An extra 09:00-17:00 on 10 April
   then orders nothing, and refunds 6.00 €.
6. **Three slips of typing change the count with no warning.** Should any be refused?
   - A heading of `Time` in meals.csv is ignored, so Zoé's receipt of 4 February at 01:15 leaves her
     12 vouchers, where `time` gives 11.
   - An extra Saturday of `11:00-09:00`, meant as `09:00-11:00`, lasts 22 hours and earns a voucher.
   - `09:00-12:30 / 13:30-17:00` is read as alternating weeks, and takes Amélie's February from 19 to 0.
7. **Some damage to the folder isn't noticed.**
   - An absences.csv that's cut short inside a reason is accepted, and the next order gives back the
     vouchers of the rows that were lost.
   - With the latest order and its copy both lost, that month is ordered again as new.
   - With its copy missing, an order whose employer's share was edited from 6.00 to 5.00 is accepted, and
     `payroll` takes 95.00 € from Amélie in place of 76.00 €.

## 2027-01-08, a second review, at 46a94b2
**One bug, of speed. No wrong count or amount was found.** This looked where the first review didn't, on
the built program.
- 2,400 random employee-months against a separate model, with rotations of up to five weeks and meal
  breaks across midnight. The old count, the days that `compare` marks, and each calendar's grid, reasons
  and notes for absences and meals all agreed.
- About 80 odd versions of rules.json, schedules.csv, absences.csv and meals.csv, such as huge prices,
  repeated keys and headings, other encodings, and invisible characters in ids and names.
- Odd folder names, command lines and locales, stray files in orders/, a changed `first_month`, output
  that's full or closed, and Python missing or killed during an order. No order was lost or half saved.
- Long histories made of many schedule rows, and five years taken back from 1,000 employees at once.

### Bug
**A rota that's kept as short rows in schedules.csv makes a draft take minutes.**
- **Input.** Take example/'s rules, with a price of 10.00 and 6.00, and no absences or meals. Employees E0
  to E999 work 09:00-17:00 from Monday to Friday. Order the 59 months from 2027-02, which is quickest with
  one row each. Then write the same hours as a rota's export would, with a row for each weekday up to
  2032-01-30, such as `E0,N0,2027-02-02,2027-02-02,off,,09:00-17:00,,,,,`. That's 1,305 rows each, and
  70 MB. Run `show DIR 2032-01 --csv`.
- **Right answer.** The same order, in seconds. README.md gives about 12 s for 1,000 employees over five
  years, sets no limit on an employee's rows, and says to keep the old ones. The same days take 10 s with
  one row each, and 28 s with a row for each in extra-shifts.csv.
- **What it did.** It printed the right order after **329 s**. With a row for each week, it took 60 s.
  A smaller company meets this too, since twice the history takes about three times as long. These are
  drafts for 100 employees:

  | Month | One row each | A row a week | A row a weekday |
  |-|-|-|-|
  | 30th | 0.5 s | 1.7 s | 8 s |
  | 60th | 0.8 s | 5 s | 30 s |
  | 120th | 1.5 s | 14 s | 101 s |

### For the owner to decide
These follow the written rules too, and are numbered on from the first review's. The inputs are added to
example/, and any price is 10.00 € with an employer's share of 6.00 €.

8. **Someone who was marked as a leaver by mistake is never refunded.** Order February with a price, set
   Amélie's `until` to 2027-02-14, and order March, which takes 54.00 € from her pay. Then clear `until`,
   as when a renewed contract is entered late. April refunds nothing. It orders those nine vouchers again,
   and charges her share again, so she has had to buy nine more vouchers for the full 90.00 €. Should
   days that were settled be refunded, even for someone who no longer counts as having left?
9. **An id that's used again passes one person's debt to another.** Order February with a price, end
   Amélie's row on 2027-02-07, and add a row for `E1,Nina Girard` from 2027-03-01, working 09:00-17:00 on
   weekdays. Nina gets 8 vouchers in place of 22, and Amélie repays nothing. A row for a later holder also
   puts their name on the payroll of earlier months that aren't ordered yet. Should a change of name give
   a warning, or README.md say never to use an id again?
10. **A reason that was corrected comes back in a new order.** Order February with
    `E1,2027-02-08,2027-02-08,day,disciplinary suspension`, correct the reason to `sick leave`, order March,
    and withdraw the row. April's calendar says "was absent (disciplinary suspension)". Should a wrong or
    private reason be repeated once it has left the files?
11. **A row that falls on no working day is dropped with no warning,** so a reimbursed meal can keep its
    voucher. None of these changes February. Should a draft list such rows?
    - `E1,2026-02-16,lunch`, or an absence, typed with last year's date.
    - `E3,2027-02-04,night meal`, which is Wednesday night's receipt with its time left out.
12. **A dinner that's paid for after midnight cancels the wrong day.** Amélie's receipt of 2027-02-09 at
    00:20 takes Tuesday's voucher, and leaves Monday's. One of 2027-02-06 at 00:20, for Friday's dinner,
    takes none.
13. **The same work earns differently by how its extra shift is dated.** If Zoé stays on after Wednesday
    night, `E3,2027-02-04,06:00-13:00,stayed on` gives her 13 vouchers, and
    `E3,2027-02-03,22:00-13:00,stayed on` gives her 12. Amélie's extra Saturday of `22:00-02:00` earns one,
    but none if it's split at midnight into two rows. Should unbroken work be one shift?
