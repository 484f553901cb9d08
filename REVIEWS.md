# Reviews

## 2027-01-08, at fb09878
**No bug found.** All of this was tried on the built program.
- 249 random histories of five months, against a separate model that counts minute by minute. They had
  extra shifts, nights, holidays, receipts, withdrawn rows, leavers, and changing rules and prices. All
  1,245 orders agreed, as did their payroll, their calendars' corrections and extra-shift notes, the new
  count in `compare`, and 153 refusals for a clash. Extra shifts never changed the old count.
- About 40 odd rows and headers in extra-shifts.csv: other separators and line ends, stray quotes,
  no-break spaces, control characters, and the years 0 and 9999. Easter for every year from 1583.
- Files that were cut short, replaced during a run or reached through links, one company inside another,
  an order fed back as input, six orders at once, and 30 orders killed at different moments.
- 1,000 employees with 59 recorded months. A draft took 10 s with no other rows, 16 s with 200,000 days
  off, and 43 s with 200,000 absences in hours and 500,000 receipts. One employee's calendar for that
  last draft took as long.

### For the owner to decide
Each of these follows the written rules, but could hurt someone. The inputs are added to example/.

1. **A lost extra-shifts.csv takes back all its vouchers, with no warning.** Order February with
   `E2,2027-02-13,09:00-17:00,stocktaking`, and then rename the file. March takes that Saturday back as
   "not scheduled to work". The same happens while the name is still in the folder, as a link to a file
   that has moved. If Karim has left, and the employer's share is 6.00 €, that comes off his pay. Putting
   the file back mends only the next order. Should a broken link be refused, and a missing file once an
   order has counted an extra shift?
2. **An overlapping extra shift can earn a voucher for a night whose meal was reimbursed.** Zoé works
   Wednesday 22:00-06:00. The meal `E3,2027-02-03,night meal` brings her February from 12 to 11. The extra
   shift `E3,2027-02-04,00:00-06:00,cover` adds no minute of work, yet brings it back to 12, since
   Thursday now earns one. Without the meal, that row is refused as a clash. A receipt at 23:00 gives
   12 too. Should the row be refused here as well?
3. **A clash holds up everyone's order, even where the row changes no voucher.**
   `E3,2027-02-02,05:30-07:00,handover` is refused with "the same work would count for two vouchers",
   though Monday and Tuesday each earn one without it. The ticket says that every well-formed row counts
   in full. This is the open question in NOTES.md.
4. **Being called in during leave earns nothing.** With `E2,2027-02-08,2027-02-19,day,paid leave`, an
   extra 09:00-17:00 on Saturday the 13th is "absent". The absence has to be cut in two. Should an extra
   shift win over a longer absence that spans it?
5. **A leaver's extra shift may give a refund in place of a voucher.** Order February at 10.00 € with a
   share of 6.00 €, end Karim's schedule on the 14th, and order March. An extra 09:00-17:00 on 10 April
   then orders nothing, and refunds 6.00 €.
6. **Three slips of typing change the count with no warning.** Should any be refused?
   - A heading of `Time` in meals.csv is ignored, so Zoé's receipt of 4 February at 01:15 leaves her
     12 vouchers, where `time` gives 11.
   - An extra Saturday of `11:00-09:00`, meant as `09:00-11:00`, lasts 22 hours and earns a voucher.
   - `09:00-12:30 / 13:30-17:00` is read as alternating weeks, and takes Amélie's February from 19 to 0.
7. **Some damage to the folder isn't noticed.**
   - An absences.csv that's cut short inside a reason is accepted, and the next order gives back the
     vouchers of the rows that were lost.
   - With the latest order and its copy both lost, that month is ordered again as new.
   - With its copy missing, an order whose employer's share was edited from 6.00 to 5.00 is accepted, and
     `payroll` takes 95.00 € from Amélie in place of 76.00 €.
