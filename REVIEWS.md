# Reviews

Each describes the program at its commit. Since then, the first one's bugs 1, 3, 4 and 5, the second
case of its bug 2 and its first limit have been fixed. So have the second one's bug 1, and its bug 3
but for Japanese months. The owner has accepted the rest, and README.md or NOTES.md gives each limit.

## 2027-01-08, at 1fb88de

Tried, on the built server:
- 40,000 lone bills at all eight rhythms, whole or in pages, with and without random holidays. All
  were found, and every reply matched a separate model of the holiday rule.
- Bills that England's bank holidays move, 40,000 merchants with two bills each, bills that change
  their day, and odd names. These gave the bugs below.
- Bad fields and lines, the years 1900 and 2999, eight callers at once, a page for another
  connection's call, a reused number, a timeout and a shutdown. Nothing was wrong.
- Eleven shapes of history of up to 50,000 transactions, with 100 holidays. The slowest took 4 s.

### Bugs, worst first
Unless it says otherwise, a case sends the whole history and no holidays, and goes wrong with
`extra_rhythms` on or off. "A page of N days" opens with `since` N days before `today`, and answers
each `need_page` back to its `back_to`.

**1. A canceled bill comes back with another bill's charges, and at that bill's price.** NOTES.md
says that canceled subscriptions aren't listed, as does its rule 9. README.md allows for a purchase
that's taken for a payment, but here the charges belong to a second bill that never missed its day.
- "Apple" 299 on the 12th of each month from 2025-07 to 2026-06, and "Apple" 1099 on the 7th of each
  month from 2026-03 to 2026-10, seen on 2026-10-15. Right: one monthly series of 8 charges at 1099,
  next 2026-11-07. Got: **two** monthly series at 1099. The extra one is `overdue` for 2026-09-11,
  and rests on the twelve charges of 299 and the 1099 of 08-07, which the real one lacks. A page of
  90 days gives just the real bill.
- "Gym" 2500 on the 5th of each month from 2026-03 to 2027-05, and "Gym" 999 on the 13 Sundays from
  2027-05-02 to 07-25, seen on 2027-07-29. Right: one weekly series of 13 charges, as a page of 90
  days gives. Got: a weekly one of 11, and a monthly one at 999, next 2027-08-05, which has the
  Sundays 06-06 and 07-04.

**2. A yearly bill is lost if a monthly one at its merchant begins or ends a month from it.** A
merchant may have several series, and each of these has a fixed price. Both cases have "Amazon" on
every charge, and a page of 800 days loses the yearly bill too.
- 9500 on 2024-03-10, 2025-03-10 and 2026-03-10, and 799 on the 10th of each month from 2026-04 to
  2026-12, seen on 2026-12-20. Right: the monthly series, and a yearly one at 9500, next 2027-03-10.
  Got: only the monthly one. Without `extra_rhythms`, its evidence has the 9500 of 2026-03-10. With
  the 799 on the 18th, both are found.
- 9500 on 2024-09-10, 2025-09-10 and 2026-09-10, and 799 on the 10th of each month from 2026-03 to
  2026-08, seen on 2026-12-20. Right: a yearly series at 9500, next 2027-09-10, as with the 799 on
  the 20th or left out. Got: no series.

**3. A weekly bill that changes its weekday vanishes two months later.** "Veg Box" 1800 on the 26
Mondays from 2026-01-05 to 06-29, and then on every Friday from 07-10 up to `today`.
- On 2026-09-13, ten Fridays in a row have been paid, and a weekly series takes at most six. Right: a
  weekly series, next 09-18, as a page of 90 days gives. Got: no series, as on 09-06 and 09-20.
- On 2026-08-30, after eight Fridays, the next date should be Friday 09-04, as a page of 90 days
  gives. Got: Monday 09-07, three days after the money goes out.

**4. In pages, one charge that Easter delayed turns a four-weekly or fortnightly bill into a monthly
one.** NOTES.md says that a lone bill gives the same series from a page of 90 days as from the whole
history. README.md only lets a four-weekly bill pass as monthly if it's "too often" off its day.
Both cases have `extra_rhythms` on.
- "Acme" 1000 every 14 days from 2027-12-24 to 2028-05-12, but with Good Friday's charge (04-14) on
  04-18. It's seen on 2028-05-25, with the holidays 2028-04-14 and 04-17. Right: `fortnightly`, next
  05-26, as the whole history gives. Got, from a page of 90 days: `monthly`, next **06-16**.
- "Gym" 1800 every 28 days from 2026-09-11 to 2027-02-26, and then on 03-30, seen on 2027-04-22.
  Right: `four_weekly`, as the whole history gives. Got, from a page of 90 days: `monthly`, next
  04-30, with no page asked for. It's really due on 04-23. Sending Easter's holidays doesn't help.

With `extra_rhythms` off, NOTES.md says that such bills aren't reported. Both are still `monthly`
from a page of 90 days, and so is the second from the whole history.

**5. A canceled quarterly bill comes back as two bills at longer rhythms.** With `extra_rhythms`,
"Acme" 2500 on the 9th of every third month from 2025-05 to 2026-11, and "Acme" 7900 on the 8th of
every second month from 2026-04 to 2027-04, seen on 2027-05-11. Right, by rule 9: just the
`two_monthly` series, of 7 charges. Got: that series with the 2500 of 2026-02-09 as an eighth, a
`half_yearly` one at 2500 (next 2027-05-09), and a `yearly` one at 2500 (next 2027-08-09).

**6. A page of 90 days loses a monthly bill beside a new weekly one.** Without `extra_rhythms`,
"Acme" 999 on the 5th of each month from 2026-05 to 2027-04, and "Acme" 7900 on the 8 Fridays from
2027-02-12 to 04-02, seen on 2027-04-07. Right: both series, as the whole history gives, since
README.md asks for a first page of 90 days. Got, from such a page: only the weekly one, with 9 charges.

### Known limits that could hurt, for the owner to decide
README.md or NOTES.md allows each of these.
- **A bill that's paid on its moved next date is overdue the day after.** Take "Veg Box" 1800 on the
  six Fridays from 2027-02-12 to 03-19, with the holidays 03-26 and 03-29, and pay it on 03-30 as the
  server predicts. On 03-31 it's `overdue` for 03-30, and that payment isn't evidence. Bug 4's "Gym"
  is still overdue on 04-22. So the false alarm after Easter comes a day later, but still comes.
- Holidays can hide a weekly bill, even if they're sent. One that's paid on the ten Mondays from
  2028-04-10 to 06-12, but on the Tuesday after the holidays 04-17, 05-01 and 05-29, isn't listed on
  06-17.
- The first page's length can decide whether a date moves. A bill on the 1st of each month from
  2026-04 to 2027-03, weekends included, seen on 2027-03-10 with the holiday 04-01, is next on 04-01
  from the whole history, and on 04-02 from a page of 90 days.
- In a long closure a bill leaves the list before its next date. With every day from 2027-03-22 to
  04-10 a holiday, the six Fridays above are next on 04-12, but with `extra_rhythms` they're gone on
  04-07.
- References are dropped from names, so unrelated checks make a bill. "CHECK 101" 5000 on 2026-10-15,
  "CHECK 102" 90000 on 11-16 and "CHECK 103" 1200 on 12-15 are a monthly series on 12-20.

## 2027-01-08, a second look, at 647b433

Tried, on the built server, what the review above didn't:
- 31,000 histories made from known bills, each whole and from a page of 90 days, with `extra_rhythms`
  on and off. The bills were among purchases, paid late, moved, paused, canceled or repriced, and
  families added and dropped phone lines. These gave bugs 1, 2 and 5.
- Names with changing references and dates, and in other scripts. These gave bugs 3 and 4.
- 1,002 waiting calls, a connection filled with 200,000 transactions with long names, lines of 4 MiB
  and a byte more, 3,000 calls sent unread before a half close, and lines that are cut short, deeply
  nested or not UTF-8. Nothing was wrong.

### Bugs, worst first
The cases are sent as in the review above. Each goes wrong with `extra_rhythms` on or off.

**1. When one of two bills at a merchant stops, the one that's still paid vanishes, for years.**
NOTES.md lets a merchant have several series at one price, and only leaves out the canceled one. With
two or more monthly bills at one price, of which some had stopped three to five months before, 1,998
of 2,000 whole histories were wrong, and 171 from a page of 90 days.
- "EE" 1500 on the 15th of each month from 2025-01 to 2026-12, and a second "EE" 1500 on those dates
  up to 2026-06, seen on 2026-12-20. Right: one monthly series, next 2027-01-15, as a page of 90 days
  gives. Got: **no series**, also from a page of 800 days. If the first line goes on being paid, the
  whole history lacks it from 2026-09-15 until 2030-11-15. With three lines that go on, all three
  vanish.
- "Apple" 899 on the 8th of each month from 2026-09 to 2027-04, and on the 18th from 2026-09 to
  2026-12, seen on 2027-04-09. Right: one monthly series, on the 8th. Got: no series, even from a
  page of 90 days.
- The prices needn't be the same, if they vary. "EDF" on the 8th of each month of 2026, at 9100, 9200
  and so on to 10200, and a second "EDF" on those dates up to June, at 3100 to 3600, seen on
  2026-12-20. Right: one monthly series at 10200, as a page of 90 days gives. Got: no series.
- Among purchases, a new price does it too. In 2026, "Apple" has 899 on the 18th of each month, and a
  bill on the 6th that's 899 up to August and then 1099. It has purchases of 4900 on 03-11, 2500 on
  05-27, 7900 on 08-25 and 3500 on 10-28, and is seen on 12-20. Right: two series of 12 charges, as
  without the last purchase. Got: only the one at 1099, with 4 charges.

**2. Adding two lines hides the bill that was there already.** "EE" 1500 on the 15th of each month of
2026, seen on 12-20. Right, in both cases: that monthly series, next 2027-01-15. It has never missed
its day, and the new lines are too young to be series.
- With two more charges of 1500 on 12-15, a page of 90 days gives no series. The whole history is
  right.
- With two more on 11-15 as well, the whole history gives no series. A page of 90 days is right.

**3. Some references and dates in a name hide a bill altogether.** NOTES.md says that names are
compared without either. Each case is 999 on 2026-10-05, 11-05 and 12-05, seen on 12-20. Right: a
monthly series, next 2027-01-05. Got: no series.
- "1&1 58353795", "1&1 87584706" and "1&1 71034922", or the same with "3 UK". With "O2" it's found.
- "Netflix Mon 05 Oct", "Netflix Thu 05 Nov" and "Netflix Sat 05 Dec". Without the weekdays it's found.
- "家賃10月分", "家賃11月分" and "家賃12月分" (rent for October, November and December).

**4. Unlike names are taken for one merchant.** NOTES.md only joins short names if they're the same
but for accents, references and the like.
- Hindi vowels are ignored. "राम" (Ram) 1000 on 2026-10-05, "रमेश" (Ramesh) 9000 on 11-05 and "रीमा"
  (Reema) 300 on 12-05, seen on 12-20. Right: no series, as with those names in Latin letters. Got: a
  monthly bill to Reema, next 2027-01-05.
- "GOOGLE *1Password" 399 on the 5th of each month from 2026-01 to 2026-09, and "GOOGLE *YouTube"
  1299 on 10-05, seen on 10-20. Right: 1Password at 399, overdue, as "GOOGLE *Dropbox" is in its
  place. Got: a YouTube series at 1299, which rests on the nine 1Password charges too.

**5. After two months off, a bill is given a day on which it was never due.** NOTES.md says that it
starts afresh, and is missing until its third new charge. This was 4 of 2,000 paused bills.
- "Gym" 899 on the 27th of each month (or the Monday after a weekend) from 2024-06 to 2025-07, and on
  2025-10-27, seen on 2025-11-05. Right: no series yet, as a page of 90 days gives. Got: a monthly
  series that's **overdue** for 10-30, three days after it was paid.
- "Gym" 899 on the 28th (or the Friday before) from 2026-11 to 2027-09, and from 2027-12 to 2028-04,
  seen on 2028-05-01. Right: 5 charges, next 05-28, as a page of 90 days gives. Got: 12 charges, next
  05-31, which is after the money goes out.

### Known limits that could hurt, for the owner to decide
README.md or NOTES.md allows each of these.
- **A fourth subscription at one price hides all four.** "Apple" 999 on the 2nd, 9th, 17th and 26th
  of each month of 2026 gives no series on 12-28.
- A bill that varies is overdue after it's paid late. Take bug 1's first "EDF" bill alone, with
  December's charge on the 15th. On 12-20 it's overdue for 12-08, and a page of 90 days gives nothing.
- A bill with two months off each year, as council tax has, is missing from spring until its third
  new charge. 15000 on the 1st of each month but February and March, from 2024-04, isn't listed on
  2026-05-20.
- A subscription that was taken and canceled twice is three yearly bills. "Now TV" 899 on the 10th of
  March, April and May, in 2025 and 2026, gives those on 2026-09-04, even with `extra_rhythms`.
- Filler can leave one common word of a name. "US Bank" 1000 on 2026-10-05 and 12-05, and "Bank of
  America" 90000 on 11-05, are one monthly series on 12-20.
