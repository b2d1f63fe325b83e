# Notes

## Open questions
- **Is one charge a pattern that needs more evidence?** A yearly bill looks just like a one-off
  purchase until last year's page is read. So a charge that stands alone at its merchant does make
  the server ask for the year before it, and a history with one-off purchases is usually read back
  about two years. The other choice would be never to find a yearly bill from a short first page.
- **Should the server look for yearly bills that the first page shows no sign of?** It doesn't,
  since it may only ask when a pattern needs evidence. A caller who wants all of them should open
  with 13 months.
- **How much may the paging change what's found?** A series is final once it's sent, and shopping
  mustn't ask for pages, so it can't be ruled out. With a first page of under three months, a bill
  among other purchases, or beside another bill and with a skipped payment, can be missed. Two yearly
  bills at one merchant can be missed unless they're half a year apart or the first page has two
  years. A series that's sent on few charges may have a next date that's a few days off.
- **May calls on one connection share a quota?** They do, to bound its memory, and that's an
  exception to rule 3: a call can be refused as `busy` because others are still waiting. Only the
  website sees that, and it can open the call again.
- **Should canceled subscriptions be listed?** They have no next date, so they aren't.

## Rules that must always hold
1. None of my transactions is counted in two series.
2. Every series shows me the transactions that it rests on, just as I sent them.
3. I never see anything from someone else's history, and their call can't change mine.
4. A bill that I pay on the last day of each month stays one series through February.
5. A weekend or a new price doesn't split my subscription, and its next date comes after its last
   charge.
6. My older pages are only asked for when a pattern needs them, and the asking comes to an end.

## Other rules
- Refunds and income (zero or negative `cents`) are accepted and ignored. A history has one currency.
- Names are compared without case, accents, punctuation, reference numbers, month names, filler such
  as "Ltd" or "POS", or a payment service's prefix such as "PAYPAL *". They're one merchant if one
  begins with the other (whole words, or ten letters or more), or if they're one typo apart and
  have six letters in common.
- A charge may be 1 (weekly), 2 (monthly) or 5 (yearly) working days from its due date. Bank holidays
  aren't known, so this allowance covers them, and a next date may fall on one.
- A next date on a weekend stays there, or moves to Friday or Monday, as that series has done before.
  If a monthly series of under 12 charges leaves its next date open, older pages are asked for first.
- A series takes 4 weekly, 3 monthly or 2 yearly charges. It takes up to 6, 8 or 4 if there are
  several reasons for doubt: dates that are off, prices that vary, a skipped payment, or other
  purchases at that merchant. Three in four weekly charges have to be on the very day.
- A weekly or monthly series may skip about one payment in five, but never two in a row.
- An unpaid series is `overdue` until about 10 days (weekly) or 35 days after its due date, and is
  then taken to be canceled.
- Evidence is what had been read when the series was sent, and may not reach back to its start.
- A merchant may have several series, and up to three at one price. So up to three recent charges
  there, or at one price there, ask for the month before them.
- Among other purchases under the same name, a subscription is known by its fixed price. A new price
  there has to be within a factor of 1.5 of the old one. If its first charge is also off its day and
  among similar purchases, the series shows as overdue until the second.
- A yearly bill among other purchases under the same name doesn't ask for older pages, unless they
  are all half a year apart.
- Fortnightly, four-weekly and quarterly bills aren't reported. A half-yearly one is two yearly series.
- A bill that moves to another day of the month starts again as a new pattern.
