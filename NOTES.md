# Notes

## Open questions
- **Is one charge a pattern that needs more evidence?** A yearly bill looks just like a one-off
  purchase until last year's page is read. So a charge that stands alone at its merchant does make
  the server ask for the year before it, and a history with one-off purchases is usually read back
  about two years. The other choice would be never to find a yearly bill from a short first page.
- **Should the server look for yearly bills that the first page shows no sign of?** It doesn't,
  since it may only ask when a pattern needs evidence. A caller who wants all of them should open
  with 26 months. 13 are enough only for a yearly bill that's the one charge at its merchant.
- **How much may the paging change what's found?** A series is final once it's sent, and shopping
  mustn't ask for pages, so it can't be ruled out. With a first page of under three months, a bill
  among other purchases, or beside another bill and with a skipped payment, can be missed. With one
  of under two years, a yearly bill is usually missed if its merchant has even one other charge,
  unless they're half a year apart. A series that's sent on few charges may have a next date that's
  a few days off. The other choice would be to let shopping ask for pages.
- **Should a bill outlive a move to another day, or two months off?** It doesn't. A bill that moves
  shows as overdue on its old day though it was paid, and then isn't listed until its third charge
  on the new one. One that's paid in ten months of the year is missing from its break until its
  third charge after it. Joining the parts would also join more purchases that are no bill.
- **May a merchant have four or more bills at one price?** None of them is reported, as with a
  family's four phone lines. The limit of three is what keeps a coffee on each weekday off the list.
- **Is a bill that comes every 30 or 31 days monthly?** It's taken to be, while its latest charges
  fit one day of the month. Its older evidence may have gaps, and its next date may be a few days
  off. About one in twenty bills of 31 days is missed. The other choice would be a fourth rhythm.
- **How alike may two payees' names be?** "Tim Jones" and "Tom Jones" are one merchant, and a charge
  at "Apple" joins "Apple Dental" to "Apple Taxis". "PAYPAL SPOTIFY", with no star, isn't "Spotify".
  A stricter rule would split more bills, and a looser one would mix more.
- **May calls on one connection share a quota?** They do, to bound its memory, and that's an
  exception to rule 3: a call can be refused as `busy` because others are still waiting. Only the
  website sees that, and it can open the call again.
- **Should canceled subscriptions be listed?** They have no next date, so they aren't.

## Rules that must always hold
1. None of my transactions is counted in two series.
2. Every series shows me the transactions that it rests on, just as I sent them.
3. I never see anything from someone else's history, and their call can't change mine.
4. A bill that I pay on the last day of each month stays one series through February.
5. A weekend or a new price doesn't split my subscription, and its next date comes after its last
   charge.
6. My older pages are only asked for when a pattern needs them, and the asking comes to an end.

## Other rules
- Refunds and income (zero or negative `cents`) are accepted and ignored. A history has one currency.
- Names are compared without case, accents, punctuation, references, dates, month names, filler such
  as "Ltd" or "POS", or a payment service's prefix such as "PAYPAL *". A name with nothing else in
  it is kept. So "May Street Rent" is "Street Rent", but "BT12" and "BT13" are two merchants.
- Two names are one merchant if one begins with the other (whole words, or ten letters or more), or
  if dropping at most one of the first 24 letters from each leaves the same six letters or more.
  Names that are joined through others are one merchant too.
- A charge may be 1 (weekly), 2 (monthly) or 5 (yearly) working days from its due date. Bank holidays
  aren't known, so this allowance covers them, and a next date may fall on one.
- A next date on a weekend stays there, or moves to Friday or Monday, as that series has done before.
  If a monthly series of under 12 charges leaves its next date open, older pages are asked for first.
- A series takes 4 weekly, 3 monthly or 2 yearly charges. It takes up to 6, 8 or 4 if there are
  several reasons for doubt: dates that are off, prices that vary, a skipped payment, or other
  purchases at that merchant.
- Three in four weekly charges have to be on the very day. If at least half are, older pages are
  asked for, up to 26 charges. So they are for monthly charges that are about four weeks apart.
- A weekly or monthly series may skip about one payment in five, but never two in a row.
- An unpaid series is `overdue` until about 10 days (weekly) or 35 days after its due date, and is
  then taken to be canceled.
- Evidence is what had been read when the series was sent, and may not reach back to its start.
- A merchant may have several series, and up to three at one price. So up to three recent charges
  there, or at one price there, ask for the month before them.
- Two bills at one price that are a day or so apart may swap their oldest evidence. A purchase just
  before a bill's charge can be taken for that payment until the charge comes.
- A bill's price may change by any amount if its merchant has few other charges. Among many, a
  subscription is known by its fixed price, and a new one has to be within a factor of 1.5 of the
  old. If it isn't, or its first charge is off its day and among similar purchases, the series shows
  as overdue at its old price at first. A yearly one whose price has risen can be missed there.
- A yearly bill among other purchases under the same name doesn't ask for older pages, unless they
  are all half a year apart.
- Fortnightly, four-weekly and quarterly bills aren't reported. A half-yearly one is two yearly series.
