# Notes

## Rules that must always hold
1. None of my transactions is counted in two series.
2. Every series shows me the transactions that it rests on, just as I sent them.
3. I never see anything from someone else's history, and their call can't change mine. The one
   exception is `busy`: calls on a connection share a quota, so mine can be refused while others
   wait.
4. A bill that I pay on the last day of each month stays one series through February.
5. A weekend or a new price doesn't split my subscription, and its next date comes after its last
   charge.
6. My older pages are only asked for when a pattern needs them, and the asking comes to an end.
7. A monthly bill that I paid once on another day, at its usual price, stays one series, and that
   payment isn't shown as overdue.
8. With extra rhythms on, a bill that keeps to one of the eight rhythms at one price is one series,
   never several at a longer rhythm.
9. With extra rhythms on, a bill that I canceled isn't listed once its days on the list are over, at
   its own rhythm or at another.
10. A bill that has only been paid on days when my bank is open never has a holiday as its next date.
11. Holidays never change which series I'm shown, or their evidence.
12. A bill in weeks that I paid once two working days off, at its usual price, stays one series at
    its own rhythm, and that payment isn't shown as overdue. A Saturday or a Sunday is two working
    days after a Thursday, and before a Tuesday.
13. A bill that I still pay doesn't leave the list because another bill at its merchant stopped.
14. A bill that I canceled isn't kept on the list by the charges of another that has a fixed price
    and never missed its day.

## Other rules
- Refunds and income (zero or negative `cents`) are accepted and ignored. A history has one currency.
- Names are compared without case, accents, punctuation, references, dates, month names, filler such
  as "Ltd" or "POS", or a payment service's prefix such as "SQ *". Only "PAYPAL" is a prefix without
  its star too. A name with nothing else in it is kept. So "May Street Rent" is "Street Rent", but
  "BT12" and "BT13" are two merchants.
- Single digits around "&", or one before "UK", are a name, as in "1&1" and "3 UK". Any other name
  that's only a number isn't told from its reference, so a changing one hides that bill.
- An English weekday is ignored if it's just before a date that has a day and a month, or just after
  one and ends the name. It's kept if there's no other name, as in "The Sun 05 Oct".
- Only English dates are known, so a Japanese month can hide a bill. Hindi vowel signs count as
  accents, and a later word with a digit is a reference, so "GOOGLE *1Password" is just "Google".
- Two names are one merchant if one begins with the other (whole words, or ten letters or more), or
  if dropping at most one of the first 24 letters from each leaves the same six letters or more.
  So "Tim Jones" is "Tom Jones". Names that are joined through others are one merchant too.
- Two charges in a row in a series have the same price, or names that are alike without the help of
  a third. So a bill starts afresh if it changes to an unlike name just as its price changes.
- A charge may be 1 (weekly), 2 (monthly) or 5 (yearly) working days from its due date. A bank
  holiday counts as a working day there, so this allowance has to cover it.
- A next date on a weekend stays there, or moves to Friday or Monday, as that series has done before.
  If a monthly series of under 12 charges leaves its next date open, older pages are asked for first.
- If that date is one of the call's `holidays`, it moves to the nearest day that isn't closed, in the
  direction of `holiday_shift`, at every rhythm. A closed day is a Saturday, a Sunday or a holiday.
  It moves later if every day since the last charge is closed.
- A series with a charge on a closed day in its evidence keeps its date, even on a holiday.
- A series is never `overdue` on or before its next date. Moving that date earlier doesn't make it
  overdue any sooner.
- Holidays play no part in finding series, in their days on the list, or in asking for pages.
- A series takes 4 weekly, 3 monthly or 2 yearly charges. It takes up to 6, 8 or 4 if there are
  several reasons for doubt: dates that are off, prices that vary, a skipped payment, or other
  purchases at that merchant.
- Three in four of the weekly charges that came on time have to be on the very day. If at least half
  are, older pages are asked for, up to 26 charges. So they are for monthly charges that are about
  four weeks apart, even if one of them is two working days off.
- Once a merchant's latest six charges have settled a weekday, a bill there that was monthly or more
  frequent, and stopped before they began, is taken for their past. It isn't listed as overdue.
- A weekly or monthly series may skip about one payment in five, but never two in a row. After two
  months off, a bill starts afresh, and is missing until its third new charge. Rarely, one that's
  due near a month's end is joined to its past instead, with a due day that's a few days late.
- Once a monthly due date's allowed days have passed with no charge, it's paid by the first charge
  since the last payment's day that has that payment's merchant and price, is in no other series,
  and comes before the following due date's allowed days. It's evidence, but doesn't count toward
  the charges that a series takes. The next date stays on the usual day.
- Two such payments in a row move the series, if they're both within the allowed days of one day of
  the month. Otherwise the second isn't a payment.
- A few charges at one price ask for older pages if they may be such a bill. A 90-day page can still
  miss it if it looks like shopping there: it has just one charge among purchases, no two at one
  price, or, among purchases, a second odd day or a new price as well.
- Among purchases, a bill that's on other days more than about one month in five can be missed.
- An odd payment in another bill's allowed days, at its price, is taken for that bill's. Two that
  are a year apart can be taken for a yearly series.
- An unpaid series is `overdue` until about 10 days (weekly) or 35 days after its due date, and is
  then taken to be canceled. With extra rhythms, it's exactly that many. Canceled subscriptions
  aren't listed.
- Evidence is what had been read when the series was sent, and may not reach back to its start.
- A whole history may use charges from over 1,140 days ago, which are never asked for. So its next
  dates can be a few days from those that pages give.
- A merchant may have several series, and up to three at one price. So up to three recent charges
  there, or at one price there, ask for the month before them.
- Monthly series at one price that come on the same dates count as one toward those three, up to ten
  series in all. One of them may have begun later, or have missed a payment. Two that begin at once
  can hide the one that was there, until their third charges.
- A canceled bill doesn't count toward the three. But more than six monthly bills, or three others,
  that ever went on at once at one price are taken for a habit.
- If a merchant's latest month has fewer charges than the first one read, and they all look like
  monthly bills', older pages are asked for, since one of those may have stopped.
- Two bills at one price that are a day or so apart may swap their oldest evidence. A purchase just
  before a bill's charge can be taken for that payment until the charge comes.
- A bill's price may change by any amount if its merchant has few other charges. Among many, a
  subscription is known by its fixed price, and a new one has to be within a factor of 1.5 of the
  old. If it isn't, or its first charge is off its day and among similar purchases, the series shows
  as overdue at its old price at first. A yearly one whose price has risen can be missed there.
- A yearly bill among other purchases under the same name doesn't ask for older pages, unless they
  are all half a year apart.
- A yearly bill can be lost if a monthly one at its merchant begins a month after its last charge.
- Without extra rhythms, fortnightly, four-weekly, two-monthly and quarterly bills aren't reported,
  and a half-yearly one is two yearly series.
- A bill every 30 or 31 days is monthly. Its older evidence may have gaps, its next date may be a
  few days off, and about one in a hundred bills of 31 days is missed.
- A charge that stands alone at its merchant asks for the year before it, so a history with one-off
  purchases is usually read back about two years. Shopping asks for nothing, and neither does a
  yearly bill of which the pages so far have no trace.
- A short first page may miss bills. Under 90 days, that's a bill among other purchases, or beside
  another bill and with a skipped payment. Under 26 months, it's a yearly bill, though 13 are enough
  if it's the one charge at its merchant. A series that's sent on few charges may have a next date
  that's a few days off.
- Without extra rhythms, even 90 days can miss a monthly bill beside a weekly one that began in them.

## Other rules, for a call that has `extra_rhythms`
| Rhythm | Falls due every | Working days allowed | Fewest charges | Days listed after an unpaid due date |
|-|-|-|-|-|
| `fortnightly` | 14 days | 1 | 4 | 17 |
| `four_weekly` | 28 days | 1 | 4 | 35 |
| `two_monthly` | 2 months | 2 | 3 | 35 |
| `quarterly` | 3 months | 3 | 3 | 35 |
| `half_yearly` | 6 months | 5 | 3 | 35 |

- The first two follow the weekly rules for the very day and for skipping. The other three keep a day
  of the month, or a shorter month's last day, and never skip.
- With two reasons for doubt, a series takes 6 charges if it's in weeks, 5 if it's two-monthly or
  quarterly, and 4 if it's half-yearly. With more, it takes up to 6. For the last three rhythms, an
  earlier purchase at that merchant is a reason too.
- The last three have no payments on other days. Ten bills that come together are monthly only.
- The reading that explains the most charges wins, and then the one with the fewest series. But two
  bills that take turns, each at a fixed price of its own, are two series, once each has its fewest
  charges. A price is still fixed if it changes for fewer than half of the charges.
- A charge at a price that's unlike the rest of a fixed-price series' doesn't count as explained. A
  series whose price varies can't take some of the charges of one that has a single price and twice
  its fewest charges, unless that one is weekly or monthly.
- A bill that changes to a longer rhythm is a new series, once it has that rhythm's fewest charges.
- Charges that make both a four-weekly and a monthly series are four-weekly, if older pages can't
  settle it.
- A bill that's alone at its merchant, with a charge in a first page of 90 days, asks for older pages
  until it gives the same series as from the whole history.
- Among other purchases, the whole history shows a bill that has a fixed price and twice the fewest
  charges.
  If its price is also paid at other times, it takes more than the fewest.
- Among purchases, a bill that comes every two months or less often is missing after a rise in price,
  from 35 days after the first charge at the new price until the second.
- Two charges that are alone at their merchant, and an extra rhythm's turn apart, ask for the one
  before them. Among other charges, it takes three on the very day.
- A series at an extra rhythm asks for older pages while its next date is open, or while it has under
  12 charges and one was off its day. So does one whose charges may be monthly bills', and one whose
  price goes to and fro.
