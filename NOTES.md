# Notes

README.md has the protocol, each rhythm's numbers, the rule for holidays and the limits.

## Rules that must always hold
1. None of my transactions is counted in two series.
2. Every series shows me the transactions that it rests on, just as I sent them.
3. I never see anything from someone else's history, and their call can't change mine. The one
   exception is `busy`: calls on a connection share a quota, so mine can be refused while others
   wait.
4. A bill that I pay on the last day of each month stays one series through February.
5. A weekend or a new price doesn't split my subscription, and its next date comes after its last
   charge. See the limits on [prices and purchases].
6. My older pages are only asked for when a pattern needs them, and the asking comes to an end.
7. A bill that I paid once on another day, at its usual price, stays one series at its own rhythm,
   and that payment isn't shown as overdue. That's any day for a monthly bill, and two working days
   off for one in weeks. A Saturday or a Sunday is two working days after a Thursday, and before a
   Tuesday. See the limits on [late payments] and [first pages].
8. With extra rhythms on, a bill that keeps to one of the eight rhythms at one price is one series,
   never several at a longer rhythm. See the limits on [late payments].
9. With extra rhythms on, a bill that I canceled isn't listed once its days on the list are over, at
   its own rhythm or at another. See the limits on [prices and purchases] and [mistaken rhythms].
10. A bill that has only been paid on days when my bank is open never has a holiday as its next date.
11. Holidays never change which series I'm shown, or their evidence.
12. A bill that I still pay doesn't leave the list because another bill at its merchant stopped. See
    the limits on [several bills].
13. A bill that I canceled isn't kept on the list by the charges of another that has a fixed price
    and never missed its day. See the limits on [several bills].

[first pages]: README.md#first-pages
[names]: README.md#names
[late payments]: README.md#late-moved-and-missed-payments
[prices and purchases]: README.md#prices-and-purchases
[several bills]: README.md#several-bills-at-one-merchant
[mistaken rhythms]: README.md#mistaken-rhythms

## Other rules

### Charges and names
- Refunds and income (zero or negative `cents`) are accepted and ignored. A history has one currency.
- Names are compared without case, accents (including Hindi vowel signs), punctuation, references,
  English dates, month names, filler such as "Ltd" or "POS", or a payment service's prefix such as
  "SQ *". Only "PAYPAL" is a prefix without its star too. A name with nothing else in it is kept. So
  "May Street Rent" is "Street Rent", but "BT12" and "BT13" are two merchants.
- A number is a reference, and so is a later word with a digit. But single digits around "&", or one
  before "UK", are a name.
- An English weekday is ignored if it's just before a date that has a day and a month, or just after
  one and ends the name. It's kept if there's no other name, as in "The Sun 05 Oct".
- Two names are one merchant if one begins with the other (whole words, or ten letters or more), or
  if dropping at most one of the first 24 letters from each leaves the same six letters or more.
  Names that are joined through others are one merchant too. See the limits on [names].
- Two charges in a row at different prices need names that are alike without the help of a third. So
  a bill starts afresh if it changes to an unlike name just as its price changes.

### What makes a series
- With several reasons for doubt, a series takes more than its fewest charges: up to 8 if it's
  monthly, 4 if it's yearly, and otherwise 6. With just two, it takes 6 in weeks, 5 from monthly to
  quarterly, 4 if it's half-yearly and 3 if it's yearly. The reasons are dates that are off, prices
  that vary, a skipped payment and other purchases at that merchant. At a rhythm that's longer than
  a month, even an earlier purchase counts.
- In weeks, three in four of the charges that came on time have to be on the very day.
- A series that's monthly or in weeks may skip about one payment in five.
- A rhythm in months keeps a day of the month, or a shorter month's last day.
- A next date on a weekend stays there, or moves to Friday or Monday, as that series has done before.
- A bill's price may change by any amount if its merchant has few other charges. Among many, a
  subscription is known by its fixed price. See the limits on [prices and purchases].
- Once its days on the list are over, an unpaid series is taken to be canceled. Without extra
  rhythms, it may stay a few days longer, as if it were due that much later.

### Payments on other days
See the limits on [late payments] for each of these.
- Once a due date's allowed days have passed with no charge, it's paid by the first charge since the
  last payment's day that has that payment's merchant and price, is in no other series, and is on a
  day that rule 7 allows, before the following due date's allowed days. That charge is evidence, but
  doesn't count toward the charges that a series takes. Later due dates stay where they were.
- Two such payments in a row move a monthly series, if they're both within the allowed days of one
  day of the month. Otherwise, and always in weeks, the second isn't a payment.
- A series in weeks of six charges or more can't have every other due date paid so, since that looks
  like two bills that take turns.
- A bill in weeks that's alone at its merchant is next due on a new weekday once six charges in a row
  have come on that day at one price, whatever came before. A bill there that was monthly or more
  frequent, and stopped before they began, is taken for their past, and isn't listed as overdue.

### Several bills at one merchant
- A merchant may have several series, and up to three at one price, not counting canceled ones.
  Monthly series on the same dates still count as one if one began later, or missed a payment. See
  the limits on [several bills].
- When a bill stops or changes its price, the others keep their own charges, and a stopped one leaves
  the list as it would alone. See the limits on [several bills].
- More than six monthly bills, or three others, that ever went on at once at one price are a habit.

### Choosing among extra rhythms
See the limits on [mistaken rhythms] for where these guess wrong.
- The reading that explains the most charges wins, and then the one with the fewest series. Charges
  that make both a four-weekly and a monthly series are four-weekly, if older pages can't settle it.
- Two bills that take turns, each at a fixed price of its own, are two series, once each has its
  fewest charges. A price is still fixed if it changes for fewer than half of the charges.
- A charge at a price that's unlike the rest of a fixed-price series' doesn't count as explained. A
  series whose price varies can't take some of the charges of one that has a single price and twice
  its fewest charges, unless that one is weekly or monthly.
- A bill that changes to a longer rhythm is a new series, once it has that rhythm's fewest charges.
- Among other purchases, the whole history shows a bill that has a fixed price and twice the fewest
  charges. If its price is also paid at other times, it takes more than the fewest.

### What asks for older pages
- A charge that stands alone at its merchant asks for the year before it, so a history with one-off
  purchases is usually read back about two years. Shopping asks for nothing, and neither does a
  yearly bill of which the pages so far have no trace.
- Up to three recent charges at a merchant, or at one price there, ask for the month before them.
- A few charges at one price ask if they may be a bill that was paid on another day.
- A monthly series of under 12 charges asks if it leaves its next date open. So do monthly charges
  that are about four weeks apart, even if one of them is two working days off.
- A bill in weeks with too few charges on the very day asks if at least half are, up to 26 charges.
- A merchant's charges ask if its latest month has fewer than the first one read, and they all look
  like monthly bills', since one of those may have stopped.
- With extra rhythms, a bill that's alone at its merchant, with a charge in a first page of 90 days,
  asks until it gives the same series as the whole history. See the limits on [first pages].
- With extra rhythms, two charges that are alone at their merchant, and such a rhythm's turn apart,
  ask for the one before them. Among other charges, it takes three on the very day.
- A series at an extra rhythm asks while its next date is open, or while it has under 12 charges and
  one was off its day. So does one whose charges may be monthly bills', and one whose price goes to
  and fro.
