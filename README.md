# Recurring Charge Finder

This TCP server lets a bank's website show customers what they pay regularly, and what's due next.
The website sends a customer's recent transactions. The server streams back each subscription or
bill as a *series*, with its next date and the transactions that are its *evidence*. It asks for
older pages only while a pattern is undecided.

It can be wrong, so read [Limits](#limits) before you build on it.

## Run it

Build the server and start it. It saves nothing, and has no sign-in or TLS, so have it listen only
where the website can reach it.

    stet build
    tmp/main --listen 127.0.0.1:9000

Then run this in bash, in another terminal. It opens a call with two months of rent, and answers the
server's request for a third.

```bash
exec 3<>/dev/tcp/127.0.0.1/9000
echo '{"type":"open","call":1,"today":"2027-03-05","since":"2027-01-01","more":true,"transactions":[{"id":"t3","date":"2027-02-28","merchant":"OAK LETTINGS FEB","cents":98000},{"id":"t2","date":"2027-01-31","merchant":"OAK LETTINGS JAN","cents":95000}]}' >&3
head -n 1 <&3
echo '{"type":"page","call":1,"since":"2026-12-01","more":true,"transactions":[{"id":"t1","date":"2026-12-31","merchant":"Oak Lettings Ltd","cents":95000}]}' >&3
head -n 2 <&3
```

It prints the request, and then the rent, which is next due on March 31.

```
{"type":"need_page","call":1,"before":"2027-01-01","back_to":"2026-12-29"}
{"type":"series","call":1,"merchant":"OAK LETTINGS FEB","rhythm":"monthly","cents":98000,"next_date":"2027-03-31","overdue":false,"evidence":[{"id":"t3","date":"2027-02-28","merchant":"OAK LETTINGS FEB","cents":98000},{"id":"t2","date":"2027-01-31","merchant":"OAK LETTINGS JAN","cents":95000},{"id":"t1","date":"2026-12-31","merchant":"Oak Lettings Ltd","cents":95000}]}
{"type":"done","call":1,"since":"2026-12-01"}
```

## The protocol

Each message is one line of JSON, with a `type` and the number of its `call`. One connection carries
many calls at once, one for each history. The website chooses the numbers, and each new one has to
be higher than the last on that connection. Unknown fields are ignored.

| The website sends | Fields | Meaning |
|-|-|-|
| `open` | `today`, `since`, `more`, `transactions`, `extra_rhythms`, `holidays`, `holiday_shift` | Starts a call with every transaction from `since` to `today`. `more` says whether there are older ones. The last three fields are optional, and last for the call |
| `page` | `since`, `more`, `transactions` | Answers `need_page` with every transaction from `since` to the day before `before`. It covers at least one day, and may be empty |
| `cancel` | | Ends the call. It's ignored if the call has ended already |

A transaction has an `id` that's unique in its history, a `date`, a `merchant` and `cents`, which is
positive for money paid out. A page's transactions may be in any order.

**Open with at least 90 days, or with 26 months to get the yearly bills,** since the server only
asks for more when it sees a pattern.

| The server sends | Fields | Meaning |
|-|-|-|
| `series` | `merchant`, `rhythm`, `cents`, `next_date`, `overdue`, `evidence` | A series, which is final. `evidence` is newest first, and `merchant` and `cents` are the newest charge's. `overdue` means that the charge for `next_date` should have come by now, and is never true on or before that date |
| `need_page` | `before`, `back_to` | Asks for the days before `before`. The page may stop short of `back_to` or go past it |
| `done` | `since` | Ends the call, whose history was read back to `since` |
| `error` | `code`, `message` | Ends the call. With no `call`, it ends the connection |

| `code` | Cause |
|-|-|
| `bad_message` | The line isn't a request, or a field is out of range. Dates are in the years 1900 to 2999, amounts within 10^12 cents, ids 1 to 100 bytes and names 1 to 200. There may be 100 holidays |
| `bad_page` | An id is repeated, a date is outside the page, or the page covers no days |
| `reused_call`, `unknown_call` | An `open`'s number isn't high enough, or a `page`'s call isn't waiting |
| `canceled`, `timed_out` | The call was canceled, or its page didn't come within a minute. Time that the server spends on that connection's other requests doesn't count |
| `too_large`, `line_too_long` | A call has over 50,000 transactions, or a line is over 4 MiB |
| `busy` | The connection has 1,000 waiting calls, or would hold over 200,000 transactions, or the server is full. Try again later |
| `search_failed` | The search hit a bug, or took over 10 s or 256 MiB. 50,000 transactions normally take a second or two |
| `shutting_down` | The server is stopping. Open the unfinished calls again on a new connection |

A connection is closed after ten idle minutes. One that's filled to its limits takes about 350 MB.

### Rhythms

| `rhythm` | Falls due every | Working days allowed | Fewest charges | Days listed after an unpaid due date |
|-|-|-|-|-|
| `weekly` | 7 days | 1 | 4 | 10 |
| `monthly` | month | 2 | 3 | 35 |
| `yearly` | year | 5 | 2 | 35 |
| `fortnightly` | 14 days | 1 | 4 | 17 |
| `four_weekly` | 28 days | 1 | 4 | 35 |
| `two_monthly` | 2 months | 2 | 3 | 35 |
| `quarterly` | 3 months | 3 | 3 | 35 |
| `half_yearly` | 6 months | 5 | 3 | 35 |

A charge is *on time* if it's within the allowed days on either side of its due date. Weekly,
fortnightly and four-weekly bills are said to be *in weeks*.

The last five rhythms need `"extra_rhythms":true`, which can double a search's time. If that's
`false` or left out, such bills aren't reported, except that a half-yearly one is two yearly series.

### Bank holidays

`holidays` is a list of up to 100 dates, and is empty if it's left out. They may be in any order,
repeated, or on a weekend. `holiday_shift` says which way the bank moves its payments, and is
`later` (the default) or `earlier`.

A *closed day* is a Saturday, a Sunday or one of the holidays. A next date that's a holiday moves in
that direction to the nearest day that isn't closed, at every rhythm. So with
`"holidays":["2027-01-01"]`, rent that's due on that Friday has the next date 2027-01-04, or
2026-12-31 with `earlier`. There are two exceptions:
- A series with a charge on a closed day in its evidence keeps its date, since it's paid whether or
  not the bank is open. So send recent holidays as well as coming ones.
- If no day between the last charge and the holiday is open, the date moves later, even with
  `earlier`.

## What's proved, and what's only tested

These are proved of every series that's sent:
- No transaction is in two series of a call, even across pages, or twice in one.
- Its evidence is money paid out that was sent in the same call. It's newest first, and the series
  has the newest charge's merchant and price.
- At least its rhythm's fewest charges came on time, each for a due date of its own.
- Only a series that's monthly or in weeks has charges that weren't on time. Each has the price of
  the payment before it, and comes before the following due date's allowed days. In weeks, it's two
  working days off, and never for two due dates in a row. A monthly series only has two in a row if
  both fit one day of the month, and no series changes its due day in any other way.
- While it keeps its due day, it never skips two payments in a row. At a rhythm that's longer than a
  month, it skips none.
- Its names are all grouped as one merchant, and two charges in a row have the same price or alike
  names.
- It only has an extra rhythm if its call asked for those.
- Its next date is after its newest charge. That date is on time for the next due date, unless its
  own call's holidays move it, which they do just as described above. It's never a holiday if all of
  the evidence is on open days.
- It's `overdue` exactly when both its next date and its next due date's allowed days have passed.
- Its days on the list aren't over. The same goes for a pattern that asks for a page.
- If it's due at the end of the month, it falls due on the last day of every month, and a charge
  that a weekend moves to Friday or Monday is still on time.

These are proved of every call:
- Each `open` or `page` gets every new series that the search found, and then exactly one
  `need_page`, `done` or `error`.
- `need_page` is sent exactly when the search leaves a pattern undecided. It's only sent if `more` is
  true, for unsent days within 1,140 of `today`. Each page has to begin earlier, so the asking ends.
- A request changes no other call's history, and its replies carry its own call's number. A call
  that was opened and has ended never starts again.
- A request that can be read is refused only for the cause that its code gives, apart from
  `search_failed`.
- A call's deadline is a minute after its last request, and is postponed after each line before any
  call is timed out. A timeout ends just the calls whose deadline has come, and tells each once.

The proofs take a series as the search found it, so they don't rule out a missed bill, a paid one
that's overdue or a canceled one that's listed. They take the allowed days and the 1,140 from the
program itself. They don't rule out a search that panics or exceeds its time or memory, which is
checked on every call.

The rest is only tested, mostly by making histories from known bills and expecting those back:
- The right names are grouped, whatever references and dates they have.
- Each bill is found, with its own charges, rhythm and next date. It's followed through February,
  weekends, new prices, payments on other days, a new weekday and the end of another bill.
- Canceled bills and habits are left out.
- The right patterns ask for pages, and the same bills are found however a history is paged.
- Holidays change nothing but `next_date` and `overdue`.
- No reply depends on another call's history, apart from whether it's `busy`.
- The server reads and writes its JSON correctly, keeps connections apart, enforces its limits,
  postpones deadlines by the right time, looks at them punctually and shuts down cleanly.

## Limits

Bills are told apart only by their names, dates and prices. In tests with made-up customers who shop
at random, every real bill is found, and about one customer in six also gets a series that's
coincidence. Extra rhythms add about a tenth to those.

### First pages
- A first page of under 90 days can miss a bill that's among purchases, or that's beside another
  bill and has skipped a payment.
- One of under 26 months can miss a yearly bill, though 13 are enough if it's alone at its merchant.
  Among purchases under its name, it asks for no pages unless they're all half a year apart.
- Even one of 90 days can miss a monthly bill that was paid on another day, if it has no two of that
  bill's charges at one price. Among purchases, a second odd day or a new price can hide it too.
- Without extra rhythms, one of 90 days can miss a monthly bill beside a weekly one that began in it.
- Evidence is what had been read when the series was sent, and no page is asked for beyond 1,140
  days. So the whole history can give a next date that's a few days different, or judge differently
  whether enough charges were on the very day.
- At an extra rhythm, a lone bill needs one charge in the first page. Beside purchases or another
  bill, it needs three on the very day, or else up to twice its fewest charges. To find it for as
  long as it's listed, send this many days:

| | `fortnightly` | `four_weekly` | `two_monthly` | `quarterly` | `half_yearly` |
|-|-|-|-|-|-|
| Alone at its merchant | 35 | 70 | 105 | 135 | 230 |
| Among purchases, at a fixed price | 90 | 130 | 230 | 320 | 600 |

### Names
- Unrelated payees can pass for one, as "Tim Jones" and "Tom Jones" do. So do "CHECK 101" and
  "CHECK 102", "US Bank" and "Bank of America", "GOOGLE \*1Password" and "GOOGLE \*YouTube", and Hindi
  names that differ in their vowel signs.
- A changing date hides a bill if it isn't in English, as with a Japanese month. So does a changing
  reference after a name that's only a number, other than the likes of "1&1" and "3 UK".

### Late, moved and missed payments
- A monthly bill that has moved keeps its old next date until the second payment counts, and is
  overdue between its old day and its new one in that month.
- An early payment isn't evidence until its due date's allowed days have passed.
- A paid bill shows as overdue if it was late and its price varied or changed, or if it was paid on
  two odd days in a row that don't move it.
- Among purchases, a bill that's on other days more than about one month in five can be missed.
- An odd payment in another bill's allowed days, at its price, is taken for that bill's. Two that are
  a year apart can make a yearly series.
- A four-weekly bill can be missed, or pass as monthly, if it's often off its day or two of its few
  charges are two working days off.
- Until its sixth charge on a new weekday, a bill may be on either day or both, overdue, missing or
  at another rhythm. That can last longer beside other charges. Its evidence may stop at the change.
- A bill starts afresh after two months off, as council tax has, after any other skip that it isn't
  allowed, or after a payment too far off its day. It's missing until it has its fewest charges
  again. With extra rhythms and a short history, its past can show as half-yearly or yearly series.
  Rarely, one that's due near a month's end is joined to its past, with a due day a few days late.
- A bill every 30 or 31 days is monthly. Its evidence may have gaps, its next date may be a few days
  off, and about one in a hundred bills of 31 days is missed.

### Prices and purchases
- A purchase at a bill's price, or on its due date, can be taken for a payment. That hides a missed
  one, keeps a canceled bill listed for another turn, or stands in until the real charge comes.
- Purchases between a bill's charges can make it look like a more frequent one that varies.
- Among many purchases, a bill shows as overdue at its old price at first, if the price changes by
  over a factor of 1.5, or first comes off its day among similar purchases. After a rise there, a
  yearly bill can be missed, and any that comes every two months or less often is missing from 35
  days after the first new charge until the second.

### Several bills at one merchant
- A fourth bill at one price hides all four. Monthly bills on the same dates count as one, up to ten
  in all, but two that begin at once can hide the one that was there until their third charges.
- Four or more monthly bills that went on at once at one price can still hide one another after some
  stop, if those that are left are only a few months old.
- Two bills whose allowed days overlap, and that have one price or both vary, can swap charges or be
  read as one on either's day. If one stops, the other can be missed, mostly if their rhythms differ.
- A stopped bill counts as purchases if it had too few charges or was often off its day, and may if
  it varies and comes less often than monthly. A bill that varies can be missed beside it. A first
  page that has only its last charge or two can mislead in the same ways.
- A yearly bill can be lost if a monthly one begins a month after its last charge.

### Mistaken rhythms
- A subscription that's taken for the same few months in two years shows as several yearly bills.
- With extra rhythms, two bills that take turns are one series that comes twice as often, if they
  have one price, both vary or have too few charges each. So are three or more at any prices. One
  bill that goes to and fro between two prices is two series, once each price has enough charges.
- With extra rhythms, a monthly bill whose few charges are four weeks apart is four-weekly, and two
  on the 1st and the 15th that began in February are fortnightly, until later charges show otherwise.
- A weekly or monthly series stands if its latest four payments came in a row, at one price or two,
  even if a longer rhythm would explain more of the older ones.

### Holidays
Holidays play no part in finding series, in their days on the list, or in asking for pages.
- A holiday counts as a working day, so charges that holidays delayed can leave a bill overdue or
  missed, even if those holidays were sent. Three late Mondays in ten hide a weekly bill.
- In a long closure, an unpaid bill can leave the list before its next date.
- If only an older charge was on a closed day, the whole history keeps a date that a shorter one
  moves.

## The code

NOTES.md has the rules for what counts as a series. A history goes through src/ in this order:

1. `main` listens, `talk` serves a connection, and `protocol` reads its lines.
2. `switchboard` hands each request to its `call`, whose `history` checks the page and keeps it.
3. `finder` groups the charges by name, with `merchants` and `written_dates`. It then takes each
   merchant's through four passes, so start reading there.
   1. `together` finds the bills that are still going. Its `search` picks `groups` of charges, and
      `prices` follows a change of price. In each group, `on_time` finds patterns, `other_days` adds
      payments by the rule in `two_days_off` or `monthly_other_days`, and `leftovers` judges what's
      unexplained. With extra rhythms, `readings` chooses between two searches, `taking_turns`
      splits two bills that look like one, and `canceled` drops what's left of a canceled one.
   2. `side_by_side` reads bills one at a time where some have stopped or changed. For that,
      `stretches` finds runs that may have ended, and `bills` joins them.
   3. `lookalikes` drops a monthly series that's really a bill in weeks.
   4. `new_weekday` follows a bill to its new weekday.
4. `sent` tells which series have gone out already, and `call` sends the others, once `holidays` has
   moved their next dates.

The passes share `calendar` for due dates, `runs` for charges that keep to them, `evidence` for a
verdict on a run, and `patterns` for a run with its verdict. `glance` rules rhythms out quickly,
`habits` limits alike series, `owners` says who has which charge, and `source` has the steps that
both rules for other days take.

Tests make histories with `samples` and `sample_bills`, send them with `website`, and compare answers
with `expected_series`. To check a change, run `stet prove --thorough` and then
`stet test --thorough --scripts`. The scripts in slow/ check that a busy server still accepts a page
that had to wait. They take over a minute each, so run them by hand, as their tops say.
