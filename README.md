# Recurring Charge Finder

A TCP server that finds subscriptions and regular bills in transaction histories. The website sends
a customer's recent transactions. The server streams back each weekly, monthly or yearly series with
its next date and its evidence, and asks for older pages only while a pattern is undecided. A call
can ask for five more rhythms, from fortnightly to half-yearly, and can have its next dates kept off
bank holidays.

    stet build
    tmp/main --listen 127.0.0.1:9000

It saves nothing, and has no sign-in or TLS, so listen only where the website can reach it.

## Try it

Each message is one line of JSON. In bash, this opens a call with two months of rent, and answers
the server's request for a third:

```bash
exec 3<>/dev/tcp/127.0.0.1/9000
echo '{"type":"open","call":1,"today":"2027-03-05","since":"2027-01-01","more":true,"transactions":[{"id":"t3","date":"2027-02-28","merchant":"OAK LETTINGS FEB","cents":98000},{"id":"t2","date":"2027-01-31","merchant":"OAK LETTINGS JAN","cents":95000}]}' >&3
head -n 1 <&3
echo '{"type":"page","call":1,"since":"2026-12-01","more":true,"transactions":[{"id":"t1","date":"2026-12-31","merchant":"Oak Lettings Ltd","cents":95000}]}' >&3
head -n 2 <&3
```
```
{"type":"need_page","call":1,"before":"2027-01-01","back_to":"2026-12-29"}
{"type":"series","call":1,"merchant":"OAK LETTINGS FEB","rhythm":"monthly","cents":98000,"next_date":"2027-03-31","overdue":false,"evidence":[{"id":"t3","date":"2027-02-28","merchant":"OAK LETTINGS FEB","cents":98000},{"id":"t2","date":"2027-01-31","merchant":"OAK LETTINGS JAN","cents":95000},{"id":"t1","date":"2026-12-31","merchant":"Oak Lettings Ltd","cents":95000}]}
{"type":"done","call":1,"since":"2026-12-01"}
```

## The protocol

One connection carries many calls at once, one for each history. Every message has a `type` and the
number of its `call`. The website chooses the numbers, and each new one has to be higher than the
last on that connection. Unknown fields are ignored.

| The website sends | Fields | Meaning |
|-|-|-|
| `open` | `today`, `since`, `more`, `transactions`, `extra_rhythms`, `holidays`, `holiday_shift` | Starts a call with every transaction from `since` to `today`. `more` says whether there are older ones. `extra_rhythms` is `true` or `false`, lasts for the call, and is false if it's left out. For the other two, see Bank holidays below |
| `page` | `since`, `more`, `transactions` | Answers `need_page` with every transaction from `since` to the day before `before`. It covers at least one day, and may be empty |
| `cancel` | | Ends the call. It's ignored if the call has ended already |

A transaction has an `id` that's unique in its history, a `date`, a `merchant` and `cents`, which is
positive for money paid out. A page's transactions may be in any order.

**Open with at least 90 days, or with 26 months to get the yearly bills.** A shorter first page may
miss bills, since the server only asks for more when it sees a pattern.

| The server sends | Fields | Meaning |
|-|-|-|
| `series` | `merchant`, `rhythm`, `cents`, `next_date`, `overdue`, `evidence` | A series, which is final. `rhythm` is `weekly`, `monthly` or `yearly`, or an extra one if the call asked for those. `evidence` is newest first, and `merchant` and `cents` are the newest charge's. `overdue` means that the charge for `next_date` should have come by now, and is never true on or before that date |
| `need_page` | `before`, `back_to` | Asks for the days before `before`. The page may stop short of `back_to` or go past it |
| `done` | `since` | Ends the call, whose history was read back to `since` |
| `error` | `code`, `message` | Ends the call. With no `call`, it ends the connection |

| `code` | Cause |
|-|-|
| `bad_message` | The line isn't a request, or a field is out of range. Dates are in the years 1900 to 2999, amounts within 10^12 cents, ids 1 to 100 bytes and names 1 to 200. There may be 100 holidays |
| `bad_page` | An id is repeated, a date is outside the page, or the page covers no days |
| `reused_call`, `unknown_call` | An `open`'s number isn't high enough, or a `page`'s call isn't waiting |
| `canceled`, `timed_out` | The call was canceled, or its page didn't come within a minute. Time that the server spends on that connection's other requests doesn't count |
| `too_large`, `line_too_long` | A call has over 50,000 transactions, or a line is over 4 MiB |
| `busy` | The connection has 1,000 waiting calls, or would hold over 200,000 transactions, or the server is full. Try again later |
| `search_failed` | The search hit a bug, or took over 10 s or 256 MiB. 50,000 transactions normally take a second or two |
| `shutting_down` | The server is stopping. Open the unfinished calls again on a new connection |

A connection is closed after ten idle minutes. One that's filled to its limits takes about 350 MB.
NOTES.md says what counts as a series.

## A monthly bill that's paid on another day

Once a due date's allowed days have passed with no charge, another charge at the same merchant and
price can pay for it. One such payment leaves the next date on the usual day, and two in a row on
one day of the month move the series to that day. NOTES.md has the exact rule.

Its limit is that one charge can't show whether it was a retry, a move or a purchase. So:
- A bill that has moved keeps its old next date until the second payment counts, and shows as
  overdue between its old day and its new one in that month.
- An early payment isn't evidence until the due date's allowed days have passed.
- A purchase at just the bill's price hides a missed payment, or keeps a canceled bill listed for
  another month.
- A bill that's paid on two different odd days in a row shows as overdue for the second.

## A bill in weeks that's paid two working days off

Once a weekly, fortnightly or four-weekly due date's allowed days have passed with no charge, it's
paid by the first charge that's two working days before or after it, has the last payment's merchant
and price, and is in no other series. A holiday counts as a working day here, so this covers Easter
whether or not holidays are sent. That charge is evidence, but doesn't count toward the charges that
a series takes, and later due dates stay where they were.

Two due dates in a row can't be paid so, and the second is shown as overdue. Nor can every other due
date of a series of six charges or more, since those look like two bills that take turns. A
four-weekly bill that has two such payments among its few charges can be missed, or pass as monthly.

## A bill that changes its weekday

A weekly bill that's alone at its merchant is next due on a new weekday once six charges in a row
have come on that day at one price, whatever came before. So is a fortnightly or four-weekly one,
with extra rhythms. Its evidence may not reach back past the change.

Until the sixth charge, it may be shown on its old day or its new one, or on both. It may also be
overdue, be missing, or be shown at another rhythm. Beside other charges, that can last longer.

## A bill that stops beside another

When a bill stops or changes its price, the others at its merchant stay listed with their own
charges, and the stopped one leaves the list as it would alone. Bills are told apart only by their
dates and prices, so there are limits:
- Two whose allowed days overlap, and that have one price or both vary, can swap charges or be read
  as one bill on either one's day. The paid one can then be missed, mostly if their rhythms differ.
- A bill that stopped with too few charges for a series, or was often off its day, counts as
  purchases. So may one that varies in price and comes less often than monthly. A bill that varies
  can be missed beside those.
- Four or more monthly bills that went on at once at one price can still hide one another, if those
  that are left are only a few months old.
- A purchase on a stopped bill's due date can still be taken for its payment at a new price.
- A first page that has only the last charge or two of a stopped bill can mislead in those ways,
  where the whole history wouldn't.

## Extra rhythms

With `"extra_rhythms":true`, a series may also have one of these rhythms. NOTES.md has their rules.
The table gives the days that a first page needs, to find a bill for as long as it's listed.

| `rhythm` | Falls due every | Alone at its merchant | Among purchases, at a fixed price |
|-|-|-|-|
| `fortnightly` | 14 days | 35 | 90 |
| `four_weekly` | 28 days | 70 | 130 |
| `two_monthly` | 2 months | 105 | 230 |
| `quarterly` | 3 months | 135 | 320 |
| `half_yearly` | 6 months | 230 | 600 |

A lone bill needs one charge in the first page, and asks for the rest. Beside purchases or another
bill, it needs three that came on the very day, or else up to twice its fewest charges. A search
with extra rhythms takes up to about twice as long.

Charges can often be read in several ways. The reading that explains the most of them wins, and then
the one with the fewest series. Those are guesses, with these limits:
- Two bills at one price that take turns are one series that comes twice as often. So are two whose
  prices vary, and three or more that take turns at any prices.
- One bill whose price goes to and fro between two amounts is two series, once each amount has
  enough charges. Until then, two bills that take turns are shown as one.
- A monthly bill whose few charges happen to be four weeks apart is four-weekly, and two on the 1st
  and the 15th that began in February are fortnightly, until later charges show otherwise. A
  four-weekly bill that's too often off its day can pass as monthly.
- A bill that misses a payment where it may not, or is paid far off its day, starts afresh. Until it
  has enough new charges it's missing. With a short history, what's left of it can explain more as
  half-yearly or yearly series, and is then shown as those.
- A weekly or monthly series stands if its latest four payments came in a row, at one price or two,
  even if a longer rhythm would explain more of the older ones.
- A purchase on a bill's due date can be taken for a payment at a new price, which keeps a canceled
  bill listed for another turn. Purchases that fall between a bill's charges can make it look like a
  more frequent one that varies.
- Older pages go back 1,140 days at most, and stop once a series is settled. So the whole history
  can give a next date that's a few days different, if only its oldest charges show the due day or
  the weekend habit. It can also judge differently whether enough charges were on the very day.

## Bank holidays

Two fields of `open` last for its call:
- `holidays` is a list of up to 100 dates, and is empty if it's left out. They may be in any order,
  repeated, or on a weekend.
- `holiday_shift` is `later` or `earlier`, as that bank moves its payments. It's `later` if it's
  left out.

A closed day is a Saturday, a Sunday or one of the holidays. A next date that's a holiday moves in
that direction to the nearest day that isn't closed, at every rhythm. So with
`"holidays":["2027-01-01"]`, rent that's due on that Friday has the next date 2027-01-04, or
2026-12-31 with `earlier`. There are two exceptions:
- A series with a charge on a closed day in its evidence keeps its date, since it's paid whether or
  not the bank is open. So send recent holidays as well as coming ones.
- A next date always comes after the last charge. If no day between that charge and the holiday is
  open, the date moves later, even with `earlier`.

The limit is that holidays play no part in finding series, in their days on the list, or in asking
for pages. So:
- A charge that holidays pushed beyond its allowed days only counts by the rules above for payments
  on other days. A bill can be overdue or missed because of any other.
- In a long closure, an unpaid bill can leave the list before its next date.
- No page is asked for to look for a charge on a closed day. If only an older charge was on one, the
  whole history keeps a date that a shorter one moves.

## What's proved, and what's tested

Proved about a series' evidence, for any requests on a connection:
- No transaction is in two series of a call, even across pages, or twice in one.
- Each piece of evidence is a transaction that was sent in that same call, and is money paid out.
  They're newest first, and the series has the newest one's merchant and price.
- A series has at least 4 charges that came on time if its rhythm is in weeks, 3 if it's in months,
  and 2 if it's yearly. On time means within the allowed working days of a due date of its own, in
  the rhythm that's reported.
- Any other charge is a payment on another day, in a series that's monthly or in weeks. It has the
  price of the payment before it, and comes before the following due date's allowed days.
- In weeks, such a payment is two working days from its due date, and two due dates in a row are
  never paid so. A monthly series only has two in a row if both fit one day of the month, and a
  series changes its due day in no other way.
- While a series keeps its due day, it never skips two payments in a row. At a rhythm that's longer
  than a month, it skips none.
- A series' names are all grouped as one merchant, and two charges in a row have the same price or
  alike names. Which names are grouped, and which are alike, is only tested.

Proved about its rhythm and dates:
- A series only has an extra rhythm if its call was opened with `extra_rhythms`.
- The next date is after the newest charge in the evidence. Unless a holiday moves it, it's within
  the allowed working days of the next due date.
- A next date moves just as "Bank holidays" above says, by the holidays and the shift that its own
  call was opened with. It's never a holiday if all of the series' evidence is on open days.
- A series is `overdue` exactly when both its `next_date` and its next due date's allowed days have
  passed.
- A series is only sent, and a pattern only asks for a page, while its next due date is at most 10
  days ago if it's weekly, 17 if it's fortnightly, and otherwise 35.
- A bill for the end of the month falls due on the last day of every month, and a charge that a
  weekend moves to Friday or Monday is still on time. Recognizing such a bill from its charges is
  only tested.

Proved about calls:
- Each `open` or `page` gets every new series that the search found, and then exactly one
  `need_page`, `done` or `error`.
- `need_page` is sent exactly when the search leaves a pattern undecided. It's only sent if `more` is
  true, only for days that haven't been sent, and never for more than 1,140 days before `today`.
  Each page has to begin earlier than the last, so the asking ends.
- A request changes no other call's history, and its replies carry its own call's number. A call
  that was opened and has ended never starts again.
- A request that can be read is refused only for the cause that its code gives, apart from
  `search_failed`, which a proof can't rule out.
- A call's deadline is a minute after its last request. A timeout ends just the calls whose deadline
  has come, tells each of them once, and leaves the rest as they were.
- Deadlines are postponed after each line, even a refused one, before any call is timed out. That
  it's by the time that the line took is only tested.

What those proofs leave out:
- They take a series as the search found it. They don't say that every bill is found, that its rhythm
  and due day are right, or that its evidence has all of its payments and none of another bill's. So
  they don't rule out a paid bill that's `overdue`, or a canceled one that's listed. The limits above
  have cases of both.
- They take each rhythm's allowed working days, and the limit of 1,140 days, from the program itself.
  A wrong number there would still pass.
- Apart from the one on postponing deadlines, they start from a request that has been read, and stop
  before the replies are written.
- They don't say that the search never panics. That's checked on every call, as are its time and
  memory, and a failure ends that call with `search_failed`.

Only tested, within the limits that are given above and in NOTES.md:
- That the right series are found and the right patterns ask for pages: grouping names, following a
  bill through February, weekends and price changes, its exact next date, and leaving out canceled
  bills. Monthly bills are tried from every month of 30 years, and month-end ones in pages through
  each February. src/answers.tests makes histories from known bills and expects just those back, and
  the grouping of names is compared with a plain model of its rule.
- That a payment on another day is found and keeps the bill paid, that it's the first such charge,
  that it waits for the allowed days to pass, and that a bill only moves once it has enough charges.
  src/paid.tests pays bills on every other day and moves them to every other day, from whole
  histories and from 90 days. The limits of three and ten series at one price are only tested too.
- That a payment two working days off is found, and keeps a bill in weeks paid and at its own rhythm
  (src/two_days_off.tests), and that six charges settle a new weekday (src/new_weekday.tests).
- That a paid bill stays listed with just its own charges when another stops or changes its price,
  and that the canceled one doesn't. src/side_by_side.tests draws such bills at random.
- That no reference or date changes a charge's merchant (src/merchants.tests).
- That with extra rhythms a bill is one series at its own rhythm, that a canceled one doesn't come
  back at another, and which reading wins. src/extra_bills.tests makes bills at all eight rhythms:
  going, paused, canceled, taking turns, among purchases and in pages. It also checks each extra
  rhythm's allowed days.
- That holidays change nothing in a reply but `next_date` and `overdue`. The search isn't given them,
  and src/holiday_statements.tests compares calls with and without them at all eight rhythms.
- That the same bills are found however a history is paged, within the limits that NOTES.md gives.
  That includes not losing a bill whose charges a later search mixes up with a sent series'.
- That no reply or refusal depends on another call's history, apart from whether it's `busy`.
- Reading and writing the JSON, keeping connections apart, enforcing the limits, `search_failed`,
  that deadlines are looked at on time, and shutdown.

The scripts in slow/ take over a minute each, so run them by hand, as their tops say. They keep the
built program busy, with searches that run out of time or with lines that it refuses, while another
call's page waits and is still accepted.

Finding series is a judgment, and can be wrong. In tests with made-up customers who shop at random,
every real bill is found, and about one customer in six also gets a series that's coincidence.
Extra rhythms add about a tenth to those.

## The code

In src/, `talk` serves a connection, `switchboard` keeps its calls apart, `call` decides what to
send, and `history` checks pages. `finder` searches a history. It uses `merchants` to group names,
`runs` and `calendar` to follow rhythms, `other_days` for payments off a bill's day, `prices` for
changes of price, and `evidence` and `leftovers` to judge.
With extra rhythms, `readings` chooses between a merchant's readings with and without them,
`taking_turns` splits two bills that look like one, and `canceled` drops what's left of a canceled
one. `glance` rules rhythms out quickly.
`side_by_side` reads a merchant's bills one at a time where some have stopped or changed. For that,
`stretches` finds runs that may have ended, and `bills` joins them.
`two_days_off` finds a bill in weeks that such a payment would hide.
`written_dates` finds the dates in a name.
`new_weekday` overrules a reading that keeps a bill on its old weekday.
`sent` remembers the series that a call has sent, so that later searches leave them out.
`holidays` moves a series' next date as it's sent.
