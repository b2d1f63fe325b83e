// Plays the website's part in a call, for the tests.
import ./calendar
import ./call { Call }
import ./holidays { Holidays }
import ./protocol { Page, Reply, Series, Transaction }
import ./samples { day }

// How many days the first page has, and each later one. With no `later_days`, a page reaches back
// just as far as was asked.
pub data Paging { first_days: Int, later_days: Int? = none }

pub fn pages_of(days: Int) -> Paging { Paging { first_days: days, later_days: days } }

// Sends a history in pages, for as long as they're asked for, and returns every reply.
pub fn replies_to(
  transactions: [Transaction],
  today: Int,
  paging: Paging,
  history_days: Int,
  extra_rhythms: Bool = false,
  holidays: Holidays = Holidays {},
) -> List<Reply> {
  var call = Call.new(1, calendar.date_of(today), extra_rhythms, holidays)
  var all = List<Reply>(), before = today + 1
  var since = before - paging.first_days
  loop {
    page = Page {
      call: 1,
      since: calendar.date_of(since),
      more: since > today - history_days,
      transactions: transactions.filter(each => since <= each.date.day_number() < before),
    }

    replies = call.add_page(page)
    expect replies[..replies.size - 1].all(reply => reply is :series(_))
    all.extend(replies)

    :need_page(asked) = replies[replies.size - 1] else return all
    expect page.more and asked.back_to < asked.before and asked.before == page.since

    // Three yearly charges, of which the newest may be 13 months old, are the most that's needed.
    expect today - asked.back_to.day_number() < 3 * 366 + 50
    before = since
    since = if paging.later_days is some(days) { before - days } else { asked.back_to.day_number() }
  }
}

pub fn series_in(replies: [Reply]) -> List<Series> {
  replies.filter_map(reply => if reply is :series(series) { series } else { none })
}

// Returns the series of a call with no holidays, once it has checked the rules that hold for any
// history.
pub fn play(
  transactions: [Transaction],
  today: Int,
  paging: Paging,
  history_days: Int,
  extra_rhythms: Bool = false,
) -> List<Series> {
  found = series_in(replies_to(transactions, today, paging, history_days, extra_rhythms))
  evidence = found.flat_map(series => series.evidence)
  expect Set.of(evidence.map(each => each.id)).size == evidence.size
  expect evidence.all(each => transactions.has(each))
  for series in found {
    expect series.evidence.size >= 2
    expect extra_rhythms or series.rhythm is :weekly | :monthly | :yearly
    expect series.evidence.all(each => each.cents > 0 and each.date < series.next_date)
    expect keeps_its_rhythm(series)
    expect not series.overdue or series.next_date.day_number() < today
  }

  found
}

// Counts plain days, so that it shares nothing with the calendar or with the claims about it.
fn keeps_its_rhythm(series: Series) -> Bool {
  (least, most) = match series.rhythm {
    :weekly => (3, 18)
    :fortnightly => (10, 32)
    :four_weekly => (24, 60)
    :monthly => (22, 70)
    :two_monthly => (51, 70)
    :quarterly => (79, 102)
    :half_yearly => (167, 198)
    :yearly => (351, 380)
  }

  days = [series.next_date.day_number()] + series.evidence.map(each => each.date.day_number())
  for i in 1..days.size {
    is_usual = least <= days[i - 1] - days[i] <= most

    // A monthly payment at the last one's price may be anywhere between its neighbors. One of them
    // may have moved to its day, and a month may be skipped on either side.
    is_by_other_day = series.rhythm is :monthly and [i - 1, i].any(at => {
      0 < at < series.evidence.size
        and series.evidence[at - 1].cents == series.evidence[at].cents
        and days[at - 1] > days[at] > days[at + 1]
        and least < days[at - 1] - days[at + 1] <= 2 * most
    })

    // One in weeks may be two working days off, at the last one's price.
    is_two_days_off = series.rhythm is :weekly | :fortnightly | :four_weekly
      and least - 2 <= days[i - 1] - days[i] <= most + 2
      and [i - 1, i].any(
        at => 0 < at < series.evidence.size
          and series.evidence[at - 1].cents == series.evidence[at].cents
      )
    if not is_usual and not is_by_other_day and not is_two_days_off { return false }
  }

  true
}

pub fn add(edit history: List<Transaction>, tag: Str, on: Int, merchant: Str, cents: Int) {
  id = "{tag}/{history.size}"
  history.push(Transaction { id, date: calendar.date_of(on), merchant, cents })
}

// Each line has a merchant and then its charges, as in "Gym: 2026-11-02 2026-12-02=3200". A charge
// with no price has that of the one before it, or 999.
pub fn statement(lines: Str) -> List<Transaction> {
  var history = List<Transaction>()
  for line in lines.lines() {
    (merchant, entries) = line.cut(':')
    var cents = 999
    for entry in (entries else panic("no colon")).words() {
      (date, price) = entry.cut('=')
      if price is some(text) { cents = text.to_int() else panic("that isn't a price") }
      add(edit history, "line", day(date), merchant, cents)
    }
  }

  history
}
