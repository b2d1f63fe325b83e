// Plays the website's part in a call, for the tests.
import ./calendar
import ./call { Call }
import ./holidays { Holidays }
import ./protocol { Page, Reply, Series, Transaction }

// How far back the website's records go.
pub const history_days = 4000

// How many days the first page has, and each later one. With no `later_days`, a page reaches back
// just as far as was asked. The website says that it has more until it's past `total_days`.
pub data Paging { first_days: Int, later_days: Int? = none, total_days: Int = history_days }

pub const whole: Paging = Paging { first_days: history_days }
pub const ninety_days: Paging = Paging { first_days: 90 }

pub fn pages_of(days: Int) -> Paging { Paging { first_days: days, later_days: days } }

// Sends a history in pages, for as long as they're asked for, and returns every reply.
pub fn replies_to(
  transactions: [Transaction],
  today: Int,
  paging: Paging,
  extra_rhythms: Bool = false,
  holidays: Holidays = Holidays {},
) -> List<Reply> {
  var call = Call.new(1, calendar.date_of(today), extra_rhythms, holidays)
  var all = List<Reply>(), before = today + 1
  var since = before - paging.first_days
  loop {
    page = Page {
      call: 1,
      since: calendar.date_of(since),
      more: since > today - paging.total_days,
      transactions: transactions.filter(each => since <= each.date.day_number() < before),
    }

    replies = call.add_page(page)
    expect replies[..replies.size - 1].all(reply => reply is :series(_))
    all.extend(replies)

    :need_page(asked) = replies[replies.size - 1] else return all
    expect page.more and asked.back_to < asked.before and asked.before == page.since

    // Three yearly charges, of which the newest may be 13 months old, are the most that's needed.
    expect today - asked.back_to.day_number() < 3 * 366 + 50
    before = since
    since = if paging.later_days is some(days) { before - days } else { asked.back_to.day_number() }
  }
}

pub fn series_in(replies: [Reply]) -> List<Series> {
  replies.filter_map(reply => if reply is :series(series) { series } else { none })
}

// Returns the series of a call, once it has checked the rules that hold for any history. A long
// closure can move a next date further than those allow, so that's tried with `replies_to`.
pub fn play(
  transactions: [Transaction],
  today: Int,
  paging: Paging = whole,
  extra_rhythms: Bool = false,
  holidays: Holidays = Holidays {},
) -> List<Series> {
  found = series_in(replies_to(transactions, today, paging, extra_rhythms, holidays))
  evidence = found.flat_map(series => series.evidence)
  expect Set.of(evidence.map(each => each.id)).size == evidence.size
  expect evidence.all(each => transactions.has(each))
  for series in found {
    expect series.evidence.size >= 2
    expect extra_rhythms or series.rhythm is :weekly | :monthly | :yearly
    expect series.evidence.all(each => each.cents > 0 and each.date < series.next_date)
    expect keeps_its_rhythm(series)
    expect not series.overdue or series.next_date.day_number() < today
  }

  found
}

// Counts plain days, so that it shares nothing with the calendar or with the claims about it.
fn keeps_its_rhythm(series: Series) -> Bool {
  (least, most) = match series.rhythm {
    :weekly => (3, 18)
    :fortnightly => (10, 32)
    :four_weekly => (24, 60)
    :monthly => (22, 70)
    :two_monthly => (51, 70)
    :quarterly => (79, 102)
    :half_yearly => (167, 198)
    :yearly => (351, 380)
  }

  days = [series.next_date.day_number()] + series.evidence.map(each => each.date.day_number())
  for i in 1..days.size {
    is_usual = least <= days[i - 1] - days[i] <= most

    // A monthly payment at the last one's price may be anywhere between its neighbors. One of them
    // may have moved to its day, and a month may be skipped on either side.
    is_by_other_day = series.rhythm is :monthly and [i - 1, i].any(at => {
      0 < at < series.evidence.size
        and series.evidence[at - 1].cents == series.evidence[at].cents
        and days[at - 1] > days[at] > days[at + 1]
        and least < days[at - 1] - days[at + 1] <= 2 * most
    })

    // One in weeks may be two working days off, at the last one's price.
    is_two_days_off = series.rhythm is :weekly | :fortnightly | :four_weekly
      and least - 2 <= days[i - 1] - days[i] <= most + 2
      and [i - 1, i].any(
        at => 0 < at < series.evidence.size
          and series.evidence[at - 1].cents == series.evidence[at].cents
      )
    if not is_usual and not is_by_other_day and not is_two_days_off { return false }
  }

  true
}
