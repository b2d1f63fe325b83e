// These send customers' statements through a call that has holidays.
import random { Rng }
import time
import ./calendar { Rhythm, WeekendHabit }
import ./holidays { Holidays, Shift }
import ./protocol { Reply, Series, Transaction }
import ./sample_bills { SampleBill, terms }
import ./samples { date, day, statement }
import ./website { ninety_days, replies_to, series_in, whole }

// Each series' next date, which has to be the same from the whole history and from 90 days.
fn next_dates(today: Str, lines: Str, dates: Str, shift: Shift = :later) -> Text {
  holidays = Holidays.new(dates.words().map(each => date(each)), shift)
  answers = [whole, ninety_days].map(paging => {
    replies = replies_to(statement(lines), day(today), paging, holidays: holidays)
    series_in(replies)
      .map(series => "{series.next_date}{if series.overdue { ", overdue" } else { "" }}")
      .join(" and ")
  })

  expect answers[0] == answers[1]
  answers[0]
}

const christmas = "2026-12-25 2026-12-28 2027-01-01"

test "the rent doesn't go out on New Year's Day" {
  rent = "Oak Lettings: 2026-09-01=95000 2026-10-01 2026-11-02 2026-12-01"
  expect next_dates("2026-12-20", rent, "", each(Shift.all)) == "2027-01-01"
  expect next_dates("2026-12-20", rent, christmas) == "2027-01-04"
  expect next_dates("2026-12-20", rent, christmas, :earlier) == "2026-12-31"
}

test "a date that a weekend has moved onto a holiday moves again" {
  gym = "Gym: 2026-08-26=3000 2026-09-28 2026-10-26 2026-11-26"
  expect next_dates("2026-12-10", gym, "") == "2026-12-28"
  expect next_dates("2026-12-10", gym, christmas) == "2026-12-29"
  expect next_dates("2026-12-10", gym, christmas, :earlier) == "2026-12-24"
}

test "a bill that was once paid on a Sunday keeps its date" {
  netflix = "Netflix: 2026-08-25=1549 2026-09-25 2026-10-25 2026-11-25"
  expect next_dates("2026-12-10", netflix, christmas, each(Shift.all)) == "2026-12-25"
}

test "a bill that was once paid on a holiday keeps its date, if that holiday is listed" {
  spotify = "Spotify: 2026-12-01=1199 2027-01-01 2027-02-01 2027-03-01"
  expect next_dates("2027-03-10", spotify, "2027-04-01") == "2027-04-02"
  expect next_dates("2027-03-10", spotify, "2027-04-01 2027-01-01") == "2027-04-01"
}

const veg_box = "Veg Box: 2027-02-12=1800 2027-02-19 2027-02-26 2027-03-05 2027-03-12 2027-03-19"
const easter = "2027-03-26 2027-03-29"

test "a bill isn't overdue until its next date and its allowed days have both passed" {
  expect next_dates("2027-03-30", veg_box, "") == "2027-03-26, overdue"
  expect next_dates("2027-03-30", veg_box, easter) == "2027-03-30"
  expect next_dates("2027-03-31", veg_box, easter) == "2027-03-30, overdue"
  expect next_dates("2027-03-29", veg_box, easter, :earlier) == "2027-03-25"
  expect next_dates("2027-03-30", veg_box, easter, :earlier) == "2027-03-25, overdue"
}

test "a bill leaves the list on its usual day, even before a next date that has moved" {
  shut = List.filled_by(14, i => "{calendar.date_of(day("2027-03-26") + i)}").join(" ")
  expect next_dates("2027-04-07", veg_box, "") == "2027-03-26, overdue"
  expect next_dates("2027-04-07", veg_box, shut) == "2027-04-09"
  expect next_dates("2027-04-08", veg_box, each("", shut[..])) == ""
}

test "a next date on a weekend only moves if that day is listed" {
  rent = "Rent: 2026-12-01 2027-01-01 2027-02-01 2027-03-01 2027-04-01"
  expect next_dates("2027-04-10", rent, "2027-05-03") == "2027-05-01"
  expect next_dates("2027-04-10", rent, "2027-05-01 2027-05-03") == "2027-05-04"
  expect next_dates("2027-04-10", rent, "2027-05-01", :earlier) == "2027-04-30"
}

// README.md's rule for holidays, on dates. It calls nothing of holidays' or calendar's.
fn with_holidays(series: Series, today: time.Date, dates: [time.Date], shift: Shift) -> Series {
  if not dates.has(series.next_date) or series.evidence.any(each => is_closed(each.date, dates)) {
    return series
  }

  earlier = nearest_open(series.next_date, -1, dates)
  later = nearest_open(series.next_date, 1, dates)
  next_date = if shift is :earlier and earlier > series.evidence[0].date { earlier } else { later }
  Series { ..series, next_date, overdue: series.overdue and today > next_date }
}

fn is_closed(on: time.Date, dates: [time.Date]) -> Bool { on.weekday() >= 6 or dates.has(on) }

fn nearest_open(from: time.Date, step: Int, dates: [time.Date]) -> time.Date {
  next = from.plus_days(step) else panic("the date is in range")
  if is_closed(next, dates) { nearest_open(next, step, dates) } else { next }
}

// One bill at each rhythm. Some are overdue, and some are paid on weekends.
fn bills_until(today: Int, edit rng: Rng) -> List<Transaction> {
  merchants = ["Veg Box", "Mortgage", "Gym", "Rent", "Phone", "Water", "Car Tax", "Home Cover"]
  var history = List<Transaction>()
  for i, rhythm in Rhythm.all {
    start = today - 2 - rng.below(terms(rhythm).days + terms(rhythm).months * 30 + 8)
    habit: WeekendHabit = if rng.below(4) > 0 { :monday_after } else { :same_day }
    history.append(SampleBill { rhythm, start, habit, merchant: merchants[i] }.charges(6))
  }

  history
}

test "at every rhythm, holidays change next dates and `overdue` by the rule, and nothing else" {
  shift = each(Shift.all)
  var moved = Set<Text>()
  for seed in 0..60 {
    var rng = random.new(seed)
    today = day("2027-01-07") + rng.below(1500)
    history = bills_until(today, edit rng)
    paging = if seed % 2 == 0 { whole } else { ninety_days }
    extra_rhythms = seed % 3 > 0
    usual = replies_to(history, today, paging, extra_rhythms)

    // The bank is shut for up to 12 days near each next date.
    var dates = List<time.Date>()
    for series in series_in(usual) {
      first = series.next_date.day_number() - rng.below(7)
      dates.append(List.filled_by(rng.below(13), i => calendar.date_of(first + i)))
    }

    rng.shuffle(edit dates)
    holidays = Holidays.new(dates, shift)
    replies = replies_to(history, today, paging, extra_rhythms, holidays)
    expect replies == usual.map(reply => {
      :series(series) = reply else return reply
      Reply.series(with_holidays(series, calendar.date_of(today), dates, shift))
    })

    for i, reply in replies {
      if reply is :series(series) and reply != usual[i] { moved.add(series.rhythm.name) }
    }
  }

  expect moved.size == 8
}
