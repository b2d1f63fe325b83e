// Helpers for tests that expect one answer from a history, however it's sent.
import ./calendar
import ./holidays { Holidays }
import ./protocol { Series }
import ./samples { date, day }
import ./website { Paging, replies_to, series_in, statement }

pub const history_days = 4000
pub const whole: Paging = Paging { first_days: history_days }
pub const ninety_days: Paging = Paging { first_days: 90 }

pub fn outlook(series: Series) -> Text {
  overdue = if series.overdue { ", overdue" } else { "" }
  "{series.rhythm.name} at {series.cents}, next {series.next_date}{overdue}"
}

pub fn with_sizes(found: [Series]) -> List<Text> {
  found.map(series => "{series.evidence.size} {outlook(series)}").sorted()
}

// `expected` has each series of the whole history, with the number of its charges. A first page of
// 90 days has to give the same series, though their evidence may be shorter.
pub fn expect_answer(
  today: Str,
  lines: Str,
  expected: [Text],
  extra_rhythms: Bool,
  holidays: Holidays = Holidays {},
) {
  [all, paged] = [whole, ninety_days].map(paging => {
    series_in(
      replies_to(statement(lines), day(today), paging, history_days, extra_rhythms, holidays)
    )
  }) else panic("there are two")

  expect with_sizes(all) == expected
  expect paged.map(each => outlook(each)).sorted() == all.map(each => outlook(each)).sorted()
}

// These two return dates for a statement's line. `rise` is added to the price each time.
pub fn every_days(days: Int, first: Str, count: Int, cents: Int) -> Text {
  List.filled_by(count, i => "{calendar.date_of(day(first) + i * days)}={cents}").join(" ")
}

pub fn every_months(months: Int, first: Str, count: Int, cents: Int, rise: Int = 0) -> Text {
  dates = List.filled_by(count, i => {
    "{date(first).plus_months(i * months) else panic("it's in range")}={cents + i * rise}"
  })

  dates.join(" ")
}
