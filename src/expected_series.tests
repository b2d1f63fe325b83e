// Puts a call's series into words, so that a test can say which it expects from a statement.
import ./holidays { Holidays }
import ./protocol { Series }
import ./samples { day, statement }
import ./website { Paging, ninety_days, play, whole }

fn outlook(series: Series) -> Text {
  overdue = if series.overdue { ", overdue" } else { "" }
  "{series.rhythm.name} at {series.cents}, next {series.next_date}{overdue}"
}

pub fn outlooks(found: [Series]) -> List<Text> { found.map(series => outlook(series)).sorted() }

// The same, with the number of its charges before each.
pub fn with_sizes(found: [Series]) -> List<Text> {
  found.map(series => "{series.evidence.size} {outlook(series)}").sorted()
}

pub fn series_on(
  today: Str,
  lines: Str,
  paging: Paging = whole,
  extra_rhythms: Bool = false,
  holidays: Holidays = Holidays {},
) -> List<Series> {
  play(statement(lines), day(today), paging, extra_rhythms, holidays)
}

// Each series of the whole history, with the number of its charges.
pub fn answer(today: Str, lines: Str, extra_rhythms: Bool = false) -> List<Text> {
  with_sizes(series_on(today, lines, whole, extra_rhythms))
}

// The whole history has to give that answer. A first page of 90 days has to give the same series,
// though their evidence may be shorter.
pub fn expect_answer(
  today: Str,
  lines: Str,
  expected: [Text],
  extra_rhythms: Bool = false,
  holidays: Holidays = Holidays {},
) {
  all = series_on(today, lines, whole, extra_rhythms, holidays)
  expect with_sizes(all) == expected
  for paging in [ninety_days, Paging { ..ninety_days, later_days: 10 }] {
    expect outlooks(series_on(today, lines, paging, extra_rhythms, holidays)) == outlooks(all)
  }
}
