// These send the same history in pages of many sizes, and expect the same bills from each.
import time
import ./calendar { WeekendHabit }
import ./protocol { Transaction }
import ./samples { charged_in }
import ./website { Paging, add, pages_of, play }

const history_days = 1500

// Each first page is long enough to have a monthly bill's latest charge.
const pagings: List<Paging> = [
  Paging { first_days: 35 },
  Paging { first_days: 35, later_days: 9 },
  Paging { first_days: 65, later_days: 30 },
  Paging { first_days: 90 },
  Paging { first_days: 90, later_days: 90 },
  Paging { first_days: 400 },
  Paging { first_days: history_days },
]

fn months_from(year: Int, count: Int) -> List<time.YearMonth> {
  january = time.YearMonth { year, month: 1 }
  january.through(january.plus_months(count - 1) else panic("the month is in range"))
}

// Rent for the 14 months up to and including `months[last]`, which goes up for the last two.
fn rent(
  months: [time.YearMonth],
  last: Int,
  due_day: Int,
  habit: WeekendHabit,
) -> List<Transaction> {
  var history = List<Transaction>()
  for i in reverse last - 13..last + 1 {
    cents = if i >= last - 1 { 98000 } else { 95000 }
    add(edit history, "rent", charged_in(months[i], due_day, habit), "Rent", cents)
  }

  history
}

// The calendar repeats every 28 years, and 2100 isn't a leap year.
test "a bill for the end of the month stays one series through every February, in any pages" {
  set_time_limit(120s)
  habit = each(WeekendHabit.all)
  due_day = each(29, 30, 31)
  months = months_from(2078, 33 * 12)
  for last in 13..months.size - 1 {
    if months[last].month > 4 { continue }
    history = rent(months, last, due_day, habit)
    for paging in pagings {
      [series] = play(history, history[0].date.day_number(), paging, history_days)
        else panic("not one series in {months[last]}, with {paging}")
      expect series.rhythm == :monthly and series.cents == 98000 and not series.overdue

      // The evidence has every charge that was read, with February's among them.
      expect series.evidence.size >= 3 and series.evidence == history[..series.evidence.size]
      expect series.next_date.day_number() == charged_in(months[last + 1], due_day, habit)
    }
  }
}

test "a page may end on any day around the end of February" {
  habit = each(WeekendHabit.all)
  months = months_from(each(2026, 2027), 16)
  history = rent(months, 14, 31, habit)
  today = history[0].date.day_number()
  for days in 1..70 {
    [series] = play(history, today, pages_of(days), history_days) else panic("not one series")
    expect series.evidence.size >= 3 and series.evidence == history[..series.evidence.size]
    expect series.next_date.day_number() == charged_in(months[15], 31, habit)
  }
}
