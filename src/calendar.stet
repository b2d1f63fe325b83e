// When a regular bill falls due, and on which days its charge may show up.
import time

// A date, as a number of days since 1970-01-01.
pub type Day = Int

const first_monday = -3  // the Monday of the week of 1970-01-01

pub fn date_of(day: Day) -> time.Date { time.Date.from_day_number(day) }

// From 1 for Monday to 7 for Sunday.
pub fn weekday(day: Day) -> Int { (day + 3).floor_mod(7) + 1 }

pub fn is_weekend(day: Day) -> Bool { weekday(day) >= 6 }

// - `slack` is how many working days early or late a charge may be, which covers bank holidays and
//   slow card payments.
// - `grace` is how many days after an unpaid due date a bill is taken to have been canceled.
pub table Rhythm | slack: Int | grace: Int {
  weekly         | 1          | 10
  monthly        | 2          | 35
  yearly         | 5          | 35
}

// The dates on which a bill falls due. A month that's too short for `day` uses its last day, so
// `monthly(31)` is the last day of every month.
//
// A cycle's weeks, months or years are numbered in order, and each is called a turn.
pub type Cycle =
  | weekly(weekday: Int)
  | monthly(day: time.Day)
  | yearly(month: time.Month, day: time.Day)

pub fn Cycle.rhythm(self) -> Rhythm {
  match self {
    :weekly(_) => :weekly
    :monthly(_) => :monthly
    :yearly(_, _) => :yearly
  }
}

// Returns the turn of the week, month or year that `day` is in.
pub fn Cycle.turn_at(self, day: Day) -> Int {
  match self {
    :weekly(_) => (day + 3).floor_div(7)
    :monthly(_) => {
      date = date_of(day)
      date.year * 12 + date.month - 1
    }
    :yearly(_, _) => date_of(day).year
  }
}

// The day on which a turn falls due, as claims state it.
pub spec fn Cycle.due_day(self, turn: Int) -> Int {
  match self {
    :weekly(day) => first_monday + turn * 7 + day - 1
    :monthly(day) => day_in_month(turn.floor_div(12), turn.floor_mod(12) + 1, day)
    :yearly(month, day) => day_in_month(turn, month, day)
  }
}

spec fn day_in_month(year: Int, month: Int, day: Int) -> Int {
  time.day_number(year, month, min(day, time.month_length(year, month)))
    - time.day_number(1970, 1, 1)
}

// Whether a charge on `day` is within the rhythm's slack of this turn's due date.
pub spec fn Cycle.allows(self, turn: Int, day: Int) -> Bool {
  due = @due_day(turn)
  working_days_until(max(day, due)) - working_days_until(min(day, due) + 1) < @rhythm().slack
}

// Counts the working days from `first_monday` up to the day before `day`.
spec fn working_days_until(day: Int) -> Int {
  (day - first_monday).floor_div(7) * 5 + min((day - first_monday).floor_mod(7), 5)
}

// Whether `day` comes before all the days that count for this turn.
pub spec fn Cycle.is_too_early(self, turn: Int, day: Int) -> Bool {
  day < @due_day(turn) and not @allows(turn, day)
}

// No charge could pay for two turns, and an earlier turn's charge comes first.
pub proof fn turns_are_in_order(
  cycle: Cycle,
  turn: Int,
  day: Int,
  later_turn: Int,
  later_day: Int,
) {
  require cycle.allows(turn, day) or cycle.is_too_early(turn + 1, day)
  require cycle.allows(later_turn, later_day), turn < later_turn
  claim day < later_day
}

pub fn Cycle.due(self, turn: Int) -> Day {
  claim result == @due_day(turn)

  match self {
    :weekly(day) => turn * 7 + day - 4
    :monthly(day) => date_in_month(turn / 12, turn % 12 + 1, day).day_number()
    :yearly(month, day) => date_in_month(turn, month, day).day_number()
  }
}

// A bill for the end of the month falls due on the last day of every month, however long it is.
pub proof fn month_end_is_kept(year: time.Year, month: time.Month) {
  claim date_of(Cycle.monthly(31).due(year * 12 + month - 1))
    == time.Date { year, month, day: time.days_in_month(year, month) }
}

fn date_in_month(year: time.Year, month: time.Month, day: time.Day) -> time.Date {
  time.Date { year, month, day: min(day, time.days_in_month(year, month)) }
}

// The days from `first` to `last`, including both.
pub data Window { first: Day, last: Day }

// Returns the days on which a charge counts as this turn's payment.
pub fn Cycle.window(self, turn: Int) -> Window {
  claim every day: Day { (result.first <= day <= result.last) == @allows(turn, day) }
  claim result.first >= @due_day(turn) - 7 and (self is :weekly(_) or turn >= 0)

  // A charge that a weekend moves still counts.
  claim every habit: WeekendHabit { result.first <= habit.charge_day(@due(turn)) <= result.last }

  due = @due(turn)
  var first = due, last = due
  for step in 0..@rhythm().slack {
    invariant if step == 0 { first == due } else { not is_weekend(first) and first < due }
    invariant if step == 0 { last == due } else { not is_weekend(last) and last > due }
    invariant working_days_until(due) - working_days_until(first) == step
    invariant working_days_until(last + 1) - working_days_until(due + 1) == step

    first = working_day_before(first)
    last = working_day_after(last)
  }

  Window { first, last }
}

// Returns the turn that a charge on `day` is on time for.
pub fn Cycle.turn_paid_on(self, day: Day) -> Int? {
  claim if result is some(turn) { @allows(turn, day) }

  nearest = @turn_at(day)
  for turn in [nearest, nearest - 1, nearest + 1] {
    window = @window(turn)
    if window.first <= day <= window.last { return turn }
  }

  none
}

fn working_day_before(day: Day) -> Day {
  match weekday(day) {
    1 => day - 3
    7 => day - 2
    else => day - 1
  }
}

fn working_day_after(day: Day) -> Day {
  match weekday(day) {
    5 => day + 3
    6 => day + 2
    else => day + 1
  }
}

// What a merchant does with a charge that falls due on a Saturday or a Sunday.
pub type WeekendHabit = same_day | monday_after | friday_before

pub fn WeekendHabit.charge_day(self, due: Day) -> Day {
  if not is_weekend(due) { return due }
  match self {
    :same_day => due
    :monday_after => working_day_after(due)
    :friday_before => working_day_before(due)
  }
}

// Returns the cycles that a charge on `day` suggests: those that fall due within two days of it, as
// a weekend can move it that far.
pub fn cycles_near(rhythm: Rhythm, day: Day) -> List<Cycle> {
  claim every cycle in result { cycle.rhythm() == rhythm }

  var cycles = List<Cycle>()
  for due in day - 2..=day + 2 {
    date = date_of(due)

    // A short month's last day also stands for the days that it lacks.
    is_month_end = date.day == time.days_in_month(date.year, date.month)
    for day_of_month in date.day..=(if is_month_end { 31 } else { date.day }) {
      cycles.push_unique(match rhythm {
        :weekly => :weekly(weekday(due))
        :monthly => :monthly(day_of_month)
        :yearly => :yearly(date.month, day_of_month)
      })
    }
  }

  cycles
}
