// When a regular bill falls due, and on which days its charge may show up.
import time

// A date, as a number of days since 1970-01-01.
pub type Day = Int

const first_monday = -3  // the Monday of the week of 1970-01-01

pub fn date_of(day: Day) -> time.Date { time.Date.from_day_number(day) }

// From 1 for Monday to 7 for Sunday.
pub fn weekday(day: Day) -> Int { (day + 3).floor_mod(7) + 1 }

pub fn is_weekend(day: Day) -> Bool { weekday(day) >= 6 }

// - `slack` is how many working days early or late a charge may be, which covers bank holidays and
//   slow card payments.
// - `grace` is how many days after an unpaid due date a bill is taken to have been canceled.
// - `reach` is how many days from a charge its due date is looked for. A weekend can move it by
//   two.
// - `days` is how long a turn is on average, rounded down.
pub table Rhythm | slack: Int | grace: Int | reach: Int | days: Int {
  weekly         | 1          | 10         | 2          | 7
  fortnightly    | 1          | 17         | 2          | 14
  four_weekly    | 1          | 35         | 2          | 28
  monthly        | 2          | 35         | 2          | 30
  two_monthly    | 2          | 35         | 4          | 60
  quarterly      | 3          | 35         | 5          | 91
  half_yearly    | 5          | 35         | 7          | 182
  yearly         | 5          | 35         | 2          | 365
}

// The rhythms that every website knows. The others are called extra.
pub const usual_rhythms: List<Rhythm> = [:weekly, :monthly, :yearly]

pub fn Rhythm.is_extra(self) -> Bool { self is not :weekly | :monthly | :yearly }

pub fn Rhythm.is_in_weeks(self) -> Bool { self is :weekly | :fortnightly | :four_weekly }

pub fn Rhythm.allows_skips(self) -> Bool { @is_in_weeks() or self is :monthly }

// The dates on which a bill falls due. A month that's too short for `day` uses its last day, so
// `monthly(31)` is the last day of every month.
//
// A cycle's weeks, months or other periods are numbered in order, and each is called a turn. An
// `offset` is how many days or months of a turn come before the one in which it falls due.
pub type Cycle =
  | weekly(weekday: Int)
  | fortnightly(offset: Int)
  | four_weekly(offset: Int)
  | monthly(day: time.Day)
  | two_monthly(offset: Int, day: time.Day)
  | quarterly(offset: Int, day: time.Day)
  | half_yearly(offset: Int, day: time.Day)
  | yearly(month: time.Month, day: time.Day)

pub fn Cycle.rhythm(self) -> Rhythm {
  match self {
    :weekly(_) => :weekly
    :fortnightly(_) => :fortnightly
    :four_weekly(_) => :four_weekly
    :monthly(_) => :monthly
    :two_monthly(_, _) => :two_monthly
    :quarterly(_, _) => :quarterly
    :half_yearly(_, _) => :half_yearly
    :yearly(_, _) => :yearly
  }
}

// Returns the turn that `day` is in.
pub fn Cycle.turn_at(self, day: Day) -> Int {
  match self {
    :weekly(_) => (day + 3).floor_div(7)
    :fortnightly(_) => (day + 3).floor_div(14)
    :four_weekly(_) => (day + 3).floor_div(28)
    :monthly(_) => month_number(date_of(day))
    :two_monthly(_, _) => month_number(date_of(day)) / 2
    :quarterly(_, _) => month_number(date_of(day)) / 3
    :half_yearly(_, _) => month_number(date_of(day)) / 6
    :yearly(_, _) => date_of(day).year
  }
}

fn month_number(date: time.Date) -> Int { date.year * 12 + date.month - 1 }

// The day on which a turn falls due, as claims state it.
pub spec fn Cycle.due_day(self, turn: Int) -> Int {
  match self {
    :weekly(day) => first_monday + turn * 7 + day - 1
    :fortnightly(offset) => first_monday + turn * 14 + offset
    :four_weekly(offset) => first_monday + turn * 28 + offset
    :monthly(day) => day_in_numbered_month(turn, day)
    :two_monthly(offset, day) => day_in_numbered_month(turn * 2 + offset, day)
    :quarterly(offset, day) => day_in_numbered_month(turn * 3 + offset, day)
    :half_yearly(offset, day) => day_in_numbered_month(turn * 6 + offset, day)
    :yearly(month, day) => day_in_month(turn, month, day)
  }
}

spec fn day_in_numbered_month(number: Int, day: Int) -> Int {
  day_in_month(number.floor_div(12), number.floor_mod(12) + 1, day)
}

spec fn day_in_month(year: Int, month: Int, day: Int) -> Int {
  time.day_number(year, month, min(day, time.month_length(year, month)))
    - time.day_number(1970, 1, 1)
}

// Whether a charge on `day` is within the rhythm's slack of this turn's due date.
pub spec fn Cycle.allows(self, turn: Int, day: Int) -> Bool {
  @working_days_between(turn, day) < @rhythm().slack
}

// Whether `day` is two working days before or after this turn's due date.
pub spec fn Cycle.is_two_days_off(self, turn: Int, day: Int) -> Bool {
  @working_days_between(turn, day) == 1
}

spec fn Cycle.working_days_between(self, turn: Int, day: Int) -> Int {
  due = @due_day(turn)
  working_days_until(max(day, due)) - working_days_until(min(day, due) + 1)
}

// Counts the working days from `first_monday` up to the day before `day`.
spec fn working_days_until(day: Int) -> Int {
  (day - first_monday).floor_div(7) * 5 + min((day - first_monday).floor_mod(7), 5)
}

// Whether `day` comes before all the days that count for this turn.
pub spec fn Cycle.is_too_early(self, turn: Int, day: Int) -> Bool {
  day < @due_day(turn) and not @allows(turn, day)
}

// No charge could pay for two turns, and an earlier turn's charge comes first.
pub proof fn turns_are_in_order(
  cycle: Cycle,
  turn: Int,
  day: Int,
  later_turn: Int,
  later_day: Int,
) {
  require cycle.allows(turn, day) or cycle.is_too_early(turn + 1, day)
  require cycle.allows(later_turn, later_day), turn < later_turn
  claim day < later_day
}

pub fn Cycle.due(self, turn: Int) -> Day {
  claim result == @due_day(turn)

  match self {
    :weekly(day) => turn * 7 + day - 4
    :fortnightly(offset) => turn * 14 + offset - 3
    :four_weekly(offset) => turn * 28 + offset - 3
    :monthly(day) => due_in_month(turn, day)
    :two_monthly(offset, day) => due_in_month(turn * 2 + offset, day)
    :quarterly(offset, day) => due_in_month(turn * 3 + offset, day)
    :half_yearly(offset, day) => due_in_month(turn * 6 + offset, day)
    :yearly(month, day) => date_in_month(turn, month, day).day_number()
  }
}

fn due_in_month(number: Int, day: time.Day) -> Day {
  date_in_month(number / 12, number % 12 + 1, day).day_number()
}

// A bill for the end of the month falls due on the last day of every month, however long it is.
pub proof fn month_end_is_kept(year: time.Year, month: time.Month) {
  claim date_of(Cycle.monthly(31).due(year * 12 + month - 1))
    == time.Date { year, month, day: time.days_in_month(year, month) }
}

fn date_in_month(year: time.Year, month: time.Month, day: time.Day) -> time.Date {
  time.Date { year, month, day: min(day, time.days_in_month(year, month)) }
}

// The days from `first` to `last`, including both.
pub data Window { first: Day, last: Day }

// Returns the days on which a charge counts as this turn's payment.
pub fn Cycle.window(self, turn: Int) -> Window {
  claim every day: Day { (result.first <= day <= result.last) == @allows(turn, day) }
  claim @due_day(turn) - 7 <= result.first <= @due_day(turn)
  claim if self is :monthly(_) | :yearly(_, _) { turn >= 0 }

  // A charge that a weekend moves still counts.
  claim every habit: WeekendHabit { result.first <= habit.charge_day(@due(turn)) <= result.last }

  due = @due(turn)
  var first = due, last = due
  for step in 0..@rhythm().slack {
    invariant if step == 0 { first == due } else { not is_weekend(first) and first < due }
    invariant if step == 0 { last == due } else { not is_weekend(last) and last > due }
    invariant working_days_until(due) - working_days_until(first) == step
    invariant working_days_until(last + 1) - working_days_until(due + 1) == step

    first = working_day_before(first)
    last = working_day_after(last)
  }

  Window { first, last }
}

// Whether a charge on `day` misses the turn's allowed days by one working day.
pub fn Cycle.just_misses(self, turn: Int, day: Day) -> Bool {
  claim if @rhythm().is_in_weeks() { result == @is_two_days_off(turn, day) }

  Window { first, last } = @window(turn)
  working_day_before(first) <= day < first or last < day <= working_day_after(last)
}

// Returns the turn that a charge on `day` is on time for.
pub fn Cycle.turn_paid_on(self, day: Day) -> Int? {
  claim if result is some(turn) { @allows(turn, day) }

  nearest = @turn_at(day)
  for turn in [nearest, nearest - 1, nearest + 1] {
    window = @window(turn)
    if window.first <= day <= window.last { return turn }
  }

  none
}

fn working_day_before(day: Day) -> Day {
  match weekday(day) {
    1 => day - 3
    7 => day - 2
    else => day - 1
  }
}

fn working_day_after(day: Day) -> Day {
  match weekday(day) {
    5 => day + 3
    6 => day + 2
    else => day + 1
  }
}

// What a merchant does with a charge that falls due on a Saturday or a Sunday.
pub type WeekendHabit = same_day | monday_after | friday_before

pub fn WeekendHabit.charge_day(self, due: Day) -> Day {
  if not is_weekend(due) { return due }
  match self {
    :same_day => due
    :monday_after => working_day_after(due)
    :friday_before => working_day_before(due)
  }
}

// Returns the cycles that a charge on `day` suggests: those that fall due within reach of it.
pub fn cycles_near(rhythm: Rhythm, day: Day) -> List<Cycle> {
  claim every cycle in result { cycle.rhythm() == rhythm }

  var cycles = List<Cycle>()
  for due in day - rhythm.reach..=day + rhythm.reach {
    date = date_of(due)

    // A short month's last day also stands for the days that it lacks.
    is_month_end = date.day == time.days_in_month(date.year, date.month)
    for day_of_month in date.day..=(if is_month_end { 31 } else { date.day }) {
      cycles.push_unique(match rhythm {
        :weekly => :weekly(weekday(due))
        :fortnightly => :fortnightly((due + 3).floor_mod(14))
        :four_weekly => :four_weekly((due + 3).floor_mod(28))
        :monthly => :monthly(day_of_month)
        :two_monthly => :two_monthly((date.month - 1) % 2, day_of_month)
        :quarterly => :quarterly((date.month - 1) % 3, day_of_month)
        :half_yearly => :half_yearly((date.month - 1) % 6, day_of_month)
        :yearly => :yearly(date.month, day_of_month)
      })
    }
  }

  cycles
}

pub fn cycle_due_on(rhythm: Rhythm, day: Day) -> Cycle? {
  claim if result is some(cycle) { cycle.rhythm() == rhythm }

  cycles_near(rhythm, day).first_where(cycle => cycle.due(cycle.turn_at(day)) == day)
}
