// Keeps a series' next date off the days on which its bank is shut.
import time
import ./calendar { Day }
import ./runs { Run }

// Which way a bank moves a payment that falls on a holiday.
pub type Shift = later | earlier

pub data Holidays { days: Set<Day> = Set(), shift: Shift = :later }

pub fn Holidays.new(dates: [time.Date], shift: Shift) -> Holidays {
  Holidays { days: Set.of(dates.map(date => date.day_number())), shift }
}

fn Holidays.is_closed(self, day: Day) -> Bool { calendar.is_weekend(day) or @days.has(day) }

// Returns the day on which to expect the run's next charge.
pub fn Holidays.next_day(self, run: Run) -> Day {
  usual = run.next_day()
  if not @days.has(usual) { return usual }

  // Such a bill is paid whether or not the bank is open.
  if run.payments.any(payment => @is_closed(payment.charge.day)) { return usual }

  // A next date has to follow the last charge, so with no open day between them it moves later.
  if @shift is :earlier {
    for day in reverse run.newest().charge.day + 1..usual {
      if not @is_closed(day) { return day }
    }
  }

  var later = usual
  while @is_closed(later) { later += 1 }
  later
}
