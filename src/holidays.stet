// Keeps a series' next date off the days on which its bank is shut.
import time
import ./calendar { Day }
import ./runs { Run }

// Which way a bank moves a payment that falls on a holiday.
pub type Shift = later | earlier

pub data Holidays { days: Set<Day> = Set(), shift: Shift = :later }

pub spec fn Holidays.are(self, dates: [time.Date], shift: Shift) -> Bool {
  @shift == shift and every day: Day {
    @days.has(day) == any date in dates { date.day_number() == day }
  }
}

// A working day, as claims state it. Day 4 was a Monday.
pub spec fn Holidays.is_open(self, day: Int) -> Bool {
  (day - 4).floor_mod(7) < 5 and not @days.has(day)
}

// Whether `next` is the run's next date, if it would be `usual` with no holidays.
pub spec fn Holidays.gives(self, run: Run, usual: Int, next: Int) -> Bool {
  paid = run.newest().charge.day
  if not @days.has(usual) or any payment in run.payments { not @is_open(payment.charge.day) } {
    next == usual
  } else if @shift is :earlier and any day in paid + 1..usual { @is_open(day) } {
    next < usual and @is_open(next) and every day in next + 1..usual { not @is_open(day) }
  } else {
    next > usual and @is_open(next) and every day in usual..next { not @is_open(day) }
  }
}

pub fn Holidays.new(dates: [time.Date], shift: Shift) -> Holidays {
  claim result.are(dates, shift)

  Holidays { days: Set.of(dates.map(date => date.day_number())), shift }
}

fn Holidays.is_closed(self, day: Day) -> Bool { calendar.is_weekend(day) or @days.has(day) }

// Returns the day on which to expect the run's next charge.
pub fn Holidays.next_day(self, run: Run) -> Day {
  claim run.next_day() returns _
  claim @gives(run, run.next_day(), result)
  claim result > run.newest().charge.day

  usual = run.next_day()
  if not @days.has(usual) { return usual }

  // Such a bill is paid whether or not the bank is open.
  if run.payments.any(payment => @is_closed(payment.charge.day)) { return usual }

  // A next date has to follow the last charge, so with no open day between them it moves later.
  if @shift is :earlier {
    for day in reverse run.newest().charge.day + 1..usual {
      invariant every passed in day..usual { not @is_open(passed) }

      if not @is_closed(day) { return day }
    }
  }

  var later = usual
  while @is_closed(later) {
    invariant later >= usual and every passed in usual..later { not @is_open(passed) }

    later += 1
  }

  later
}
