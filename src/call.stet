// One call: it searches the history after each page, and says what to send back.
import tasks
import ./calendar { Day }
import ./history { BadPage, History }
import ./protocol { BankDate, CallNumber, Done, NeedPage, Page, Reply, Series }
import ./runs { Run }

// These are several times what the largest history takes.
const search_limits = tasks.Limits { cpu: :total(10s), memory: 256 << 20 }

pub type Call {
  pub readonly number: CallNumber,
  pub readonly history: History,
  reported: Set<Size> = Set(),  // the positions of the transactions that are in a series already
}

pub fn Call.new(number: CallNumber, today: BankDate) -> Call {
  Call { number, history: History.new(today) }
}

// Returns the series that this page settles, and then `need_page` or `done`.
pub fn Call.add_page(edit self, page: Page) -> List<Reply> fails BadPage | tasks.StopReport {
  @history.add_page(page.since, page.transactions)

  // Other connections are served meanwhile, and a search that goes wrong ends only its own call.
  patterns = tasks.isolated_yielding(search_limits, forever, () => @history.search(page.more))

  var replies = List<Reply>(), back_to: Day? = none
  for pattern in patterns {
    // Each search starts afresh, since older charges can explain newer ones. So it finds again the
    // series that were sent after an earlier page.
    positions = pattern.run.positions()
    if positions.any(position => @reported.has(position)) { continue }

    match pattern.verdict {
      :series => {
        @reported.extend(positions)
        replies.push(:series(describe(@number, @history, pattern.run)))
      }
      :needs_history(day) => back_to = min(day, back_to else day)
    }
  }

  replies.push(match back_to {
    some(day) =>
      :need_page(NeedPage { call: @number, before: @history.since, back_to: calendar.date_of(day) })
    none => :done(Done { call: @number, since: @history.since })
  })

  replies
}

fn describe(call: CallNumber, history: History, run: Run) -> Series {
  evidence = run.payments.map(payment => history.transactions[payment.charge.position])
  Series {
    call,
    merchant: evidence[0].merchant,
    rhythm: run.rhythm(),
    cents: evidence[0].cents,
    next_date: calendar.date_of(run.next_day()),
    overdue: run.is_overdue(history.today.day_number()),
    evidence,
  }
}
