// One call: it searches a history, and says what to send back.
import ./calendar
import ./history { BadPage, History }
import ./protocol { CallNumber, Done, Error, Open, Reply, Series }
import ./runs { Run }

pub fn answer(open: Open) -> List<Reply> {
  var history = History.new(open.today)
  history.add_page(open.since, open.transactions) catch BadPage(bad) {
    return [:error(Error { call: open.call, code: :bad_page, message: bad.reason })]
  }

  var replies = history.search().series.map(run => Reply.series(describe(open.call, history, run)))
  replies.push(:done(Done { call: open.call, since: history.since }))
  replies
}

fn describe(call: CallNumber, history: History, run: Run) -> Series {
  evidence = run.payments.map(payment => history.transactions[payment.charge.position])
  Series {
    call,
    merchant: evidence[0].merchant,
    rhythm: run.rhythm(),
    cents: evidence[0].cents,
    next_date: calendar.date_of(run.next_day()),
    overdue: run.is_overdue(history.today.day_number()),
    evidence,
  }
}
