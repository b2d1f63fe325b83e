// One call: it searches the history after each page, and says what to send back.
import tasks
import ./calendar { Day }
import ./history { BadPage, History }
import ./protocol {
  BankDate, CallNumber, Done, NeedPage, Page, Reply, Series, Transaction, is_whole_answer,
  share_no_evidence,
}
import ./runs { Run }
import ./sent { Sent }

// These are several times what the largest history takes.
const search_limits = tasks.Limits { cpu: :total(10s), memory: 256 << 20 }

pub type Call {
  pub readonly number: CallNumber,
  pub readonly history: History,
  // the ids of the transactions that are in a series already
  pub readonly reported: Set<Text> = Set(),
  sent: Sent = Sent.new(),
}

pub fn Call.new(number: CallNumber, today: BankDate) -> Call {
  Call { number, history: History.new(today) }
}

// Returns the series that this page settles, and then `need_page` or `done`.
pub fn Call.add_page(edit self, page: Page) -> List<Reply> fails BadPage | tasks.StopReport {
  claim @number == old @number
  claim if succeeds {
    @history.transactions == old @history.transactions + page.transactions
  }

  claim if succeeds {
    every reply in result { reply.is_for(@number) }
  }

  // A page gets one closing reply, which asks only for days that the caller has and hasn't sent.
  claim if succeeds { is_whole_answer(result) }
  claim if succeeds {
    every reply in result {
      reply is not :error(_) and reply.follows_page(page.since, page.more)
    }
  }

  // So the asking ends, since each page begins earlier, and none is wanted beyond a limit.
  claim if succeeds {
    every reply in result { reply.asks_within_limit(@history.today) }
  }

  claim @history.today == old @history.today
  claim if succeeds {
    @history.since == page.since and page.since < old @history.since
  }

  // Every series has evidence, and all of it comes from this call's history.
  claim if succeeds {
    every reply in result {
      (reply is not :series(_) or reply.evidence().size > 0)
        and every each in reply.evidence() { @history.transactions.has(each) }
    }
  }

  // No transaction is in two series, whether they follow the same page or different ones.
  claim if succeeds { share_no_evidence(result) }
  claim if succeeds {
    every reply in result {
      every each in reply.evidence() { not (old @reported).has(each.id) and @reported.has(each.id) }
    }
  }

  claim @reported.has_all(old @reported)

  @history.add_page(page.since, page.transactions)

  // Other connections are served meanwhile, and a search that goes wrong ends only its own call.
  patterns =
    tasks.isolated_yielding(search_limits, forever, () => @history.search(page.more, @sent))

  var replies = List<Reply>(), back_to: Day? = none
  for pattern in patterns {
    invariant every reply in replies { reply is :series(_) }
    invariant if back_to is some(day) { @history.period(page.more).may_ask_for(day) }
    invariant share_no_evidence(replies)
    invariant every reply in replies {
      every each in reply.evidence() { not (old @reported).has(each.id) and @reported.has(each.id) }
    }

    invariant @reported.has_all(old @reported)

    series = describe(@number, @history, pattern.run)
    if series.evidence.any(each => @reported.has(each.id)) { continue }

    match pattern.verdict {
      :series => {
        @mark_reported(series.evidence)
        @sent.add(pattern.run)
        replies.push(:series(series))
      }
      :needs_history(day) => back_to = min(day, back_to else day)
    }
  }

  replies.push(match back_to {
    some(day) =>
      :need_page(NeedPage { call: @number, before: @history.since, back_to: calendar.date_of(day) })
    none => :done(Done { call: @number, since: @history.since })
  })

  replies
}

fn Call.mark_reported(edit self, evidence: [Transaction]) {
  claim every each in evidence { @reported.has(each.id) }
  claim @reported.has_all(old @reported)

  for each in evidence { @reported.add(each.id) }
}

fn describe(call: CallNumber, history: History, run: Run) -> Series {
  evidence = run.payments.map(payment => history.transactions[payment.charge.position])
  Series {
    call,
    merchant: evidence[0].merchant,
    rhythm: run.rhythm(),
    cents: evidence[0].cents,
    next_date: calendar.date_of(run.next_day()),
    overdue: run.is_overdue(history.today.day_number()),
    evidence,
  }
}
