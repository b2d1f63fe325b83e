// One call: it searches the history after each page, and says what to send back.
import tasks
import ./calendar { Day }
import ./evidence { fewest_charges }
import ./history { BadPage, History }
import ./holidays { Holidays }
import ./patterns { Pattern, are_apart }
import ./protocol {
  BankDate, CallNumber, Done, NeedPage, Page, Reply, Series, Transaction, asks_for_page,
  is_whole_answer, share_no_evidence,
}
import ./runs { Run }
import ./sent { Sent }

// These are several times what the largest history takes.
pub const search_limits: tasks.Limits = tasks.Limits { cpu: :total(10s), memory: 256 << 20 }

pub type Call {
  pub readonly number: CallNumber,
  pub readonly history: History,
  pub readonly holidays: Holidays,  // They're kept out of `history`, so no search can see them.
  sent: Sent = Sent.new(),
}

// Whether the transaction is in a series already.
pub spec fn Call.has_reported(self, id: Text) -> Bool {
  any position, each in @history.transactions { each.id == id and @sent.has(position) }
}

pub fn Call.new(
  number: CallNumber,
  today: BankDate,
  has_extra_rhythms: Bool = false,
  take holidays: Holidays = Holidays {},
) -> Call {
  Call { number, history: History.new(today, has_extra_rhythms), holidays }
}

// Returns the series that this page settles, and then `need_page` or `done`.
pub fn Call.add_page(edit self, page: Page, limits: tasks.Limits = search_limits) -> List<Reply>
    fails BadPage | tasks.StopReport {
  claim @number == old @number
  claim if succeeds {
    @history.transactions == old @history.transactions + page.transactions
  }

  claim if succeeds {
    every reply in result { reply.is_for(@number) }
  }

  // A page gets one closing reply, which asks only for days that the caller has and hasn't sent.
  claim if succeeds { is_whole_answer(result) }
  claim if succeeds {
    every reply in result {
      reply is not :error(_) and reply.follows_page(page.since, page.more)
    }
  }

  // So the asking ends, since each page begins earlier, and none is wanted beyond a limit.
  claim if succeeds {
    every reply in result { reply.asks_within_limit(@history.today) }
  }

  claim @history.today == old @history.today and identical(@holidays, old @holidays)
  claim @history.has_extra_rhythms == old @history.has_extra_rhythms
  claim if succeeds {
    @history.since == page.since and page.since < old @history.since
  }

  // Every series has evidence, and all of it comes from this call's history.
  claim if succeeds {
    every reply in result {
      (reply is not :series(_) or reply.evidence().size > 0)
        and every each in reply.evidence() { @history.transactions.has(each) }
    }
  }

  // Its evidence bears it out, and was paid to one merchant.
  claim if succeeds {
    every reply in result { reply.is_borne_out() }
  }

  claim if succeeds {
    every reply in result { @history.is_one_merchant(reply.evidence()) }
  }

  // It's still within its days on the list, its next date follows the call's holidays, and it only
  // has an extra rhythm if the call asked for those.
  claim if succeeds {
    every reply in result {
      reply.may_be_listed(@history.today, @history.has_extra_rhythms, @holidays)
    }
  }

  // No transaction is in two series, whether they follow the same page or different ones.
  claim if succeeds { share_no_evidence(result) }
  claim if succeeds {
    every reply in result {
      every each in reply.evidence() {
        not (old self).has_reported(each.id) and @has_reported(each.id)
      }
    }
  }

  claim every id: Text { not (old self).has_reported(id) or @has_reported(id) }

  // Nothing that the search finds is dropped, and a page is asked for just if a pattern needs it.
  claim if succeeds {
    any History.search(_, has_older, _) returned patterns {
      has_older == page.more and are_reported_in(patterns, result, @history)
    }
  }

  // A good page is never refused.
  claim (fails BadPage) == not (old @history).is_next_page(page.since, page.transactions)

  @history.add_page(page.since, page.transactions)

  // Other connections are served meanwhile, and a search that goes wrong ends only its own call.
  patterns = tasks.isolated_yielding(limits, forever, () => @history.search(page.more, @sent))

  @report(settled_among(patterns)) + [@closing_reply(patterns, page.more)]
}

// There's a series for each pattern that's settled, in order, and then the closing reply.
spec fn are_reported_in(patterns: [Pattern], replies: [Reply], history: History) -> Bool {
  settled = patterns.filter(pattern => pattern.verdict is :series)
  replies.size == settled.size + 1
    and (every i, pattern in settled { lists(replies[i].evidence(), pattern.run, history) })
    and asks_for_page(replies) == any pattern in patterns { pattern.verdict is :needs_history(_) }
}

spec fn lists(evidence: [Transaction], run: Run, history: History) -> Bool {
  evidence.size == run.size() and every i, payment in run.payments {
    history.transactions.get(payment.charge.position) == evidence[i]
  }
}

fn settled_among(patterns: [Pattern]) -> List<Pattern> {
  claim result == patterns.filter(pattern => pattern.verdict is :series)
  claim every pattern in result { patterns.has(pattern) and pattern.verdict is :series }
  claim if are_apart(patterns) { are_apart(result) }

  patterns.filter(pattern => pattern.verdict is :series)
}

fn Call.report(edit self, settled: [Pattern]) -> List<Reply> {
  proved require are_apart(settled)
  proved require every pattern in settled { not @sent.overlaps(pattern.run) }
  proved require every pattern in settled {
    @history.has(pattern.run)
      and @history.is_paid_to_one_merchant(pattern.run)
      and pattern.run.size() >= fewest_charges(pattern.run.rhythm())
      and pattern.run.may_be_listed(@history.period(false))
  }

  claim every reply in result {
    reply.may_be_listed(@history.today, @history.has_extra_rhythms, @holidays)
  }

  claim every reply in result {
    reply.is_borne_out() and @history.is_one_merchant(reply.evidence())
  }

  claim @number == old @number and identical(@history, old @history)
  claim identical(@holidays, old @holidays)
  claim result.size == settled.size
  claim every i, reply in result {
    reply is :series(series)
      and series.call == @number
      and lists(series.evidence, settled[i].run, @history)
  }

  claim share_no_evidence(result)
  claim every reply in result {
    every each in reply.evidence() {
      not (old self).has_reported(each.id) and @has_reported(each.id)
    }
  }

  claim every id: Text { not (old self).has_reported(id) or @has_reported(id) }

  for at, pattern in settled {
    invariant every position: Size { not (old @sent).has(position) or @sent.has(position) }
    invariant every done in settled[..at] {
      every payment in done.run.payments { @sent.has(payment.charge.position) }
    }

    @sent.add(pattern.run)
  }

  replies =
    settled.map(pattern => Reply.series(describe(@number, @history, @holidays, pattern.run)))
  proof apart_runs_share_no_evidence(settled, replies, @history)
  replies
}

proof fn apart_runs_share_no_evidence(patterns: [Pattern], replies: [Reply], history: History) {
  require are_apart(patterns) and replies.size == patterns.size
  require every i, reply in replies { lists(reply.evidence(), patterns[i].run, history) }
  claim share_no_evidence(replies)
}

fn Call.closing_reply(self, patterns: [Pattern], more: Bool) -> Reply {
  proved require every pattern in patterns { pattern.is_fair(@history.period(more)) }
  claim result.is_for(@number) and result is :need_page(_) | :done(_)
  claim result.follows_page(@history.since, more) and result.asks_within_limit(@history.today)
  claim (result is :need_page(_))
    == any pattern in patterns { pattern.verdict is :needs_history(_) }

  // A page that reaches `back_to` has all that any pattern wants.
  claim if result is :need_page(need) {
    every pattern in patterns {
      pattern.verdict is not :needs_history(day) or need.back_to.day_number() <= day
    }
  }

  wanted =
    patterns.filter_map(pattern => if pattern.verdict is :needs_history(day) { day } else { none })
  back_to = wanted.min() else return :done(Done { call: @number, since: @history.since })
  :need_page(NeedPage { call: @number, before: @history.since, back_to: calendar.date_of(back_to) })
}

fn describe(call: CallNumber, history: History, holidays: Holidays, run: Run) -> Series {
  proved require history.has(run) and run.size() >= fewest_charges(run.rhythm())
  claim if history.is_paid_to_one_merchant(run) { history.is_one_merchant(result.evidence) }
  proved require run.is_going(history.today.day_number())
  claim result.is_borne_out() and result.is_going(history.today.day_number(), holidays)
  claim holidays.gives(run, run.next_day(), result.next_date.day_number())
  claim result.is_payable(history.today, holidays)
  claim result.rhythm == run.rhythm()
  claim result.call == call and lists(result.evidence, run, history)
  claim result.overdue
    == (run.has_missed_next_turn(history.today.day_number()) and result.next_date < history.today)

  evidence = run.payments.map(payment => history.transactions[payment.charge.position])
  today = history.today.day_number()
  spec usual = run.next_day()
  next_day = holidays.next_day(run)
  series = Series {
    call,
    merchant: evidence[0].merchant,
    rhythm: run.rhythm(),
    cents: evidence[0].cents,
    next_date: calendar.date_of(next_day),
    overdue: run.is_overdue(today) and next_day < today,
    evidence,
  }

  proof runs.is_newest_first(run)
  prove series.has_charges_of(run)
  prove series.is_due_on(usual, run, today)
  series
}
