// One customer's transactions, as far back as they've been sent.
import time
import ./finder
import ./merchants
import ./patterns { Pattern, are_apart }
import ./protocol { BankDate, Transaction }
import ./runs { Charge, Period, Run }
import ./sent { Sent }

// It has every transaction from `since` to `today`.
pub type History {
  pub readonly today: BankDate,
  pub readonly since: time.Date,
  pub readonly has_extra_rhythms: Bool,
  pub readonly transactions: List<Transaction> = [],
  ids: Set<Text> = Set(),
  charges: List<Charge> = [],
}
  claim runs.have_own_positions(@charges)
  claim every charge in @charges { is_entry_in(charge, @transactions) }
  claim every charge in @charges { is_named_in(charge, @transactions) }
  claim @transactions.all_distinct(each => each.id)
  claim every id: Text {
    @ids.has(id) == any each in @transactions { each.id == id }
  }

// The charge is money paid out, with the date and the amount of the transaction that it stands for.
pub spec fn is_entry_in(charge: Charge, transactions: [Transaction]) -> Bool {
  transactions.get(charge.position) is some(each)
    and each.date.day_number() == charge.day
    and each.cents == charge.cents
    and each.cents > 0
}

spec fn is_named_in(charge: Charge, transactions: [Transaction]) -> Bool {
  transactions.get(charge.position) is some(each)
    and merchants.plain_name(each.merchant) returns _
    and merchants.plain_name(each.merchant) == charge.name.value
}

// Which of the groups that `merchants` makes of this history's names the transaction is in.
pub spec fn History.merchant_of(self, transaction: Transaction) -> Int? {
  if finder.merchant_numbers(@charges) returns _
      and merchants.plain_name(transaction.merchant) returns _ {
    finder.merchant_numbers(@charges).get(merchants.plain_name(transaction.merchant))
  } else {
    none
  }
}

pub spec fn History.is_one_merchant(self, evidence: [Transaction]) -> Bool {
  every each in evidence {
    @merchant_of(each) is not none and @merchant_of(each) == @merchant_of(evidence[0])
  }
}

pub spec fn History.is_paid_to_one_merchant(self, run: Run) -> Bool {
  every payment in run.payments {
    @transactions.get(payment.charge.position) is some(each)
      and @transactions.get(run.newest().charge.position) is some(newest)
      and @merchant_of(each) is not none
      and @merchant_of(each) == @merchant_of(newest)
  }
}

// The page covers new days, has nothing outside them, and repeats no id.
pub spec fn History.is_next_page(self, since: time.Date, page: [Transaction]) -> Bool {
  since < @since and page.all_distinct(each => each.id) and every each in page {
    since <= each.date < @since and every known in @transactions { known.id != each.id }
  }
}

pub data BadPage { reason: Text }

// Returns a history that covers no days yet, so that its first page runs up to and includes today.
pub fn History.new(today: BankDate, has_extra_rhythms: Bool = false) -> History {
  since = today.plus_days(1) else panic("a bank date isn't the last date")
  History { today, since, has_extra_rhythms }
}

// Adds the transactions from `since` up to the days that are covered already.
pub fn History.add_page(edit self, since: BankDate, page: [Transaction]) fails BadPage {
  claim succeeds == (old self).is_next_page(since, page)
  claim if succeeds {
    @transactions == old @transactions + page and @since == since and since < old @since
  }

  claim @today == old @today and @has_extra_rhythms == old @has_extra_rhythms
  claim if fails { identical(self, old self) }

  if since >= @since { fail BadPage { reason: "since has to be before {@since}" } }

  var page_ids = Set<Text>()
  for at, transaction in page {
    // The transactions so far would make a good page by themselves.
    invariant @is_next_page(since, page[..at])
    invariant every id: Text {
      page_ids.has(id) == any each in page[..at] { each.id == id }
    }

    if transaction.date < since or transaction.date >= @since {
      fail BadPage { reason: "{transaction.id} has to be from {since} on, and before {@since}" }
    }

    if @ids.has(transaction.id) or not page_ids.add(transaction.id) {
      fail BadPage { reason: "{transaction.id} was sent twice" }
    }
  }

  // Refunds and income aren't bills.
  for at, transaction in page {
    invariant runs.have_own_positions(@charges)
    invariant every charge in @charges {
      charge.position < @transactions.size + at
        and is_entry_in(charge, @transactions + page)
        and is_named_in(charge, @transactions + page)
    }

    if transaction.cents <= 0 { continue }
    position = @transactions.size + at
    day = transaction.date.day_number()
    name = Frozen.of(merchants.plain_name(transaction.merchant))
    @charges.push(Charge { position, day, cents: transaction.cents, name })
  }

  @transactions.extend(page)
  @ids.add_all(page_ids)
  @since = since
}

pub fn History.search(self, has_older: Bool, sent: Sent = Sent.new()) -> List<Pattern> {
  claim every pattern in result { @is_paid_to_one_merchant(pattern.run) }
  claim are_apart(result)
  claim every pattern in result { @has(pattern.run) and not sent.overlaps(pattern.run) }
  claim every pattern in result { pattern.is_fair(@period(has_older)) }

  patterns = finder.find(@charges, @period(has_older), sent)
  prove every charge in @charges {
    @transactions.get(charge.position) is some(each)
      and @merchant_of(each) == finder.merchant_numbers(@charges).get(charge.name.value)
  }

  patterns
}

pub spec fn History.has(self, run: Run) -> Bool {
  every payment in run.payments {
    is_entry_in(payment.charge, @transactions) and is_named_in(payment.charge, @transactions)
  }
}

pub fn History.period(self, has_older: Bool) -> Period {
  Period {
    since: @since.day_number(),
    today: @today.day_number(),
    has_older,
    has_extra_rhythms: @has_extra_rhythms,
  }
}
