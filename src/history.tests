import ./samples { charge, date }

fn december() -> History {
  var history = History.new(date("2026-12-31"))
  history.add_page(date("2026-12-01"), [charge("a", "2026-12-01"), charge("b", "2026-12-31")])
  history
}

test "a page with a stray date or a repeated id is refused whole" {
  var history = december()
  bad = each(
    charge("d", "2026-12-01"),
    charge("d", "2026-10-31"),
    charge("a", "2026-11-20"),
    charge("c", "2026-11-20"),
  )
  expect history.add_page(date("2026-11-01"), [charge("c", "2026-11-05"), bad]) fails BadPage { .. }
  expect history == december()
}

test "a history doesn't reach past today" {
  var history = History.new(date("2026-12-31"))
  expect history.add_page(date("2026-12-01"), [charge("a", "2027-01-01")]) fails BadPage { .. }
  expect history.add_page(date("2027-01-01"), []) fails BadPage { .. }
}

test "refunds and income make no series" {
  cents = each(-999, 0, 999)
  var history = History.new(date("2026-12-31"))
  page = ["2026-10-15", "2026-11-15", "2026-12-15"].map(on => charge(on, on, cents: cents))
  history.add_page(date("2026-10-01"), page)
  expect history.search(has_older: false).size == if cents > 0 { 1 } else { 0 }
}
