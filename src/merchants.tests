import random
import time

expect plain_name("PAYPAL *Netflix.com 866-579") == "netflix"
expect plain_name("POS DEBIT Joe’s Café #0042") == "joes cafe"
expect plain_name("AMZN Mktp US*2K4LO1") == "amzn mktp"
expect plain_name("1Password") == "1password"
expect plain_name("O2 UK") == "o2"
expect plain_name("PAYPAL *12345") == "paypal"
expect plain_name("May Street Rent MAY 2026") == "street rent"
expect plain_name("August 1234") == "august"
expect plain_name("City Water4821") == "city water"
expect plain_name("東京ガス 1月分") == "東京ガス"
expect plain_name("0042-17") == "0042-17"

fn group_count(merchants: [Str]) -> Int {
  Set.of(group(merchants.map(merchant => plain_name(merchant))).values()).size
}

test "similar names are one merchant" {
  expect group_count(["NETFLIX.COM LOS GATOS", "Netflix Amsterdam", "NETFLIX991822"]) == 1
  expect group_count(["Spotify AB", "SPOTFY", "Spotifi", "Spoitfy", "SQ *SPOTIFY P1A2B3"]) == 1
  expect group_count(["Pure Gym", "PUREGYM LTD", "pure-gym leeds"]) == 1
  expect group_count(["NORTHERN ELECTRICITY BOARD", "NORTHERN ELEC"]) == 1
}

test "names that only look alike stay apart" {
  expect group_count(["City Water", "City Gym", "City Parking"]) == 3
  expect group_count(["Lyft", "Loft", "Disney", "Sidney"]) == 4
  expect group_count(["Apple", "Applebee's"]) == 2
  expect group_count(["PAYPAL *SPOTIFY", "PAYPAL *NETFLIX"]) == 2
  expect group_count(["1001", "1002", "***", " "]) == 4
}

test "payees stay apart after a long opening that they share" {
  payees = ["ALICE SMITH", "BOB JONES", "CITY GYM"]
  names = payees.map(payee => "ONLINE BANKING TRANSFER TO {payee}")
  expect group_count(names.map(name => name[..])) == 3
}

test "a name joins every name that it begins with" {
  expect group_count(["Pure", "Pure Gym Leeds", "PUREGYM"]) == 1
}

test "a reference or a month doesn't part a merchant's charges, wherever it is" {
  names: List<Str> = each<List<Str>>(
    ["Hulu XK4821", "Hulu QM9932", "Hulu BD1102"],
    ["OCTOBER RENT", "NOVEMBER RENT", "DECEMBER RENT"],
    ["4412 15OCT26 NETFLIX.COM", "4412 16NOV26 NETFLIX.COM", "4412 15DEC26 NETFLIX.COM"],
    ["POS PAYPAL *SPOTIFY", "SPOTIFY"],
  )
  expect group_count(names) == 1
}

test "what a bank adds before and after a name never changes it" {
  name = each("Hulu", "Oak Lettings", "1Password", "O2 Mobile", "1and1 Internet", "123Reg Hosting")
  anywhere = ["", "POS", "4412", "OCT", "December 2026", "15DEC", "15DEC26", "12/15", "K9L8M7"]
  for first in anywhere {
    for second in anywhere[..] + ["PAYPAL *", "PAYPAL", "PayPal:", "SQ*"] {
      for last in anywhere[..] + ["XK4821", "PAB123", "#0042", "Q4", "REF A1"] {
        expect plain_name("{first} {second} {name} {last}") == name.lower_ascii()
      }
    }
  }
}

// The ways that a bank may write a date with its weekday.
fn dates_with_weekday(on: time.Date) -> List<Text> {
  weekday =
    "Monday Tuesday Wednesday Thursday Friday Saturday Sunday".words().list()[on.weekday() - 1]
  month = "Jan Feb March April May June July Aug Sept Oct Nov December".words().list()[on.month - 1]
  (dd, mm) = (on.day.zero_pad(2), on.month.zero_pad(2))
  dates = [
    "{dd} {month}",
    "{month} {on.day}",
    "{on.day} {month} {on.year}",
    "{month} {on.day}, {on.year}",
    "{dd}{month}",
    "{dd}{month}26",
    "{dd}-{month}-26",
    "{dd}/{mm}",
    "{mm}/{dd}/{on.year}",
    "{on}",
    "{on.day}th {month}",
    "{on.day}th of {month}",
  ]
  [weekday, weekday[..3]].flat_map(name => dates.map(date => "{name}, {date}"))
}

test "no reference or date parts a merchant's charges, or joins them to another merchant's" {
  names = [
    "1&1", "3 UK", "O2", "1Password", "Netflix", "Sat Nav", "Nav Store", "The Sun",
    "Ruby Tuesday", "Ruby Nails", "Monday.com",
  ]
  for seed in 0..40 {
    var rng = random.new(seed)
    number = 10_000_000 + rng.below(90_000_000)
    references = [
      "{number}",
      "#{number % 100}",
      "XK{number}",
      "REF A{number % 10}",
      "{number}/2 OCT",
    ]
    dates = dates_with_weekday(time.Date.from_day_number(20_000 + rng.below(1500)))
    for name in names {
      var written = dates.map(date => "{date} {name}")
      for first in ["", "POS", "4412", "PAYPAL *"] {
        for last in references[..] + dates { written.push("{first} {name} {last}") }
      }

      for date in dates {
        (weekday, rest) = date.cut(',')
        written.push("{name}{rest else ""} ({weekday}) {number}")
      }

      expect written.filter(each => plain_name(each) != plain_name(name)).first() == none
    }

    expect group_count(names.map(name => "{name} {number}").map(each => each[..])) == names.size
  }
}

test "a weekday that isn't part of a date stays in the name" {
  expect plain_name(each("05 Oct Sun Life", "Sun Life 05 Oct", "Sun 1234 Life")) == "sun life"
  expect plain_name("Ruby Tuesday {each("12", "0042", "OCT", "OCT 2026", "866-579", "45-67")}")
    == "ruby tuesday"
  expect plain_name("05 Oct Ruby Tuesday") == "ruby tuesday"
  expect plain_name(each("The Sun 05 Oct", "05 Oct Sun", "PAYPAL *SUN 05/10", "PAYPAL SUN 05/10"))
    == "sun"
}

test "PayPal is the merchant if no name follows it, and the other services need their star" {
  reference = each("", "POS", "4412", "OCT", "15DEC26", "K9L8M7", "XK4821", "#0042")
  expect plain_name("PAYPAL {reference}") == "paypal"
  expect plain_name("SP Energy {reference}") == "sp energy"
}

test "any names are grouped the same way in either order" (merchants: List<Text>) {
  names = merchants.map(merchant => plain_name(merchant))
  groups = group(names)
  expect names.all(name => groups.has(name))
  expect groups == group(names.reversed())
}

// NOTES.md's rule, for one pair of plain names.
fn are_similar(a: Str, b: Str) -> Bool {
  begins_with(a, b) or begins_with(b, a) or with_typos(a).any(each => with_typos(b).has(each))
}

fn begins_with(name: Str, start: Str) -> Bool {
  letters = start.replace(" ", "")
  words = name.words().list()
  (letters.size >= 10 and words.join("").starts_with(letters))
    or List.filled_by(words.size, last => words[..last + 1].join("")).has(letters)
}

fn with_typos(name: Str) -> List<Text> {
  letters = name.replace(" ", "")
  dropped = List.filled_by(min(letters.size, 24), at => letters[..at] + letters[at + 1..])
  (dropped + [letters]).filter(each => each.size >= 6)
}

fn expect_groups_by_rule(names: [Text]) {
  var model = List.filled_by(names.size, i => i)
  for i, a in names {
    for j, b in names {
      expect are_alike(a, b) == are_similar(a, b)
      (kept, joined) = (model[i], model[j])
      if are_similar(a, b) {
        model = model.map(each => if each == joined { kept } else { each })
      }
    }
  }

  groups = group(names)
  for i, a in names {
    for j, b in names { expect (groups[a] == groups[b]) == (model[i] == model[j]) }
  }
}

test "names are grouped just if a chain of similar names joins them" {
  opening = each("", "to ", "online banking to ", "online banking transfer to ")
  endings = [
    "pure", "pur e", "pure gym", "puregym", "puregem", "pure gym leeds", "puregym le", "purely",
    "p ure gym york", "city", "city gym", "city water", "city waterworks", "citywaterw",
  ]
  names = endings.map(ending => "{opening}{ending}") + ["onlne banking transfer to city"]
  for k, c in names {
    for j, b in names[..k] {
      for a in names[..j] { expect_groups_by_rule([a, b, c]) }
    }
  }
}

test "two names are alike just if they're one merchant by themselves" {
  opening = each("", "éé", "a long opening of letters")
  var names = List<Text>()
  for number in 8..128 { names.push("{opening}{number.to_radix(2, 1)[1..]}") }
  for a in names {
    for b in names {
      groups = group([a, b])
      expect are_alike(a, b) == (groups[a] == groups[b])
    }
  }
}
