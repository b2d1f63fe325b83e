// Knows a date among the words of a merchant's name, which are in lower case.
import unicode
import ./merchants { word_set }

// These change with each bill, as in "RENT JAN" or "JAN RENT".
pub const months: Set<Text> = word_set("""
  jan feb mar apr may jun jul aug sep sept oct nov dec
  january february march april june july august september october november december
  """)

pub const weekdays: Set<Text> = word_set("""
  mon tue tues wed weds thu thur thurs fri sat sun
  monday tuesday wednesday thursday friday saturday sunday
  """)

const max_date_words = 4

// Returns what's left of the words, if they begin with a date.
pub fn strip_leading(words: [Text]) -> [Text]? {
  for size in reverse 1..min(max_date_words, words.size) + 1 {
    if is_date(words[..size]) { return words[size..] }
  }

  none
}

// The same, if they end with one.
pub fn strip_trailing(words: [Text]) -> [Text]? {
  for start in max(words.size - max_date_words, 0)..words.size {
    if is_date(words[start..]) { return words[..start] }
  }

  none
}

// `day_and_month` is one word, as "05oct" is.
type Part = day(Int) | month | year | day_and_month | of | other

fn is_date(words: [Text]) -> Bool {
  match words.map(word => part_of(word)) {
    [:day_and_month] | [:day(_), :month] | [:month, :day(_)] | [:day(_), :of, :month] => true
    [:day(_), :month, :year] | [:month, :day(_), :year] | [:day(_), :of, :month, :year] => true
    [:day(a), :day(b)] | [:day(a), :day(b), :year] | [:year, :day(a), :day(b)] => min(a, b) <= 12
    else => false
  }
}

fn part_of(word: Str) -> Part {
  if word == "of" { return :of }
  if months.has(word) { return :month }
  if months.has(unicode.split_where(word, c => c.is_digit()).join("")) { return :day_and_month }

  (digits, suffix) = unicode.split_prefix_where(word, c => c.is_digit())
  number = digits.to_int() else return :other
  if digits.size <= 2 and 1 <= number <= 31 and suffix is "" | "st" | "nd" | "rd" | "th" {
    return :day(number)
  }

  if word.size == 4 and 1900 <= number <= 2999 { :year } else { :other }
}
