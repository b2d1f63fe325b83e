// Decides which names on a statement belong to the same merchant.
import graph
import text_search
import unicode
import xxh
import ./written_dates { months }

// Payment services that put their own name first, as in "PAYPAL *SPOTIFY".
const processors: Set<Text> =
  Set.of(["paypal", "pp", "sq", "sp", "tst", "sumup", "stripe", "zettle"])

// Words that say how or where something was paid, and not to whom.
const filler: Set<Text> = word_set("""
  the www com net org inc llc ltd limited plc corp co gmbh ab bv us usa uk
  pos ach dd sepa direct debit card checkcard purchase payment pmt recurring autopay ref
  """)

// A typo is only looked for in this many letters, since each place for one takes memory.
const max_typo_letters = 24

// A name this long can be taken for a longer one that was cut off in the middle of a word.
const min_cut_off_letters = 10

// Shorter names that differ by a letter, like "Lyft" and "Loft", are often different merchants.
const min_misspelled_letters = 6

pub fn word_set(words: Str) -> Set<Text> { Set.of(words.words().map(word => "{word}")) }

// Returns the words that identify the merchant, in lower case and without accents. So
// "PAYPAL *Netflix.com 866-579" becomes "netflix".
pub fn plain_name(merchant: Str) -> Text {
  folded = text_search.fold(merchant).replace("'", "").replace("’", "")
  (before_star, after_star) = folded.cut('*')
  if after_star is some(rest) and processors.has(identifying_words(before_star).join(" ")) {
    words = identifying_words(rest)
    if not words.is_empty() { return words.join(" ") }
  }

  words = identifying_words(folded)
  if words.is_empty() { folded } else { words.join(" ") }
}

fn identifying_words(name: Str) -> List<Text> {
  words = without_dated_weekday(words_of(name)).filter(word => may_identify(word))

  // A merchant whose whole name is a month or a code keeps it.
  var start = words.find_where(word => not is_date_or_code(without_reference(word))) else 0

  // Unlike the other services' names, PayPal's is a prefix even with no star.
  if words.get(start) == "paypal"
      and words[start + 1..].find_where(word => may_follow_paypal(word)) is some(skipped) {
    start += 1 + skipped
  }

  var kept = List<Text>()
  for word in words[start..] {
    if kept.is_empty() or not is_later_reference(word) { kept.push(without_reference(word)) }
  }

  kept
}

fn may_identify(word: Str) -> Bool {
  count_digits(word) < word.size and not filler.has(without_reference(word))
}

// A number by itself is a reference, so "1&1" and "3 uk" become the words "1and1" and "3uk".
fn words_of(name: Str) -> List<Text> {
  var words = List<Text>()
  for side in name.split('&') {
    parts = unicode
      .split_where(side, c => not unicode.is_letter(c) and not c.is_digit())
      .filter(part => not part.is_empty())
    for at, word in parts {
      follows_digit = words.last() is some(last) and is_one_digit(last)
      if follows_digit and at == 0 and is_one_digit(word) {
        words[words.size - 1].add("and{word}")
      } else if follows_digit
          and without_reference(word) == "uk"
          and not is_date_then_name(words, parts[at..]) {
        words[words.size - 1].add(word)
      } else {
        words.push(word)
      }
    }
  }

  words
}

fn is_one_digit(word: Str) -> Bool { word.size == 1 and word[0].is_digit() }

// The digit in "oct 5 uk power" isn't part of the name.
fn is_date_then_name(before: [Text], after: [Str]) -> Bool {
  written_dates.strip_trailing(before) is not none and after.any(word => is_name(word))
}

fn is_name(word: Str) -> Bool {
  word != "paypal" and may_identify(word) and may_follow_paypal(word)
}

// Drops a weekday along with the date that it's part of. It's part of the name if more of that
// follows, as in "05 oct sun life", or if there's no other name, as in "the sun 05 oct".
fn without_dated_weekday(take words: List<Text>) -> List<Text> {
  for at, word in reverse words {
    if not written_dates.weekdays.has(word) { continue }
    (before, after) = (words[..at], words[at + 1..])
    rest = if written_dates.strip_leading(after) is some(later) {
      before + later
    } else if after.all(each => each == "ref" or count_digits(each) > 0) {
      (written_dates.strip_trailing(before) else continue) + after
    } else {
      continue
    }

    if rest.any(each => is_name(each)) { return rest }
  }

  words
}

// A name may begin with a word that has digits, as "1password" does, but not with "15dec" or
// "k9l8m7".
fn is_date_or_code(word: Str) -> Bool {
  numbers = unicode.split_where(word, c => not c.is_digit()).count(part => not part.is_empty())
  months.has(unicode.split_where(word, c => c.is_digit()).join(""))
    or (numbers >= 2 and count_digits(word) >= 3)
}

// After the first word, any with digits is a reference, as "xk4821" is, unless a number was just
// joined to a longer word, as in "water4821".
fn is_later_reference(word: Str) -> Bool {
  stem = without_reference(word)
  months.has(stem) or count_digits(stem) > 0 or is_lettered_number(word)
}

fn may_follow_paypal(word: Str) -> Bool {
  not is_date_or_code(without_reference(word)) and not is_lettered_number(word)
}

fn is_lettered_number(word: Str) -> Bool {
  stem = without_reference(word)
  stem != word and stem.size <= 3
}

fn count_digits(word: Str) -> Int { word.bytes.count(byte => byte.is_digit()) }

// Drops a number of three or more digits that's joined to the end of a word.
fn without_reference(word: Str) -> Str {
  (stem, digits) = unicode.split_suffix_where(word, c => c.is_digit())
  if digits.size >= 3 { stem } else { word }
}

// Takes plain names, and returns a number for each that's the same for similar names. Their order
// makes no difference to which are grouped.
pub fn group(names: [Text]) -> Map<Text, Int> {
  claim every name in names { result.has(name) }

  // In this order, a name comes after all those that it begins with.
  ordered = Set.of(names).keys().sorted_by(name => (letters_of(name), name[..]))
  var groups = graph.UnionFind.new()
  join_beginnings(ordered, edit groups)

  var by_misspelling = Map<u64, Size>()
  for number, name in ordered {
    for variant in misspellings(letters_of(name)) {
      _ = groups.union(number, by_misspelling.get_or_insert(variant, number))
    }
  }

  var numbers = Map<Text, Int>()
  for number, name in ordered {
    invariant every done in ordered[..number] { numbers.has(done) }

    numbers[name] = groups.find(number)
  }

  numbers
}

fn letters_of(name: Str) -> Text { name.replace(" ", "") }

// Joins each name to those that it begins with, in whole words or in enough letters.
fn join_beginnings(ordered: [Text], edit groups: graph.UnionFind) {
  // The letters and numbers of the names that the latest one begins with, shortest first.
  var beginnings = List<(Text, Size)>()
  for number, name in ordered {
    letters = letters_of(name)
    while beginnings.last() is some((start, _)) and not letters.starts_with(start) {
      _ = beginnings.pop()
    }

    for (start, other) in beginnings {
      if may_be_cut_to(name, start) { _ = groups.union(number, other) }
    }

    if beginnings.last()?.0 != letters { beginnings.push((letters, number)) }
  }
}

// Takes some letters that the name begins with.
fn may_be_cut_to(name: Str, start: Str) -> Bool {
  start.size > start.first_chars(min_cut_off_letters - 1).size or ends_a_word(name, start.size)
}

// Whether one of the name's words ends after this many bytes, not counting spaces.
fn ends_a_word(name: Str, size: Int) -> Bool {
  var end = 0
  for word in name.split(' ') {
    end += word.size
    if end >= size { break }
  }

  size > 0 and end == size
}

// Two names share one of these hashes if a letter was added, dropped, changed or swapped with the
// next.
fn misspellings(letters: Str) -> List<u64> {
  count = letters.char_count()
  var variants = List<u64>()
  if count >= min_misspelled_letters { variants.push(xxh.xxh64(letters)) }
  if count > min_misspelled_letters {
    for (at, c) in unicode.char_indices(letters.first_chars(max_typo_letters)) {
      variants.push(xxh.xxh64("{letters[..at]}{letters[at + c.utf8_size()..]}"))
    }
  }

  variants
}

// Whether `group` would join these two plain names without the help of a third.
pub fn are_alike(a: Str, b: Str) -> Bool {
  if a == b { return true }
  (x, y) = (letters_of(a), letters_of(b))
  if x.starts_with(y) and may_be_cut_to(a, y) { return true }
  if y.starts_with(x) and may_be_cut_to(b, x) { return true }
  is_typo(x, y) or is_typo(y, x)
}

// Whether the two share one of their `misspellings`, which are too slow to list for each pair. It's
// false if the first is the shorter.
fn is_typo(first: Str, second: Str) -> Bool {
  added = first.char_count() - second.char_count()
  if added is not 0 | 1 or first.char_count() <= min_misspelled_letters { return false }

  // They differ only in `b[start..end]`, and the part of `a` that stands for it.
  (a, b) = (first.char_list(), second.char_list())
  var start = 0, end = b.size
  while end > 0 and a[end - 1 + added] == b[end - 1] { end -= 1 }
  while start < end and a[start] == b[start] { start += 1 }
  if start == end and added == 0 { return true }

  end + added <= max_typo_letters
    and (a[start + 1..end + added] == b[start..end - 1 + added]
      or (added == 0 and a[start..end - 1] == b[start + 1..end]))
}
