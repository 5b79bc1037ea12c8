// Tells when two spellings mean the same payer.
import unicode

// A payer's words, run together, so that Wal-Mart is Walmart.
pub type Payer = Text

const filler: List<Text> = [
  "the", "co", "company", "corp", "corporation", "inc", "incorporated", "llc", "ltd", "limited",
]

// These can be part of a name, as in "PC Repair", so they're left out only at its end.
const closing_forms: List<Text> = ["llp", "pllc", "pc", "lp", "plc"]

const months: List<Text> = [
  "january", "february", "march", "april", "may", "june", "july", "august", "september", "october",
  "november", "december",
]

// This is for an employer on a stub, whose name may have a month in it.
pub fn identify(name: Str) -> Payer { without_closing_form(words_of(name)).join("") }

// A bank may add a month and a day to a deposit's payer. They're left out, unless that's all of it.
pub fn identify_on_deposit(description: Str) -> Payer {
  words = without_closing_form(words_of(description))
  var undated = List<Text>()
  for at, word in words {
    if not is_part_of_date(words, at) { undated.push(word) }
  }

  without_closing_form(if undated.is_empty() { words } else { undated }).join("")
}

// The form may be the last word, or the single letters at the end. It's never the whole name.
fn without_closing_form(take words: List<Text>) -> List<Text> {
  while words.size > 1 {
    initials = (words.find_last_where(word => word.size > 1) else -1) + 1
    start = min(initials, words.size - 1)
    if start == 0 or not closing_forms.has(words[start..].join("")) { break }
    words.truncate(start)
  }

  words
}

fn is_part_of_date(words: [Text], at: Size) -> Bool {
  if words[at].to_int() is not some(1..=31) { return is_month(words[at]) }
  [at - 1, at + 1].any(beside => words.get(beside) is some(word) and is_month(word))
}

fn is_month(word: Str) -> Bool {
  months.any(month => (word.size == 3 or word.size == month.size) and month.starts_with(word))
}

// The words that name a payer, in lower case. This leaves out punctuation, filler, and the dates
// and reference numbers that banks add, unless nothing else is there.
pub fn words_of(description: Str) -> List<Text> {
  folded = unicode.name_key(description)
  pieces = unicode.words(folded)
  words = without_filler(
    pieces.filter(piece => not is_reference(piece)).flat_map(piece => split_up(piece))
  )

  // A name with many digits, as in "1-800-Flowers LP", isn't a reference beside its form.
  if words is [form] and closing_forms.has(form) and is_reference(pieces[0]) {
    return words_of(pieces[0]) + words
  }

  if not words.is_empty() { return words }

  // The name may be joined to its reference, as in ACME-20270108.
  parts = without_filler(pieces.flat_map(piece => split_up(piece)))
  names = parts.filter(part => not part.bytes.any(c => c.is_digit()))
  if names.is_empty() { [folded] } else { names }
}

fn is_reference(piece: Str) -> Bool {
  (month, day) = piece.cut('/')
  is_date = month.to_int() is some(1..=12) and day?.to_int() is some(1..=31)
  is_date or piece.bytes.count(c => c.is_digit()) >= 4
}

fn split_up(piece: Str) -> List<Text> {
  joined =
    piece.replace("'", "").replace("’", "").replace("p.l.l.c", "pllc").replace("l.l.c", "llc")
  var words = List<Text>()
  for word in unicode.split_where(joined, is_separator) {
    if not word.is_empty() { words.push(word) }
  }

  // This keeps the form apart from an initial before it, as in "Fund I, L.P."
  if closing_forms.has(words.join("")) { [words.join("")] } else { words }
}

// The "co" of "co-op" isn't a company.
fn without_filler(words: [Text]) -> List<Text> {
  var kept = List<Text>()
  for at, word in words {
    if word == "op" and at > 0 and words[at - 1] == "co" {
      kept.push("coop")
    } else if not filler.has(word) {
      kept.push(word)
    }
  }

  kept
}

fn is_separator(c: Char) -> Bool {
  unicode.is_punctuation_or_symbol(c) or unicode.is_default_ignorable(c)
}

// Whether some of a description's words, in any order, spell the employer.
pub fn mentions(words: [Text], employer: Payer) -> Bool {
  var spelled_to: List<Int> = [0]
  for at in 0..employer.size {
    if not spelled_to.has(at) { continue }
    for word in words {
      if employer.bytes[at..].starts_with(word) { spelled_to.push_unique(at + word.size) }
    }
  }

  spelled_to.has(employer.size)
}

expect identify("ACME PAYROLL 01/08 ID:99120") == identify("Acme  payroll 12/25")
expect words_of("7-Eleven, Inc.") == ["7", "eleven"]
expect identify("Store 114") != identify("Store 115")
expect identify("1800") != identify("1900")
expect identify("24/7 Fitness") != identify("Fitness")
expect mentions(words_of("DIR DEP JOES DINER"), identify("Joe's Diner LLC"))
expect mentions(words_of("RIVERSIDE, CITY OF"), identify("City of Riverside"))
expect not mentions(words_of("ACMEVILLE TAXI"), identify("Acme"))
expect not mentions(words_of("ACME PAYROLL"), identify("Acme Taxi"))
