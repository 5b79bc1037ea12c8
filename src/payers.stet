// Tells when two spellings mean the same payer.
import unicode

// A payer's words, run together, so that Wal-Mart is Walmart.
pub type Payer = Text

const filler: List<Text> = [
  "the", "co", "company", "corp", "corporation", "inc", "incorporated", "llc", "ltd", "limited",
]

const months: List<Text> = [
  "january", "february", "march", "april", "may", "june", "july", "august", "september", "october",
  "november", "december",
]

// This is for an employer on a stub, whose name may have a month in it.
pub fn identify(name: Str) -> Payer { words_of(name).join("") }

// A bank may add a month and a day to a deposit's payer. They're left out, unless that's all of it.
pub fn identify_on_deposit(description: Str) -> Payer {
  words = words_of(description)
  var undated = ""
  for at, word in words {
    if not is_part_of_date(words, at) { undated.add(word) }
  }

  if undated.is_empty() { words.join("") } else { undated }
}

fn is_part_of_date(words: [Text], at: Size) -> Bool {
  if words[at].to_int() is not some(1..=31) { return is_month(words[at]) }
  [at - 1, at + 1].any(beside => words.get(beside) is some(word) and is_month(word))
}

fn is_month(word: Str) -> Bool {
  months.any(month => (word.size == 3 or word.size == month.size) and month.starts_with(word))
}

// The words that name a payer, in lower case. This leaves out punctuation, legal forms, and the
// dates and reference numbers that banks add, unless nothing else is there.
pub fn words_of(description: Str) -> List<Text> {
  folded = unicode.name_key(description)
  pieces = unicode.words(folded)
  words = pieces.filter(piece => not is_reference(piece)).flat_map(piece => split_up(piece))
  if not words.is_empty() { return words }

  // The name may be joined to its reference, as in ACME-20270108.
  parts = pieces.flat_map(piece => split_up(piece))
  names = parts.filter(part => not part.bytes.any(c => c.is_digit()))
  if names.is_empty() { [folded] } else { names }
}

fn is_reference(piece: Str) -> Bool {
  (month, day) = piece.cut('/')
  is_date = month.to_int() is some(1..=12) and day?.to_int() is some(1..=31)
  is_date or piece.bytes.count(c => c.is_digit()) >= 4
}

fn split_up(piece: Str) -> List<Text> {
  joined = piece.replace("'", "").replace("’", "").replace("l.l.c", "llc")
  var words = List<Text>()
  for word in unicode.split_where(joined, is_separator) {
    if not word.is_empty() and not filler.has(word) { words.push(word) }
  }

  words
}

fn is_separator(c: Char) -> Bool {
  unicode.is_punctuation_or_symbol(c) or unicode.is_default_ignorable(c)
}

// Whether some of a description's words, in any order, spell the employer.
pub fn mentions(words: [Text], employer: Payer) -> Bool {
  var spelled_to: List<Int> = [0]
  for at in 0..employer.size {
    if not spelled_to.has(at) { continue }
    for word in words {
      if employer.bytes[at..].starts_with(word) { spelled_to.push_unique(at + word.size) }
    }
  }

  spelled_to.has(employer.size)
}

expect identify("ACME PAYROLL 01/08 ID:99120") == identify("Acme  payroll 12/25")
expect words_of("7-Eleven, Inc.") == ["7", "eleven"]
expect identify("Store 114") != identify("Store 115")
expect identify("1800") != identify("1900")
expect identify("24/7 Fitness") != identify("Fitness")
expect mentions(words_of("DIR DEP JOES DINER"), identify("Joe's Diner LLC"))
expect mentions(words_of("RIVERSIDE, CITY OF"), identify("City of Riverside"))
expect not mentions(words_of("ACMEVILLE TAXI"), identify("Acme"))
expect not mentions(words_of("ACME PAYROLL"), identify("Acme Taxi"))
