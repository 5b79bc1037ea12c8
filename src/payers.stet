// Tells when two spellings mean the same payer. A name becomes a payer in these steps:
// 1. It's put in lower case, and cut into pieces at its spaces (`words_of`).
// 2. The pieces that a bank adds, such as 1/8 or ID:99120, are left out (`is_reference`).
// 3. The rest are split into words at their punctuation, but L.L.C. stays one word (`split_up`).
// 4. "The" is left out, and so are legal forms such as Inc. (`without_filler`).
// 5. Legal forms such as LLP are left out, if they're at the end (`without_closing_form`).
// 6. On a deposit, dates such as DEC 3 are left out too (`without_dates`).
import unicode

// The words that are left, run together, so that Wal-Mart is Walmart.
pub type Payer = Text

// A form that can be part of a name, as in "PC Repair", is left out only at its end.
type Place = anywhere | at_end

// A new legal form needs only a row here. Its `dotted` spelling is found even inside a piece, as in
// "Acme,L.L.C.", so give one only if no name could hold it, as "H.E.L.P." holds "L.P." It has to be
// above any other that it contains. Without one, a form may have periods only if it's `at_end`.
table LegalForm | left_out: Place | dotted: Str? {
  co            | :anywhere       | none
  company       | :anywhere       | none
  corp          | :anywhere       | none
  corporation   | :anywhere       | none
  inc           | :anywhere       | none
  incorporated  | :anywhere       | none
  ltd           | :anywhere       | none
  limited       | :anywhere       | none
  pllc          | :at_end         | "p.l.l.c"
  llc           | :anywhere       | "l.l.c"
  llp           | :at_end         | none
  lp            | :at_end         | none
  pc            | :at_end         | none
  plc           | :at_end         | none
}

fn is_legal_form(word: Str, place: Place) -> Bool {
  LegalForm.from_name(word) is some(form) and form.left_out == place
}

// This is for an employer on a stub, whose name may have a month in it.
pub fn identify(name: Str) -> Payer { without_closing_form(words_of(name)).join("") }

pub fn identify_on_deposit(description: Str) -> Payer {
  // The form goes first, or "April LLP" would lose its name as a date, and be left with the form.
  words = without_closing_form(words_of(description))

  // A date may have hidden the form, as in "Smith LLP DEC 3", so it's looked for again.
  without_closing_form(without_dates(words)).join("")
}

// Takes the first four steps. What's left is enough to tell whether a deposit mentions a payer.
pub fn words_of(description: Str) -> List<Text> {
  folded = unicode.name_key(description)
  pieces = unicode.words(folded)
  words = without_filler(
    pieces.filter(piece => not is_reference(piece)).flat_map(piece => split_up(piece))
  )

  // The name itself may have been taken for a reference. That leaves nothing of ACME-20270108, and
  // only the form of "1-800-Flowers LP".
  if words.is_empty() {
    parts = without_filler(pieces.flat_map(piece => split_up(piece)))
    names = parts.filter(part => not part.bytes.any(c => c.is_digit()))
    if names.is_empty() { [folded] } else { names }
  } else if words is [word] and is_legal_form(word, :at_end) and is_reference(pieces[0]) {
    words_of(pieces[0]) + words
  } else {
    words
  }
}

fn is_reference(piece: Str) -> Bool {
  (month, day) = piece.cut('/')
  is_date = month.to_int() is some(1..=12) and day?.to_int() is some(1..=31)
  is_date or piece.bytes.count(c => c.is_digit()) >= 4
}

fn split_up(piece: Str) -> List<Text> {
  joined = without_periods_in_forms(piece.replace("'", "").replace("’", ""))
  var words = List<Text>()
  for word in unicode.split_where(joined, is_separator) {
    if not word.is_empty() { words.push(word) }
  }

  // This keeps the form apart from an initial before it, as in "Fund I, L.P."
  whole = words.join("")
  if is_legal_form(whole, :at_end) { [whole] } else { words }
}

fn without_periods_in_forms(take piece: Text) -> Text {
  if not piece.has('.') { return piece }  // This spares a search for each form.
  for form in LegalForm.all {
    if form.dotted is some(dotted) { piece = piece.replace(dotted, form.name) }
  }

  piece
}

fn is_separator(c: Char) -> Bool {
  unicode.is_punctuation_or_symbol(c) or unicode.is_default_ignorable(c)
}

// The "co" of "co-op" isn't a company.
fn without_filler(words: [Text]) -> List<Text> {
  var kept = List<Text>()
  for at, word in words {
    if word == "op" and at > 0 and words[at - 1] == "co" {
      kept.push("coop")
    } else if word != "the" and not is_legal_form(word, :anywhere) {
      kept.push(word)
    }
  }

  kept
}

// The form may be the last word, or the single letters at the end. It's never the whole name.
fn without_closing_form(take words: List<Text>) -> List<Text> {
  while words.size > 1 {
    initials = (words.find_last_where(word => word.size > 1) else -1) + 1
    start = min(initials, words.size - 1)
    if start == 0 or not is_legal_form(words[start..].join(""), :at_end) { break }
    words.truncate(start)
  }

  words
}

// A bank may add a month and a day to a deposit's payer. They're left out, unless that's all of it.
fn without_dates(words: [Text]) -> List<Text> {
  var undated = List<Text>()
  for at, word in words {
    if not is_part_of_date(words, at) { undated.push(word) }
  }

  if undated.is_empty() { words } else { undated }
}

fn is_part_of_date(words: [Text], at: Size) -> Bool {
  if words[at].to_int() is not some(1..=31) { return is_month(words[at]) }
  [at - 1, at + 1].any(beside => words.get(beside) is some(word) and is_month(word))
}

const months: List<Text> = [
  "january", "february", "march", "april", "may", "june", "july", "august", "september", "october",
  "november", "december",
]

fn is_month(word: Str) -> Bool {
  months.any(month => (word.size == 3 or word.size == month.size) and month.starts_with(word))
}

// Whether some of a description's words, in any order, spell the employer.
pub fn mentions(words: [Text], employer: Payer) -> Bool {
  var spelled_to: List<Int> = [0]
  for at in 0..employer.size {
    if not spelled_to.has(at) { continue }
    for word in words {
      if employer.bytes[at..].starts_with(word) { spelled_to.push_unique(at + word.size) }
    }
  }

  spelled_to.has(employer.size)
}

expect identify("ACME PAYROLL 01/08 ID:99120") == identify("Acme  payroll 12/25")
expect words_of("7-Eleven, Inc.") == ["7", "eleven"]
expect identify("Store 114") != identify("Store 115")
expect identify("1800") != identify("1900")
expect identify("24/7 Fitness") != identify("Fitness")
expect mentions(words_of("DIR DEP JOES DINER"), identify("Joe's Diner LLC"))
expect mentions(words_of("RIVERSIDE, CITY OF"), identify("City of Riverside"))
expect not mentions(words_of("ACMEVILLE TAXI"), identify("Acme"))
expect not mentions(words_of("ACME PAYROLL"), identify("Acme Taxi"))
