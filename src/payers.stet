// Tells when two spellings mean the same payer.
import unicode

// The words that identify a payer, in lower case.
pub type Payer = List<Text>

const filler: List<Text> = ["the", "co", "company", "corp", "corporation", "inc", "llc", "ltd"]

// Leaves out punctuation, legal forms, and the dates and reference numbers that banks add, unless
// nothing else is there.
pub fn identify(description: Str) -> Payer {
  folded = unicode.name_key(description)
  var words = List<Text>()
  for piece in folded.words() {
    if piece.bytes.count(c => c.is_digit()) >= 4 { continue }
    joined = piece.replace("'", "").replace("’", "")
    for word in unicode.split_where(joined, unicode.is_punctuation_or_symbol) {
      if not word.is_empty() and not filler.has(word) { words.push(word) }
    }
  }

  if words.is_empty() { [folded] } else { words }
}

pub fn mentions(description: Payer, employer: Payer) -> Bool {
  employer.all(word => description.has(word))
}

expect identify("ACME PAYROLL 01/08 ID:99120") == identify("Acme  payroll 12/25")
expect identify("7-Eleven, Inc.") == ["7", "eleven"]
expect identify("Store 114") != identify("Store 115")
expect identify("1800") != identify("1900")
expect mentions(identify("DIR DEP JOES DINER"), identify("Joe's Diner LLC"))
expect not mentions(identify("ACMEVILLE TAXI"), identify("Acme"))
