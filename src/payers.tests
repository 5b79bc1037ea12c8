type Word = acme | wal | mart | joe | s | j | eleven

const gaps: List<Text> = [
  "",
  " ",
  "  ",
  "-",
  ".",
  ". ",
  ", ",
  "'",
  "’",
  " & ",
  "*",
  "\u{a0}",
  "\u{200b}",
]

const legal_forms: List<Text> = [
  "",
  " Inc",
  ", Inc.",
  ",Inc",
  " Incorporated",
  " Limited",
  " LLC",
  " L.L.C.",
  ",L.L.C",
  "\u{a0}Co.",
]

fn spell(name: [(Word, u8)]) -> Text {
  name.map(((word, gap)) => "{gaps[Int(gap) % gaps.size]}{word.name}").join("")
}

fn plainly(name: [(Word, u8)]) -> Text { name.map(((word, _)) => word.name).join(" ") }

test "a name is one payer, and a deposit mentions it, however it's spaced or punctuated" (
  name: [(Word, u8); 3],
) {
  for form in legal_forms {
    typed = spell(name).upper_ascii() + form
    expect identify(typed) == identify(plainly(name))
    expect identify(typed) != identify("{plainly(name)} Foods")
    expect mentions(words_of("DIR DEP {typed}"), identify(spell(name)))
    expect mentions(words_of("{plainly(name)} PAYROLL"), identify(typed))
  }
}

// These are legal forms only at the end of a name.
type Closing = llp | pllc | pc | lp | plc

fn Closing.spellings(self) -> List<Text> {
  letters = @name.upper_ascii().char_list().map(c => "{c}")
  [letters.join(""), letters.join("."), letters.join(".") + "."]
}

test "a legal form at the end of a name changes no payer, and one elsewhere is part of it" (
  name: [(Word, u8); 2],
  form: Closing,
) {
  plain = identify(plainly(name))
  for spelled in form.spellings() {
    for gap in [" ", ", ", "\u{a0}"] {
      typed = spell(name) + gap + spelled
      expect identify(typed) == plain and identify("{typed}, Inc.") == plain
      expect ["", " 1/8", " DEC 3", " ID:99120"].all(
        added => identify_on_deposit(typed + added) == plain
      )
      expect mentions(words_of("{plainly(name)} PAYROLL"), identify(typed))
    }

    expect identify("{spelled} {plainly(name)}") == form.name + plain
    expect identify(spelled) == form.name and identify("The {spelled} Co.") == form.name
    expect mentions(words_of("DIR DEP {spelled}"), form.name)
  }
}

test "a co-op is one payer, however it's spaced or punctuated" {
  typed = "Food Co{gaps[each(0..gaps.size)]}op"
  expect identify(typed) == "foodcoop" and identify_on_deposit("{typed} Market") == "foodcoopmarket"
  expect mentions(words_of("{typed} PAYROLL"), "foodcoop")
}

test identify {
  "Elm Dental P. C."    => "elmdental"
  "Elm Dental,P.L.L.C." => "elmdental"
  "Elm Dental PC, LLP"  => "elmdental"
  "1-800-Flowers, L.P." => "flowers"
  "1800 LLP"            => "1800"
  "LP ID:99120"         => "lp"
  "Fund I, L.P."        => "fundi"
  "Project H.E.L.P."    => "projecthelp"
  "Yelp"                => "yelp"
  "Best PC Repair"      => "bestpcrepair"
  "Acme Co. Optical"    => "acmeoptical"
}

type Month = Int where 1 <= it <= 12
type Day = Int where 1 <= it <= 31

test "no date in figures changes a payer" (name: [(Word, u8); 2], month: Month, day: Day) {
  padded = "{month.zero_pad(2)}{day.zero_pad(2)}"
  for date in [
    " {month}/{day}",
    " {month}/{day}/27",
    "\u{a0}{padded}",
    "-2027{padded}",
    " ID:{padded}",
  ] {
    expect identify(plainly(name).replace(" ", "") + date) == identify(spell(name))
  }
}

test identify_on_deposit {
  "PENSION 1 dec 31"    => "pension"
  "PENSION 0 DEC 32"    => "pension032"
  "LOCAL 12 FUND DEC"   => "local12fund"
  "MAYFIELD DECOR SEPT" => "mayfielddecorsept"
  "April"               => "april"
  "June 5, Inc."        => "june5"
}

test "an employer keeps a month in its name, and a deposit can mention it" {
  expect identify("May Trucking") != identify("June Trucking")
  expect mentions(words_of("MAY TRUCKING DEC 3"), identify("May Trucking"))
  expect not mentions(words_of("ACE TRUCKING"), identify("May Trucking"))
}
