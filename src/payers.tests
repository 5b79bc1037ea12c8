// Which spellings mean one payer.
import ./application { Person }
import ./samples {
  ago, ann_banking, biweekly_deposits, biweekly_stubs, deposit, ending, explain, household,
  income_of, income_only, letter_for, offer, stub,
}
import ./standards { Standards }

type Word = acme | wal | mart | joe | s | j | eleven

const gaps: List<Text> = [
  "",
  " ",
  "  ",
  "-",
  ".",
  ". ",
  ", ",
  "'",
  "’",
  " & ",
  "*",
  "\u{a0}",
  "\u{200b}",
]

const legal_forms: List<Text> = [
  "",
  " Inc",
  ", Inc.",
  ",Inc",
  " Incorporated",
  " Limited",
  " LLC",
  " L.L.C.",
  ",L.L.C",
  "\u{a0}Co.",
]

fn spell(name: [(Word, u8)]) -> Text {
  name.map(((word, gap)) => "{gaps[Int(gap) % gaps.size]}{word.name}").join("")
}

fn plainly(name: [(Word, u8)]) -> Text { name.map(((word, _)) => word.name).join(" ") }

test "a name is one payer, and a deposit mentions it, however it's spaced or punctuated" (
  name: [(Word, u8); 3],
) {
  for form in legal_forms {
    typed = spell(name).upper_ascii() + form
    expect identify(typed) == identify(plainly(name))
    expect identify(typed) != identify("{plainly(name)} Foods")
    expect mentions(words_of("DIR DEP {typed}"), identify(spell(name)))
    expect mentions(words_of("{plainly(name)} PAYROLL"), identify(typed))
  }
}

// These are legal forms only at the end of a name.
type Closing = llp | pllc | pc | lp | plc

fn Closing.spellings(self) -> List<Text> {
  letters = @name.upper_ascii().char_list().map(c => "{c}")
  [letters.join(""), letters.join("."), letters.join(".") + "."]
}

test "a legal form at the end of a name changes no payer, and one elsewhere is part of it" (
  name: [(Word, u8); 2],
  form: Closing,
) {
  plain = identify(plainly(name))
  for spelled in form.spellings() {
    for gap in [" ", ", ", "\u{a0}"] {
      typed = spell(name) + gap + spelled
      expect identify(typed) == plain and identify("{typed}, Inc.") == plain
      expect ["", " 1/8", " DEC 3", " ID:99120"].all(
        added => identify_on_deposit(typed + added) == plain
      )
      expect mentions(words_of("{plainly(name)} PAYROLL"), identify(typed))
    }

    expect identify("{spelled} {plainly(name)}") == form.name + plain
    expect identify(spelled) == form.name and identify("The {spelled} Co.") == form.name
    expect mentions(words_of("DIR DEP {spelled}"), form.name)
  }
}

test "a co-op is one payer, however it's spaced or punctuated" {
  typed = "Food Co{gaps[each(0..gaps.size)]}op"
  expect identify(typed) == "foodcoop" and identify_on_deposit("{typed} Market") == "foodcoopmarket"
  expect mentions(words_of("{typed} PAYROLL"), "foodcoop")
}

test identify {
  "Elm Dental P. C."    => "elmdental"
  "Elm Dental,P.L.L.C." => "elmdental"
  "Elm Dental PC, LLP"  => "elmdental"
  "1-800-Flowers, L.P." => "flowers"
  "1800 LLP"            => "1800"
  "LP ID:99120"         => "lp"
  "Fund I, L.P."        => "fundi"
  "Project H.E.L.P."    => "projecthelp"
  "Yelp"                => "yelp"
  "Best PC Repair"      => "bestpcrepair"
  "Acme Co. Optical"    => "acmeoptical"
}

type Month = Int where 1 <= it <= 12
type Day = Int where 1 <= it <= 31

test "no date in figures changes a payer" (name: [(Word, u8); 2], month: Month, day: Day) {
  padded = "{month.zero_pad(2)}{day.zero_pad(2)}"
  for date in [
    " {month}/{day}",
    " {month}/{day}/27",
    "\u{a0}{padded}",
    "-2027{padded}",
    " ID:{padded}",
  ] {
    expect identify(plainly(name).replace(" ", "") + date) == identify(spell(name))
  }
}

test identify_on_deposit {
  "PENSION 1 dec 31"    => "pension"
  "PENSION 0 DEC 32"    => "pension032"
  "LOCAL 12 FUND DEC"   => "local12fund"
  "MAYFIELD DECOR SEPT" => "mayfielddecorsept"
  "April"               => "april"
  "June 5, Inc."        => "june5"
  "April LLP"           => "april"
  "Smith LLP DEC 3"     => "smith"
}

test "an employer keeps a month in its name, and a deposit can mention it" {
  expect identify("May Trucking") != identify("June Trucking")
  expect mentions(words_of("MAY TRUCKING DEC 3"), identify("May Trucking"))
  expect not mentions(words_of("ACE TRUCKING"), identify("May Trucking"))
}

test "a stub counts once if a second copy punctuates its employer differently" {
  (one, other) =
    each(("Acme LLC", "Acme L.L.C."), ("Walmart", "Wal-Mart"), ("Acme Inc.", "Acme\u{a0}Inc."))
  stubs = [0, 14, 28].flat_map(days => [stub(days, 1200, 900, one), stub(days, 1200, 900, other)])
  expect income_of(stubs, []).monthly == 2600
}

test "a date that the bank adds doesn't split an income" {
  wordings = each(
    ["ACME 1/8", "ACME 12/25", "ACME 12/11"],
    ["ACME-20270108", "ACME-20261225", "ACME-20261211"],
  )
  expect income_of([], List.filled_by(3, n => deposit(n * 14, 900, wordings[n]))).monthly == 1950
}

const month_names: List<Text> = [
  "January", "February", "March", "April", "May", "June", "July", "August", "September", "October",
  "November", "December",
]

type Layout = month_only | month_day | day_month | leading | in_full
data Dated { day: Day, is_short: Bool, layout: Layout }

fn Dated.describe(self, payer: Str, month_name: Str) -> Text {
  month = if @is_short { month_name.first_bytes(3).upper_ascii() } else { "{month_name}" }
  match @layout {
    :month_only => "{payer} {month}"
    :month_day => "{payer} {month}. {@day}"
    :day_month => "{payer} {@day.zero_pad(2)}-{month}"
    :leading => "{month} {@day} {payer}"
    :in_full => "{payer} {month} {@day}, 2026"
  }
}

test "no date in words changes an income" (dates: [Dated; 12]) {
  deposits = ["Fund 32", "Fund 33"].flat_map(
    payer => List.filled_by(12, n => deposit(n * 14, 900, dates[n].describe(payer, month_names[n])))
  )
  expect income_of([], deposits).sources.map(source => source.finding.monthly()) == [1950, 1950]
}

test "a month's name doesn't split a pension, or hide an employer" {
  pension = [
    deposit(97, 1500, "STATE PENSION October"),
    deposit(66, 1500, "STATE PENSION NOV"),
    deposit(36, 1500, "STATE PENSION DEC 3"),
    deposit(5, 1500, "STATE PENSION 03 JAN"),
  ]
  applicant = ann_banking(
    pension + biweekly_deposits(3, 1006.18, "MAY TRUCKING PAYROLL"),
    employer: "May Trucking",
  )
  expect explain("accept", household([applicant], rent: 1300)) == """
    Income
      May Trucking: $2,600.00 a month.
        Paid every two weeks: $3,600.00 over 3 paydays.
      STATE PENSION October: $1,500.00 a month.
        Paid every month: $6,000.00 over 4 paydays.

    """
}

test "an offer or an ending finds its job without the legal form or the hyphen" {
  ann = Person {
    name: "Ann",
    stubs: biweekly_stubs(3, 1200, 900, "Smith Jones LLP", days_ago: 8),
    offers: [offer("Smith Jones", ago(8), :biweekly, 1200)],
  }

  bo = Person {
    name: "Bo",
    stubs: biweekly_stubs(3, 1500, 1150, "Elm Dental, P.C.", days_ago: 8),
    endings: [ending("Elm Dental", ago(8))],
  }

  cy = Person {
    name: "Cy",
    stubs: biweekly_stubs(3, 300, 270, "Food Co-op", days_ago: 8),
    offers: [offer("Food Coop", ago(22), :biweekly, 300)],
  }

  rules = Standards { ..income_only, offer_days: 30 }
  expect letter_for(rules, household([ann, bo, cy])) == """
    Application of Ann, Bo, Cy, reviewed on 2027-01-08

    Decision: decline. Income falls short, and nothing else shown makes up for it.

    The test
      The rent is $1,400.00 a month.
      The standards ask for an income of 3 times that: $4,200.00 a month.
      The household's steady income is $3,250.00 a month.
      That is $950.00 short.

    Income
      Food Co-op: $650.00 a month.
        Paid every two weeks: $900.00 over 3 paydays.
      Smith Jones LLP: $2,600.00 a month.
        Paid every two weeks: $3,600.00 over 3 paydays.
      Elm Dental, P.C.: $4,500.00 isn't counted, because its last day is 2026-12-31.
      Food Coop: an offer of $650.00 a month isn't counted, because its payments count instead.
      Smith Jones: an offer of $2,600.00 a month isn't counted, because its payments count instead.

    Any one of these would be enough
      Stubs or deposits that show another $950.00 a month of steady income.
      A voucher that pays another $316.67 of the rent each month.

    """
}
