// Money that is moved between accounts counts once in savings.
import ./application { Application, Deposit, Person }
import ./money { Usd }
import ./samples { deposit, gift, household, letter_for, statement, stub, today, transfer }
import ./screening
import ./standards { Standards }

const with_savings = Standards { income_multiple: 3, savings_months: 12 }

test "money that's moved between two statements' dates counts once" {
  statements = [
    statement("1", [], 20_000, 8),
    statement("2", [transfer(4, 20_000, "From checking")], 20_000, 1),
  ]
  expect letter_for(with_savings, household([Person { name: "Ann", statements }], rent: 1000))
    == """
      Application of Ann, reviewed on 2027-01-08

      Decision: decline. Income falls short, and nothing else shown makes up for it.

      The test
        The rent is $1,000.00 a month.
        The standards ask for an income of 3 times that: $3,000.00 a month.
        The household's steady income is $0.00 a month.
        That is $3,000.00 short.
        Covering it for 12 months takes savings of $36,000.00, and $20,000.00 was shown.
        Transfers of $20,000.00 may be in two balances, and count once.

      Income
        From checking: $20,000.00 isn't counted, because it's a transfer.

      Any one of these would be enough
        Stubs or deposits that show another $1,333.34 a month of steady income.
        A voucher that pays another $444.45 of the rent each month.
        Bank statements that show another $16,000.00 of savings.

      """
}

test "a new loan isn't savings once it's moved" {
  statements = [
    statement("1", [gift(11, 51_000, "Loan")], 51_000, 8),
    statement("2", [transfer(4, 51_000, "From checking")], 51_000, 1),
  ]
  rules = Standards { ..with_savings, new_money_days: 60 }
  expect letter_for(rules, household([Person { name: "Ann", statements }], rent: 1000)) == """
    Application of Ann, reviewed on 2027-01-08

    Decision: decline. Income falls short, and nothing else shown makes up for it.

    The test
      The rent is $1,000.00 a month.
      The standards ask for an income of 3 times that: $3,000.00 a month.
      The household's steady income is $0.00 a month.
      That is $3,000.00 short.
      Covering it for 12 months takes savings of $36,000.00, and $0.00 was shown.
      That leaves out $51,000.00 of one-time money from the last 60 days.
      Transfers of $51,000.00 may be in two balances, and count once.

    Income
      Loan: $51,000.00 isn't counted, because it's one-time money.
      From checking: $51,000.00 isn't counted, because it's a transfer.

    Any one of these would be enough
      Stubs or deposits that show another $3,000.00 a month of steady income.
      A voucher that pays another $1,000.00 of the rent each month.
      Bank statements that show another $36,000.00 of savings.

    """
}

test "a transfer comes off only as far as two balances could hold it, whoever marks it" {
  ann = Person {
    name: "Ann",
    stubs: [36, 22, 8].map(days => stub(days, 1200, 900, "Acme")),
    statements: [
      statement("1", [], 1000.50, 19),
      statement("2", [transfer(19, 700), transfer(17, 3000), transfer(6, 400)], 8000, 8),
      statement("3", [deposit(4, 2500, "Transfer")], 9000, 1),
      statement("4", [], 50_000, 68),
      statement("5", [], -200, 24),
    ],
  }

  bo = Person { name: "Bo", statements: [statement("3", [transfer(4, 2500)], 9000, 1)] }
  expect letter_for(with_savings, household([ann, bo])) == """
    Application of Ann, Bo, reviewed on 2027-01-08

    Decision: decline. Income falls short, and nothing else shown makes up for it.

    The test
      The rent is $1,400.00 a month.
      The standards ask for an income of 3 times that: $4,200.00 a month.
      The household's steady income is $2,600.00 a month.
      That is $1,600.00 short.
      Covering it for 12 months takes savings of $19,200.00, and $14,300.00 was shown.
      Transfers of $3,500.50 may be in two balances, and count once.

    Income
      Acme: $2,600.00 a month.
        Paid every two weeks: $3,600.00 over 3 paydays.
      Transfer: $6,600.00 isn't counted, because it's a transfer.

    Any one of these would be enough
      Stubs or deposits that show another $408.34 a month of steady income.
      A voucher that pays another $136.12 of the rent each month.
      Bank statements that show another $4,900.00 of savings.

    Papers that could help
      Account 4: a recent statement, so that its balance can count.

    """
}

test "moved money comes off before an overdraft and new money, and its line is between theirs" {
  statements = [statement("1", [gift(9, 50)], 1000, 8), statement("2", [transfer(4, 1000)], -200)]
  rules = Standards { ..with_savings, new_money_days: 60 }
  expect letter_for(rules, household([Person { name: "Ann", statements }], rent: 1000)).contains(
    "  That leaves out $50.00 of one-time money from the last 60 days.\n"
      + "  Transfers of $1,000.00 may be in two balances, and count once.\n"
      + "  An overdraft of $200.00 has to be made up first.\n"
  )
}

// A household's money goes around three accounts, and none comes in or is spent.
type Which = Int where 0 <= it <= 2
type Age = Int where 0 <= it <= 4
type Thousands = Int where 0 <= it <= 3

data Move { age: Age, from: Which, to: Which, thousands: Thousands }
data Holding { thousands: Thousands, statement_age: Age, is_bos: Bool }

// Each statement has its account's balance at the end of its day, and even the later deposits.
fn savers(holdings: [Holding], moves: [Move]) -> List<Person> {
  var held = holdings.map(each => Usd(1000 * each.thousands))
  var shown = copy held, deposits = List.filled(holdings.size, List<Deposit>())
  for move in moves.sorted_by(each => -each.age) {
    amount = min(Usd(1000 * move.thousands), held[move.from])
    if amount == 0 or move.from == move.to { continue }
    held[move.from] -= amount
    held[move.to] += amount
    deposits[move.to].push(transfer(move.age, amount))
    for at, holding in holdings {
      if holding.statement_age <= move.age { shown[at] = held[at] }
    }
  }

  var people: List<Person> = [Person { name: "Ann" }, Person { name: "Bo" }]
  for at, holding in holdings {
    people[if holding.is_bos { 1 } else { 0 }].statements.push(
      statement("{at}", deposits[at], shown[at], holding.statement_age)
    )
  }

  people
}

fn household_savings(applicants: [Person]) -> Usd {
  application = Application { date: today(), rent: 1000, applicants }
  screening.decide(with_savings, application).figures.savings.value.total
}

test "savings are never more than a household has, however its money is moved" (
  holdings: [Holding; 3],
  moves: [Move; 6],
) {
  real = Usd(1000 * holdings.sum(each => each.thousands))
  people = savers(holdings, moves)
  expect household_savings(people) <= real

  reversed =
    people.reversed().map(person => Person { ..person, statements: person.statements.reversed() })
  expect household_savings(reversed) == household_savings(people)

  // Statements of one day show all of it.
  statement_age = holdings[0].statement_age
  expect household_savings(savers(holdings.map(each => Holding { ..each, statement_age }), moves))
    == real
}
