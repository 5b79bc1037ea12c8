// What the tests of several modules share.
import format { Flat }
import time { Date }
import ./application { Application, Deposit, Ending, Offer, Papers, Person, Statement, Stub }
import ./bank
import ./income { Income }
import ./letter
import ./money { Usd }
import ./report
import ./savings { Savings }
import ./schedule { Cadence, Frequency }
import ./screening { Decision }
import ./standards { Days, Evidence, ExtraDeposit, Standards }

pub const income_only = Standards { income_multiple: 3 }

pub const every_way = Standards {
  income_multiple: 3,
  savings_months: 12,
  guarantor_multiple: 5,
  extra_deposit: ExtraDeposit { income_multiple: 2.5, months: 2 },
}

pub fn date(text: Str) -> Date { Date.read(text) else panic("a test's date is valid") }

// The day of the review in these tests, a Friday.
pub fn today() -> Date { date("2027-01-08") }

pub fn ago(days: Int) -> Date {
  today().plus_days(-days) else panic("a test's date is valid")
}

pub fn ahead(days: Int) -> Date { ago(-days) }

// Payroll moves a payday that falls on a weekend to the Friday before.
pub fn payday(month: Int, day_of_month: Int) -> Date {
  due = (date("2026-01-01").plus_months(month) else panic("it's in range")).with_day(day_of_month)
  due.plus_days(min(5 - due.weekday(), 0)) else panic("it's in range")
}

pub fn deposit(days_ago: Int, amount: Usd, from: Str) -> Deposit {
  Deposit { date: ago(days_ago), amount, from }
}

pub fn gift(days_ago: Int, amount: Usd, from: Str = "Gift") -> Deposit {
  Deposit { ..deposit(days_ago, amount, from), one_time: true }
}

pub fn transfer(days_ago: Int, amount: Usd, from: Str = "Transfer") -> Deposit {
  Deposit { ..deposit(days_ago, amount, from), transfer: true }
}

pub fn statement(
  number: Str,
  deposits: [Deposit],
  balance: Usd = 0,
  days_ago: Int = 0,
) -> Statement {
  Statement { account_number: number, date: ago(days_ago), balance, deposits }
}

pub fn stub(days_ago: Int, gross: Usd, net: Usd, employer: Str = "Acme Inc.") -> Stub {
  Stub { date: ago(days_ago), gross, net, employer }
}

// By default, these come to $2,600.00 a month. The newest is first, here and among deposits.
pub fn biweekly_stubs(
  count: Size = 3,
  gross: Usd = 1200,
  net: Usd = 900,
  employer: Str = "Acme Inc.",
  days_ago: Int = 0,
) -> List<Stub> {
  List.filled_by(count, n => stub(days_ago + n * 14, gross, net, employer))
}

// With no `from`, they come through a payroll company, which adds a reference to each.
pub fn biweekly_deposits(
  count: Size = 3,
  amount: Usd = 900,
  from: Str? = none,
  days_ago: Int = 0,
) -> List<Deposit> {
  List.filled_by(count, n => deposit(days_ago + n * 14, amount, from else "ADP WAGES 7700{n}"))
}

pub fn monthly_deposits(amount: Usd, from: Str, days_ago: Int = 7) -> List<Deposit> {
  [0, 31, 61].map(days => deposit(days_ago + days, amount, from))
}

pub fn offer(
  payer: Str,
  first_payday: Date,
  frequency: Frequency = :monthly,
  gross: Usd = 1000.01,
) -> Offer {
  Offer { payer, gross, frequency: Cadence(frequency), first_payday }
}

pub fn ending(payer: Str, last_day: Date) -> Ending { Ending { payer, last_day } }

// Someone with three months of stubs.
pub fn salaried(name: Str, monthly: Usd) -> Person {
  Person { name, stubs: [7, 38, 68].map(days => stub(days, monthly, monthly)) }
}

pub fn household(applicants: [Person], rent: Usd = 1400, guarantors: [Person] = []) -> Application {
  Application { date: today(), rent, applicants, guarantors }
}

pub fn letter_for(rules: Standards, given: Application, lists_payments: Bool = false) -> Text {
  letter.write(report.review(rules, given), lists_payments)
}

pub fn income_of(stubs: [Stub], deposits: [Deposit]) -> Income {
  income.assess([Papers { stubs, statements: [statement("1", deposits)] }], today(), Evidence {})
}

pub fn later(date: Date, days: Int) -> Date { date.plus_days(days) else panic("it's in range") }

// Checks the verdict under `income_only`, and returns the letter from "Income" on.
pub fn explain(verdict: Str, application: Application, lists_payments: Bool = false) -> Text {
  text = letter_for(income_only, application, lists_payments)
  expect text.contains("Decision: {verdict}.")
  text[text.find_bytes("Income\n") else panic("each case has an income")..]
}

pub fn explain_decline(application: Application, lists_payments: Bool = false) -> Text {
  explain("decline", application, lists_payments)
}

// Ann has three stubs, two weeks apart, and one account.
pub fn ann_banking(deposits: [Deposit], days_ago: Int = 0, employer: Str = "Acme Inc.") -> Person {
  stubs = biweekly_stubs(3, 1200, 961.18, employer, days_ago)
  Person { name: "Ann", stubs, statements: [statement("1", deposits)] }
}

pub fn with_stubs(stubs: [Stub]) -> Person { Person { name: "Ann", stubs } }

pub fn bonus_stub(days_ago: Int, gross: Usd, net: Usd) -> Stub {
  Stub { ..stub(days_ago, gross, net), bonus: gross }
}

pub fn leads_in(decision: Decision) -> List<Text> {
  decision.leads.map(lead => "{lead.paper} {lead.about}")
}

pub fn savings_of(statements: [Statement], new_money_days: Days = 0) -> Savings {
  rules = Standards { ..income_only, new_money_days }
  savings.add_up(bank.accounts([Papers { statements }]), today(), rules)
}

pub fn out_of_date_in(statements: [Statement]) -> List<Text> {
  savings.out_of_date(bank.accounts([Papers { statements }]), today(), Evidence {})
}

pub fn saved(total: Usd) -> Flat<Savings> { Flat(Savings { total }) }
