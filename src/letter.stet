// Explains a decision in plain words.
import printf
import time { Date }
import ./affordability { Conditions }
import ./alternatives { Alternative }
import ./earnings { Payment }
import ./income { Income, Reason, Source }
import ./leads { Lead }
import ./lease { Terms }
import ./money { Usd, dollars }
import ./offers { JudgedOffer }
import ./report { Report }
import ./savings { Savings }
import ./standards { Evidence, Standards }
import ./steady { Average }

// With `lists_payments`, each source of income is followed by its payments and what shows them.
pub fn write(report: Report, lists_payments: Bool = false) -> Text {
  decision = report.decision
  terms = report.terms()
  var sections: List<List<Text>> = [
    ["Application of {report.applicants.join(", ")}, reviewed on {report.date}"],
    verdict_lines(report),
    test_lines(report),
    section("Income", income_lines(decision.income, terms, lists_payments)),
  ]

  for guarantor in report.guarantors {
    title =
      "Guarantor {guarantor.name}: steady income of {dollars(guarantor.income.monthly)} a month"
    sections.push([title] + indented(income_lines(guarantor.income, terms, lists_payments)))
  }

  offers = decision.alternatives.map(offer => alternative_line(offer, report))
  outcome = if decision.verdict is :decline { "be enough" } else { "lift the conditions" }
  sections.push(section("Any one of these would {outcome}", offers))
  sections.push(
    section("Papers that could help", decision.leads.map(lead => lead_line(lead, report)))
  )
  sections.retain(lines => not lines.is_empty())

  // Names and payers are the applicants' own text, which mustn't be able to forge a line.
  sections
    .map(lines => lines.map(line => printf.replace_control_chars(line) + "\n").join(""))
    .join("\n")
}

fn section(title: Text, lines: [Text]) -> List<Text> {
  if lines.is_empty() { [] } else { [title] + indented(lines) }
}

fn indented(lines: [Text]) -> List<Text> { lines.map(line => "  {line}") }

fn verdict_lines(report: Report) -> List<Text> {
  match report.decision.verdict {
    :accept(how) if how.uses_savings => [
      "Decision: accept. Savings make up for the shortfall in income.",
    ]
    :accept(_) => ["Decision: accept. The income test is met."]
    :accept_with_conditions(conditions) => section(
      "Decision: accept with conditions. Income falls short, so meet any one of these:",
      condition_lines(conditions, report),
    )
    :decline => ["Decision: decline. Income falls short, and nothing else shown makes up for it."]
  }
}

fn condition_lines(conditions: Conditions, report: Report) -> List<Text> {
  var lines = List<Text>()
  for guarantor in report.guarantors {
    if guarantor.qualifies { lines.push("{guarantor.name} signs as guarantor.") }
  }

  if conditions.extra_deposit is some(amount) {
    lines.push("The household pays an extra deposit of {dollars(amount)}.")
  }

  lines
}

fn test_lines(report: Report) -> List<Text> {
  decision = report.decision
  figures = decision.figures
  multiple = report.standards.income_multiple.text().without_trailing_zeros()
  terms = report.terms()
  var lines = List<Text>()
  if terms.is_before_cutoff(report.date) {
    cutoff = terms.day_words(report.standards.must_last_days)
    lines.push("Income and vouchers have to last through {cutoff}.")
  }

  lines.push("The rent is {dollars(figures.rent)} a month.")
  if figures.vouchers > 0 {
    lines.push("Vouchers of {dollars(figures.vouchers)} leave {dollars(decision.share)} to pay.")
  }

  lines.push(
    "The standards ask for an income of {multiple} times that: {dollars(decision.required_income)} a month."
  )
  lines.push("The household's steady income is {dollars(figures.income)} a month.")
  shortfall = decision.required_income - figures.income
  if shortfall > 0 {
    lines.push("That is {dollars(shortfall)} short.")
    lines += savings_lines(shortfall, figures.savings.value, report.standards)
  }

  section("The test", lines)
}

fn savings_lines(shortfall: Usd, saved: Savings, rules: Standards) -> List<Text> {
  months = rules.savings_months else return []
  var lines: List<Text> = [
    "Covering it for {months.with_noun("month", "months")} takes savings of {dollars(shortfall * months)}, "
      + "and {dollars(saved.total)} was shown.",
  ]

  if saved.new_money > 0 {
    days = rules.new_money_days.with_noun("day", "days")
    lines.push("That leaves out {dollars(saved.new_money)} of one-time money from the last {days}.")
  }

  if saved.moved_money > 0 {
    lines.push("Transfers of {dollars(saved.moved_money)} may be in two balances, and count once.")
  }

  if saved.overdraft > 0 {
    lines.push("An overdraft of {dollars(saved.overdraft)} has to be made up first.")
  }

  lines
}

fn income_lines(income: Income, terms: Terms, lists_payments: Bool) -> List<Text> {
  var lines = List<Text>()
  for source in income.sources {
    lines += source_lines(source, terms.standards.evidence)
    if lists_payments { lines += indented(source.payments.map(payment_line)) }
  }

  for offer in income.offers { lines += offer_lines(offer, terms) }
  for ending in income.unmatched_endings {
    lines.push("{ending.payer}: its ending on {known(ending.last_day)} matches no income.")
  }

  for (payer, reason), items in income.set_aside.group_by(item => (item.payer, item.reason)) {
    amount = dollars(items.sum(item => item.amount))
    lines.push("{payer}: {amount} isn't counted, because {reason_words(reason)}.")
  }

  lines
}

fn known<T>(take detail: T?) -> T { detail else panic("only the JSON leaves this out") }

fn source_lines(source: Source, rules: Evidence) -> List<Text> {
  why = match source.finding {
    :steady(average) => return section(
      "{source.payer}: {dollars(average.monthly)} a month.",
      average_lines(average, source.by_stubs_alone),
    )
    :too_few_paydays => "it came on fewer than {rules.min_paydays} days"
    :too_few_months => "it's irregular, and came in fewer than {rules.irregular_months} months"
    :stopped => "it seems to have stopped"
    :ended => "its last day is {known(source.last_day)}"
  }

  amount = dollars(source.payments.sum(payment => payment.amount))
  ["{source.payer}: {amount} isn't counted, because {why}."]
}

fn offer_lines(judged: JudgedOffer, terms: Terms) -> List<Text> {
  offer = known(judged.offer)
  monthly = "{dollars(judged.monthly)} a month"
  why = match judged.status {
    :counted => return section("{offer.payer}: {monthly}.", [
      "Offered {dollars(offer.gross)} {offer.frequency.frequency().words}, from {offer.first_payday}.",
    ])
    :not_allowed => "the standards don't take offers"
    :ended => "its last day is {known(judged.last_day)}"
    :paid => "its payments count instead"
    :too_late => {
      days = terms.standards.offer_days else panic("the standards take offers")
      "its first payday is after {terms.day_words(days)}"
    }
    :overdue => "its pay is overdue"
  }

  ["{offer.payer}: an offer of {monthly} isn't counted, because {why}."]
}

fn average_lines(average: Average, by_stubs_alone: Bool) -> List<Text> {
  total = dollars(average.total)
  var lines: List<Text> = [
    match average.frequency {
      some(frequency) => "Paid {frequency.words}: {total} over {average.periods} paydays."
      none => "Paid irregularly: {total} over {average.periods} months."
    },
  ]

  if average.unpaid_periods > 0 {
    lines.push("No pay was shown for {average.unpaid_periods} of those.")
  }

  if average.one_time > 0 {
    lines.push(
      "Another {dollars(average.one_time)} is out of the ordinary, and is taken as one-time money."
    )
  }

  if by_stubs_alone {
    lines.push("This goes by the stubs. Adding the other deposits would give less.")
  }

  lines
}

fn payment_line(payment: Payment) -> Text {
  start = "{payment.date}  {dollars(payment.amount)}"
  net = payment.stub_net else return "{start}  deposit"
  deposited = payment.deposited else return "{start}  stub"
  difference = if deposited == net { "" } else { ", though its net pay is {dollars(net)}" }
  "{start}  stub, deposited as {dollars(deposited)}{difference}"
}

table reason_words(reason: Reason) -> Str {
  :bonus          => "it's a bonus"
  :one_time       => "it's one-time money"
  :transfer       => "it's a transfer"
  :outside_review => "it's dated outside the months under review"
  :unclear_job    => "it could belong to more than one of the jobs"
  :no_gross_pay   => "its stub shows no gross pay"
  :someone_elses  => "it's the pay of someone else who shares the account"
  :shared_account => "it may belong to a guarantor who shares the account"
}

fn alternative_line(offer: Alternative, report: Report) -> Text {
  amount = dollars(offer.amount)
  match offer.way {
    :more_income => "Stubs or deposits that show another {amount} a month of steady income."
    :more_vouchers => "A voucher that pays another {amount} of the rent each month."
    :more_savings => "Bank statements that show another {amount} of savings."
    :guarantor => "A guarantor who signs, and shows a steady income of {amount} a month."
    :more_income_and_deposit => {
      terms = report.standards.extra_deposit else panic("only what the standards allow is offered")
      deposit = dollars(report.decision.figures.deposit_for(terms))
      "Another {amount} a month of steady income, with an extra deposit of {deposit}."
    }
  }
}

fn lead_line(lead: Lead, report: Report) -> Text {
  rules = report.standards.evidence
  about = lead.about
  match lead.paper {
    :more_paydays => "{about}: stubs or deposits for at least {rules.min_paydays} paydays."
    :more_months => "{about}: stubs or deposits from at least {rules.irregular_months} months."
    :recent_payment => "{about}: the latest stubs or deposits."
    :missing_payments => "{about}: any stubs or deposits that are missing."
    :stubs => "{about}: stubs or benefit statements, so that the gross amount can count."
    :offer => "{about}: an offer that gives its pay and first payday."
    :recent_statement => "Account {about}: a recent statement, so that its balance can count."
    :voucher_renewal => {
      last = Date.read(about) else panic("this lead is about a day")
      "A renewal of the voucher that {if last < report.date { "expired" } else { "expires" }} on {last}."
    }
    :not_wages => "{about}: proof that it's other income, if it isn't the pay on a stub."
  }
}
