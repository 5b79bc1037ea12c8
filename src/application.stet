// What a household hands in.
import json { Json }
import time { Date }
import ./lease { Terms }
import ./money { Amount, Usd }
import ./payers
import ./schedule { Cadence }
import ./standards { Standards }

pub data Application {
  date: Date,  // The day of the review, which nothing here takes from a clock.
  lease_start: Date? = none,
  rent: Amount,
  applicants: List<Person>,
  vouchers: List<Voucher> = [],
  guarantors: List<Person> = [],
}
  where applicants.size > 0, "an application needs at least one applicant",
    (lease_start else date) >= date, "lease_start can't be before the review's date"

pub fn Application.terms(self, standards: Standards) -> Terms {
  Terms { today: @date, lease_start: @lease_start else @date, standards }
}

pub data Voucher { monthly: Amount, expires: Date? = none }

pub fn Voucher.ends_too_soon(self, terms: Terms) -> Bool {
  @expires is some(last) and terms.is_before_cutoff(last)
}

pub data Person {
  name: Text,
  stubs: List<Stub> = [],
  statements: List<Statement> = [],
  offers: Offers = [],
  endings: Endings = [],
}

// What one person hands in, without their name.
pub data Papers {
  stubs: List<Stub> = [],
  statements: List<Statement> = [],
  offers: List<Offer> = [],
  endings: List<Ending> = [],
}

pub fn Person.papers(self) -> Papers {
  Papers { stubs: @stubs, statements: @statements, offers: @offers, endings: @endings }
}

// Leaves out what's starting or ending, which has no part in matching.
pub fn Papers.of_payments(self) -> Papers { Papers { stubs: @stubs, statements: @statements } }

pub type Label = Text where not it.is_blank(), "can't be blank"

pub data Stub {
  date: Date,
  gross: Amount,
  net: Amount,
  bonus: Amount = 0,  // The part of the gross that won't come again.
  employer: Label,
} where bonus <= gross, "a stub's bonus can't be more than its gross"

pub fn Stub.is_all_bonus(self) -> Bool { @bonus == @gross }

pub type Balance = Usd where -1_000_000_000 <= it <= 1_000_000_000

// Statements with the same account number are of the same account, whoever hands them in.
pub data Statement {
  date: Date,
  balance: Balance,
  deposits: List<Deposit> = [],
  account_number: Label,
}

pub data Deposit {
  date: Date,
  amount: Amount,
  one_time: Bool = false,   // A gift, a loan, a refund or the like.
  transfer: Bool = false,   // Money that the household already had.
  not_wages: Bool = false,  // Income that's on nobody's stub, even if the amounts happen to agree.
  from: Label,
} where amount > 0, "a deposit has to be more than nothing"

// A job offer or a benefit award. The gross is that of each payday.
pub data Offer { payer: Label, gross: Amount, frequency: Cadence, first_payday: Date }

pub type Offers = List<Offer>
  where are_distinct(it.map(offer => offer.payer)), "can't have two from one payer"

pub data Ending { payer: Label, last_day: Date }

pub type Endings = List<Ending>
  where are_distinct(it.map(ending => ending.payer)), "can't have two from one payer"

fn are_distinct(names: [Label]) -> Bool {
  Set.of(names.map(name => payers.identify(name))).size == names.size
}

pub Application is Json

// Sorting is what makes the order in which things were handed in irrelevant.
Papers is Ordered
Stub is Ordered
Statement is Ordered
Deposit is Ordered
Offer is Ordered
Ending is Ordered
