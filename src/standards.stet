// The landlord's written standards, which are the same for every application.
import json { Json }

// How many times the household's share of the rent a monthly income has to be.
pub type Multiple = Decimal(2) where 0.01 <= it <= 1000

pub type Months = Int where 1 <= it <= 1200

pub type Days = Int where 0 <= it <= 1000

// A way to qualify that's left out isn't offered.
pub data Standards {
  income_multiple: Multiple,
  savings_months: Months? = none,  // Savings have to cover the income shortfall for this long.
  new_money_days: Days = 0,        // One-time money is savings only once it's this old.
  guarantor_multiple: Multiple? = none,
  extra_deposit: ExtraDeposit? = none,
  must_last_days: Days = 0,  // How far into the lease income and vouchers have to last.
  offer_days: Days? = none,  // How far into the lease an offer may first pay.
  evidence: Evidence = Evidence {},
}

// A lower income will do, if the household adds this many months of its share to its security
// deposit.
pub data ExtraDeposit { income_multiple: Multiple, months: Months }

// A single payment can't show that an income is steady.
pub type Repeats = Int where it >= 2

// A check that's handed out on a Friday may not reach the bank until Tuesday.
pub type LateDays = Int where it >= 4

// What it takes to show an income.
pub data Evidence {
  review_months: Months = 6,  // Older payments are left out.
  min_paydays: Repeats = 3,
  irregular_months: Repeats = 3,  // Pay with no schedule has to come in this many different months.
  grace_days: Size = 10,  // How overdue the next payday or statement may be.
  late_deposit_days: LateDays = 10,  // How long after its stub a paycheck may be deposited.
} where irregular_months <= review_months, "irregular_months can't be more than review_months"

pub Standards is Json { omits_defaults = true }
