// The landlord's written standards, which are the same for every application.
import json { Json }

// How many times the household's share of the rent a monthly income has to be.
pub type Multiple = Decimal(2) where 0.01 <= it <= 1000

pub type Months = Int where 1 <= it <= 1200

// A way to qualify that's left out isn't offered.
pub data Standards {
  income_multiple: Multiple,
  savings_months: Months? = none,  // Savings have to cover the income shortfall for this long.
  guarantor_multiple: Multiple? = none,
  extra_deposit: ExtraDeposit? = none,
}

// A lower income will do, if the household adds this many months of its share to its security
// deposit.
pub data ExtraDeposit { income_multiple: Multiple, months: Months }

pub Standards is Json
