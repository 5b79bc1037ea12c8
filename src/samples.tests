// What the tests of several modules share.
import ./standards { ExtraDeposit, Standards }

pub const income_only = Standards { income_multiple: 3 }

pub const every_way = Standards {
  income_multiple: 3,
  savings_months: 12,
  guarantor_multiple: 5,
  extra_deposit: ExtraDeposit { income_multiple: 2.5, months: 2 },
}
