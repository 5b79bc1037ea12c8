{
  "income_multiple": 3,
  "savings_months": 12,
  "guarantor_multiple": 5,
  "extra_deposit": { "income_multiple": 2.5, "months": 1 }
}
