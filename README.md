# Rental application standards
A library, with a small command, that applies a landlord's written standards to a household's pay stubs, bank statements, vouchers and guarantors. It answers accept, accept with conditions or decline. It shows its arithmetic, the least that would do in each other way of qualifying, and which papers could make more money count.

    stet build
    tmp/main samples/standards.json samples/application.json

Add `--payments` to see each payment and what it was matched to, or `--json` for the whole report. The application may be `-`, for standard input. The command exits with 0 for any verdict, and with 2 for input that it can't use.

## Standards
The *share* is the rent that's left after vouchers. Only `income_multiple` is required, and a way of qualifying that's left out isn't offered.

| Field | The household qualifies if | Verdict |
|-|-|-|
| `income_multiple` | its steady monthly income is this many times the share | accept |
| `savings_months` | its savings cover the shortfall in income for this many months | accept |
| `guarantor_multiple` | one guarantor earns this many times the share | accept, if that guarantor signs |
| `extra_deposit` | its income is this record's lower `income_multiple` times the share | accept, if it pays `months` of the share as an extra deposit |

An optional `evidence` record says what it takes to show an income.

| Field | Default | Meaning |
|-|-|-|
| `review_months` | 6 | Older payments are left out. |
| `min_paydays` | 3 | A payer has to have paid on this many days. |
| `irregular_months` | 3 | Pay with no schedule has to come in this many different months. |
| `grace_days` | 10 | How overdue the next payday or monthly statement may be. |
| `late_deposit_days` | 10 | How long after its stub a paycheck may be deposited. It's at least 4. |

## Applications
See [samples/application.json](samples/application.json). Amounts are dollars and cents, up to a billion.
- `date` is the day of the review.
- A stub's `bonus` is the part of its gross that won't come again.
- Statements with the same `account_number` are of one account, so give different accounts different numbers.
- Mark a deposit `one_time` if it's a gift, a loan or a refund, and `transfer` if it's the household's own money. Regular transfers that aren't marked look like income.
- Mark it `not_wages` if it's other income that happens to equal someone's net pay.

## The library
`screening.decide` returns a decision. `report.review` adds the names, and `letter.write` puts that in words. None of them reads a file or a clock. In a module beside them:

```stet
import json
import ./application { Application }
import ./screening
import ./standards { Standards }

pub fn is_declined(application_json: Str) -> Bool {
  application = json.decode_strict<Application>(application_json)
  screening.decide(Standards { income_multiple: 3 }, application).verdict is :decline
}
```

## What's proved
These hold for every call that returns.
- Renaming applicants or guarantors, or reordering the applicants, changes nothing in the decision.
- Every unexpired voucher comes off the rent, and the income test uses only what's left. A household whose vouchers cover the rent is accepted.
- Given the figures for income, savings and the best guarantor, the verdict is the one in the table above, and higher figures never make it worse.
- Each alternative's amount, once it's in those figures, gets at least the verdict that it promises, and a cent less doesn't. Every way to a better verdict that the standards allow is offered, except an extra deposit for an income that wouldn't need one.
- Exact matching neither loses nor doubles a cent of the deposits. What it gives to a stub is near the stub's date and adds up to its net pay. It never leaves over both a stub and a deposit of that net pay near that date.

## What's only tested
Getting from the papers to the figures is otherwise only tested: merging statements, dropping repeated stubs, finding split or mistyped deposits, recognizing frequencies, setting one-time money aside, and adding up income and savings. So "a payment counts once" is proved of exact matching, and tested from end to end on generated households whose real pay is known. The size of an extra deposit, the papers that could help, the letter and the JSON are tested too. Overflow is checked at run time.
