# Rental application standards
This is a library, with a small command, for a landlord who wants to treat every application the same way. She writes down her standards once. The program applies them to a household's pay stubs, bank statements, offers, vouchers and guarantors, and answers accept, accept with conditions or decline. Its letter shows the arithmetic, the least that would do in each other way of qualifying, and which papers could make more money count.

It has to judge which money is steady income, and it can be wrong. [LIMITS.md](LIMITS.md) lists the known cases, and what to do about them.

## An example
Save these standards as standards.json.

```json
{ "income_multiple": 3, "savings_months": 12, "guarantor_multiple": 5 }
```

Save this application as application.json.

```json
{
  "date": "2027-01-08",
  "rent": 1400,
  "vouchers": [{ "monthly": 400 }],
  "applicants": [{
    "name": "Ann",
    "stubs": [
      { "employer": "Acme", "date": "2026-12-04", "gross": 1200, "net": 960 },
      { "employer": "Acme", "date": "2026-12-18", "gross": 1200, "net": 960 },
      { "employer": "Acme", "date": "2026-12-31", "gross": 1200, "net": 960 }
    ],
    "statements": [{
      "account_number": "4471",
      "date": "2027-01-05",
      "balance": 1800,
      "deposits": [
        { "from": "ADP WAGES", "date": "2026-12-18", "amount": 960 },
        { "from": "Holiday gift", "date": "2026-12-24", "amount": 300, "one_time": true },
        { "from": "ADP WAGES", "date": "2026-12-31", "amount": 960 }
      ]
    }]
  }]
}
```

Then build the command and run it.

```sh
stet build
tmp/main standards.json application.json
```

It prints this letter. Ann's two deposits of $960 are the pay on her stubs, so they don't count again.

```text
Application of Ann, reviewed on 2027-01-08

Decision: decline. Income falls short, and nothing else shown makes up for it.

The test
  The rent is $1,400.00 a month.
  Vouchers of $400.00 leave $1,000.00 to pay.
  The standards ask for an income of 3 times that: $3,000.00 a month.
  The household's steady income is $2,600.00 a month.
  That is $400.00 short.
  Covering it for 12 months takes savings of $4,800.00, and $1,800.00 was shown.

Income
  Acme: $2,600.00 a month.
    Paid every two weeks: $3,600.00 over 3 paydays.
  Holiday gift: $300.00 isn't counted, because it's one-time money.

Any one of these would be enough
  Stubs or deposits that show another $250.00 a month of steady income.
  A voucher that pays another $83.34 of the rent each month.
  Bank statements that show another $3,000.00 of savings.
  A guarantor who signs, and shows a steady income of $5,000.00 a month.
```

Add `--payments` to see each payment and what it was matched to, or `--json` to get the whole report as JSON. The application may be `-`, for standard input. The command exits with 0 for any verdict, and with 2 for input that it can't use. [samples/](samples/) has a larger household, with two applicants and a guarantor.

## Writing your standards
The *share* is the rent that's left after vouchers. Only `income_multiple` is required, and a way of qualifying that you leave out isn't offered.

| Field | The household qualifies if | Verdict |
|-|-|-|
| `income_multiple` | its steady monthly income is this many times the share | accept |
| `savings_months` | its savings cover the shortfall in income for this many months | accept |
| `guarantor_multiple` | one guarantor earns this many times the share | accept, if that guarantor signs |
| `extra_deposit` | its income is this record's lower `income_multiple` times the share | accept, if it pays `months` of the share as an extra deposit |

For example, `"extra_deposit": { "income_multiple": 2.5, "months": 1 }` takes a household that earns two and a half times its share, for one more month's deposit.

Three more fields are numbers of days, from 0 to 1000.

| Field | Default | Meaning |
|-|-|-|
| `must_last_days` | 0 | Income and vouchers have to last through the *cutoff*, this many days after the lease starts. |
| `offer_days` | offers don't count | An offer's first payday may be this many days after the lease starts. |
| `new_money_days` | 0 | One-time money is left out of savings until it's this many days old. |

An optional `evidence` record says what it takes to show an income.

| Field | Default | Meaning |
|-|-|-|
| `review_months` | 6 | Older payments are left out. |
| `min_paydays` | 3 | A payer has to have paid on this many days. |
| `irregular_months` | 3 | Pay with no schedule has to come in this many different months. |
| `grace_days` | 10 | How overdue the next payday or monthly statement may be. |
| `late_deposit_days` | 10 | How long after its stub a paycheck may be deposited. It's at least 4. |

## Writing an application
Dates are written as 2027-01-08. Amounts are dollars and cents, up to a billion.

| Record | It needs | It may also have |
|-|-|-|
| The application | `date`, `rent`, `applicants` | `lease_start`, `vouchers`, `guarantors` |
| A voucher | `monthly` | `expires` |
| An applicant or a guarantor | `name` | `stubs`, `statements`, `offers`, `endings` |
| A stub | `employer`, `date`, `gross`, `net` | `bonus` |
| A statement | `account_number`, `date`, `balance` | `deposits` |
| A deposit | `from`, `date`, `amount` | `one_time`, `transfer`, `not_wages` |
| An offer | `payer`, `gross`, `frequency`, `first_payday` | |
| An ending | `payer`, `last_day` | |

- The application's `date` is the day of the review. `lease_start` is that day by default, and can't be earlier.
- A stub's `bonus` is the part of its gross that won't come again.
- Set a deposit's `one_time` to `true` if it's a gift, a loan or a refund, and its `transfer` if it's the household's own money. Mark a gift `one_time` where it arrives, and `transfer` where it's moved to.
- Set `not_wages` if a deposit is other income that happens to equal someone's net pay, or that could be taken for part of it.
- Name a payer in the same words each time, and use the words on the papers.
- List a joint account under each of its holders, guarantors too, with the same number. It still counts once. List each stub, voucher and award just once.
- An offer is a job offer or a benefit award. Its `gross` is that of one payday, and its `frequency` is `weekly`, `biweekly`, `semimonthly` or `monthly`. An ending says when a job or a benefit stops. A person may have one of each from a payer.

That's enough to use the program. The next section explains its answers, and [NOTES.md](NOTES.md) has the finest points.

## The finer rules

### Names
Account numbers are compared by their letters and digits, in either case. In a payer's name, case, spacing, punctuation, dates such as 1/8 and the forms Inc., Corp., Co., LLC and Ltd. don't matter, and "Co-op" is "Coop". LLP, PLLC, PC, LP and PLC don't matter at the end of a longer name, with or without periods.

A deposit's payer also loses any English month, whole or as its first three letters, and a number from 1 to 31 beside it, unless nothing else is there. Employers on stubs, offers and endings keep such words, and a deposit can still mention "May Trucking".

### Matching stubs to deposits
Pay counts at its gross if it has a stub. Income that's shown only by deposits isn't grossed up. A deposit of a stub's net pay is that pay, if it comes from two days before the stub to `late_deposit_days` after. The employer's other deposits join the same job, but the job counts by its stubs alone if that gives more.

After that, each unmarked deposit that's left, oldest first, looks for two unmatched stubs whose net pay adds up to it to the cent. They may be from any of the applicants' jobs, or from one guarantor's. The deposit has to be near enough to the newer stub for an exact match, and the older stub may be up to 31 days before the newer. Of several pairs, it takes the oldest. That's an exact match for both, and each shows as deposited at its own net pay.

If none of a job's stubs matches to the cent, the program makes a cautious *guess*. Each stub, oldest first, looks at the unmarked deposits that no job accounts for, in its owner's accounts, from two days before it to four days after. It takes them largest first and then earliest, and skips any that would bring it above its net pay. A payer that's taken is then that employer. Unless the household is accepted outright, "Papers that could help" ends with a line for each such payer. The JSON calls those lines *leads*, and this one is `not_wages`.

A bonus may be marked on both its stub and its deposit, and the letter then lists both. A stub that's all bonus takes no other deposit if one that's marked `one_time` equals its net pay, and is near enough for an exact match.

### How often someone is paid
One payer's payments on one day make a *payday*. Pay is weekly, every two weeks, twice a month, monthly or irregular, and a skipped payday counts as zero. Irregular pay is averaged over the months since its first payment, counted back from the review. If all of a job's paydays are twice a month or every two weeks, and its stubs alone look like the other, the stubs count at the job's frequency.

An early payday can make pay look more frequent, with some of it skipped. So if the schedule that best fits the paydays, without the odd ones, skips some, they count as monthly if every gap is 18 to 45 days, and as every two weeks if every gap is 9 to 20. None is then skipped.

Pay has stopped if its next payday is more than `grace_days` overdue. Just for this, a stub has its deposit's date, if that's later.

### Odd payments
A payday is *odd* if it brings under half, or over one and a half times, the median payday. Of two middle paydays, the median is the larger. For any payer, and for a job's stubs alone, the odd paydays are one-time money in full if all of these are true:
- There are just one or two of them.
- The others, at least three and at least `min_paydays`, keep a schedule with none skipped.
- All the paydays together fit no schedule, or one with at least twice as many paydays a year.

The others then give the frequency, the income and whether the pay has stopped. The letter calls that money "out of the ordinary".

One or two odd paydays before or after all the others are *strays*, and are one-time money too, if the pay would have counted as stopped in between. The others have to be at least three and keep a schedule, though they may skip paydays. So a refund neither restarts a job, or the offer that it began with, nor backdates a new one.

### Benefits and other income
A payer's deposits that join no job are one income in accounts that have the same holders, and otherwise two. But if those under review in one account all come before those in another, they're one income as long as some applicant handed in both. So a pension can move to or from a joint account.

If such a payer keeps no unbroken schedule, even without one or two odd paydays, its paydays are dealt alternately into two sets. If each keeps an unbroken monthly schedule, with at least three paydays and at least `min_paydays`, they're two benefits. The earlier is listed first, and each is judged as usual.

### An account that a guarantor shares
If a holder's stubs show that a deposit is their pay, it counts only for them. A deposit that joins nobody's job counts for the guarantor, and not for the household, unless each guarantor who handed in the account marks it `transfer` on their own copy. Its reason in the JSON is `shared_account`, and its payer gets the `stubs` lead. The balance is still the household's savings.

### Offers and endings
The *sources* of an offer or an ending are that person's job with that employer, and each income that's no job, is in an account that they handed in, and has a deposit that's from that payer or mentions it. Neither affects matching.

A voucher that expires before the cutoff doesn't count, and gets the renewal lead. An ending before the cutoff ends its sources, which count for nothing and get no leads. That includes those that a guarantor or the household would count in a shared account. It also ends that person's offer from that payer, unless the first payday is after the last day. So a raise is an ending and a later offer. The letter reports an ending that has no source in its person's income, and no offer that starts by its last day.

An offer counts at its gross times its paydays a year over 12, rounded down, unless one of these applies. The first is its status.

| Status | Why it doesn't count |
|-|-|
| `not_allowed` | The standards have no `offer_days`. |
| `ended` | Its own ending is before the cutoff. |
| `paid` | One of its sources is steady, and counts instead. |
| `too_late` | Its first payday is more than `offer_days` after `lease_start`. |
| `overdue` | The review is more than `grace_days` after its first payday, and its sources' payments, if any, have stopped at its frequency. |

A counted offer's sources get no leads, and an overdue offer gets `recent_payment`. If the standards take offers, an applicant's job with too few paydays and no offer gets the lead `offer`. In the JSON, an ended source's finding is `ended`, and an income has `offers` and `unmatched_endings` unless they're empty.

### Savings
Each of the applicants' accounts counts at its latest balance, if that's recent. Savings are the sum of those, less moved money and new money. The savings that the letter asks for also make up any overdraft, and any new money that's more than the accounts hold.

Balances may be from different days, so money that was moved can be in two of them. Each deposit that any applicant marks `transfer` is taken, oldest first, if its account's balance is recent and no earlier than it. It's added to the *moved money*, which never goes above the sum of the positive, recent balances that are dated before that deposit. Moved money comes off first, and overdrafts and new money apply after that.

A deposit on the applicants' statements is *new money* if all of these are true:
- It's marked `one_time`, and not `transfer`. A mark on any applicant's copy holds, and a guarantor's copy has no say.
- It's dated fewer than `new_money_days` days before the review, even if that's outside the months under review.
- Its account's latest balance is recent enough to count, and the deposit is dated no later than that balance.

Money moves between accounts, so new money comes off the household's savings as a whole, down to $0.00. The letter gives the new and the moved money after the savings that are left. In the JSON, `savings` is what's left, and `new_money` and `moved_money` are there unless they're zero.

## Using the library
`screening.decide` returns a decision. `report.review` adds the names, and `letter.write` puts that in words. None of them reads a file or a clock. A module beside them can call them like this.

```stet
import json
import ./application { Application }
import ./screening
import ./standards { Standards }

pub fn is_declined(application_json: Str) -> Bool {
  application = json.decode_strict<Application>(application_json)
  screening.decide(Standards { income_multiple: 3 }, application).verdict is :decline
}
```

## What's proved
These hold for every call that returns. Three gaps run through them:
- Whether two spellings mean one payer or one account is only tested. If one is taken for two, its money can count twice, or past its ending.
- "Counts once" is proved within one income: the household's, or one guarantor's. Keeping a payment from counting for both is only tested.
- Which deposit is whose pay is only tested. If a stub is given someone else's deposit of the same amount, its own can count as well.

**The decision**
- Renaming applicants or guarantors, or reordering the applicants, changes nothing in the decision.
- `new_money_days` changes no income, for the household or a guarantor.
- Just the vouchers that last through the cutoff come off the rent, and the income test uses only what's left. A household whose vouchers cover the rent is accepted.
- Income and savings are worked out from all of the applicants' papers. A guarantor's papers can affect that income only if they share an account. The best guarantor is the one who earns the most, and one who shares no account is credited with the income that they'd have if they applied alone.
- Given those figures, the verdict is the one that the standards give, and more income, savings or vouchers, or a better guarantor, never makes it worse. An extra deposit in the conditions is `months` times the share.
- The report says that a guarantor qualifies just if their own income meets the standards. The conditions offer a guarantor's signature just if one qualifies, and a household that has one is never declined.
- Each alternative's amount, once it's in the figures, gets at least the verdict that it promises, and a cent less doesn't. The savings that are asked for also make up any overdraft, and any new money that's more than the accounts hold. Every way to a better verdict that the standards allow is offered, except an extra deposit for an income that wouldn't need one.

**Papers that repeat**
- Statements with one account number make one account. Deposits with one date and amount count as often as on the statement that shows the most of them. The account has such a deposit with a mark just if some statement does.
- One person's stubs with the same employer, date, gross and net count once, with the largest bonus. No other stub is lost.

**Savings**
- Savings are the sum of each account's latest balance, if that's recent, less the moved money and the new money, and never less than nothing.
- An account has a transfer of some day and amount just if one of its statements marks it, and its balance is recent and no earlier. None counts more often than one statement shows it.
- Given a list of transfers and the balances, all of the transfers are moved money unless the positive balances before one of them run out, and no more is taken than those hold. That it's given every account's transfers, oldest first, is only tested.
- Once an account's statements are merged, its new money is just the deposits that meet the three conditions under "Savings".
- A deposit comes off at most once, however many statements show it, if its account has no other of that amount on that day. If it has, no more come off than one statement shows, but that can be more than were marked.
- A deposit that any applicant marks `one_time`, and that meets the other two conditions, does come off, unless one of that amount and day in its account is marked `transfer`.

**From payments to an income**
- The deposits that an income lists, in its sources or set aside, add up to those in the accounts, to the cent. The gross pay that it lists adds up to the stubs'.
- A stub, and a deposit of its net pay from two days before it to `late_deposit_days` after, never count as two payments. The exceptions are a stub whose own deposits already add up to its net pay, and a date and amount that's marked `not_wages`.
- Nor does a deposit of two stubs' net pay count beside them, if its date fits the rule for two checks. The exceptions are the same. If the two have the same date and net pay, that's proved of matching, but not of the final income.
- In an account that a guarantor shares, the household keeps a deposit that joins no job only if each such guarantor marks one of its date and amount `transfer`. The step that sets these aside is proved to do that, and to leave other accounts alone. That it's given every such deposit and guarantor is only tested.
- The money that's set aside as `bonus`, `one_time` or `transfer` adds up to just what was marked so, and the sources have no more than the rest. Sources have only payments in the months under review, and nothing in those months is set aside as outside them.
- The income is the sum of its steady sources and its counted offers. A steady source's total and its one-time money add up to its payments, or to its stubs if it goes by those alone. Its monthly figure is that total, averaged over the periods that it reports, at its frequency, and rounded down.
- If a source's paydays, as they're dated and without strays, fit twice a month best, it's never found to be paid every two weeks, nor the reverse.
- An exact match adds up to the stub's net pay. It's from two days before the stub to `late_deposit_days` after, or up to 31 days more for one of two checks.
- A guess takes only deposits from two days before the stub to four days after, and stops at the stub's net pay. But a payer that it takes is then the employer, whose other deposits in those days can bring the stub above its net pay.

**What's starting or ending**

These assume that each source is labeled with the right job or deposits, which is only tested.
- An offer never counts while one of its sources in that income does, for a household or a guarantor.
- No source counts if an ending before the cutoff applies to it, from its own people or from someone who's found to share their accounts. No offer counts if its person's ending from that payer is before the cutoff, and not before its first payday.
- No other source is changed, and no payment is moved.
- Each offer that's handed in is listed, and no other, at its gross times its paydays a year over 12, rounded down. It counts just if none of the five reasons applies.

## What's only tested
The proofs follow the money, and stop at the judgments about it. Those are tested with examples, and most of them on generated households too.
- The tests check which spellings mean one payer or one account, and which job or source a deposit joins, if any. They check that an income is the same wherever it moves among one applicant's accounts, in either order of the papers.
- They check which of several equal deposits a stub takes, which of them another statement repeats, and so how many of them are new money. They also check that a bonus whose deposit is marked takes no other.
- They check that split, partial or mistyped deposits are found. If one isn't, it counts beside its stub, even if that stub is a bonus. So "a payment counts once" is proved of a deposit of the whole net pay, and is otherwise tested on households whose real pay is known.
- They check that marked money never counts twice in savings, by moving a known sum among three accounts.
- They check which deposits are whose in an account that a guarantor shares, and that sharing one changes nobody's pay. They check that a deposit on no job doesn't count for both the household and a guarantor, though LIMITS.md gives a case in which it does.
- They check whether a payer is one source or two, whether a source is steady or has stopped, how often it pays and over how many periods, and which unmarked money is one-time. Odd payments, strays, early paydays and the bank's delay are tried on generated calendars.
- They check that a source is labeled with the right job or deposits, that everyone who shares an account is found, and when a deposit mentions a payer. They check an offer's paydays a year, whether its payments are recent, which reason or last day is shown, and which endings are reported.
- They compare three things with slow, plain models: savings, incomes with offers and endings, and which two checks a deposit takes.
- They check the papers that could help, the letter and the JSON.

Overflow, and the range of each amount and setting, are checked at run time.

To run the proofs and then the tests, use `stet prove` and `stet test --scripts`. The tests in src/ are filed by subject, as in strays.tests or two_checks.tests. limits.tests holds many of the known wrong answers as they are today.
