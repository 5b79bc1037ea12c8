# Rental application standards
A library, with a small command, that applies a landlord's written standards to a household's pay stubs, bank statements, offers, vouchers and guarantors. It answers accept, accept with conditions or decline. It shows its arithmetic, the least that would do in each other way of qualifying, and which papers could make more money count.

    stet build
    tmp/main samples/standards.json samples/application.json

Add `--payments` to see each payment and what it was matched to, or `--json` for the whole report. The application may be `-`, for standard input. The command exits with 0 for any verdict, and with 2 for input that it can't use.

## Standards
The *share* is the rent that's left after vouchers. Only `income_multiple` is required, and a way of qualifying that's left out isn't offered.

| Field | The household qualifies if | Verdict |
|-|-|-|
| `income_multiple` | its steady monthly income is this many times the share | accept |
| `savings_months` | its savings cover the shortfall in income for this many months | accept |
| `guarantor_multiple` | one guarantor earns this many times the share | accept, if that guarantor signs |
| `extra_deposit` | its income is this record's lower `income_multiple` times the share | accept, if it pays `months` of the share as an extra deposit |

Two more fields, each from 0 to 1000, look ahead to the lease.

| Field | Default | Meaning |
|-|-|-|
| `must_last_days` | 0 | Income and vouchers have to last through the *cutoff*, this many days after the lease starts. |
| `offer_days` | offers don't count | An offer's first payday may be this many days after the lease starts. |

`new_money_days`, also from 0 to 1000, leaves one-time money out of savings until it's that many days old. It's 0 by default.

An optional `evidence` record says what it takes to show an income.

| Field | Default | Meaning |
|-|-|-|
| `review_months` | 6 | Older payments are left out. |
| `min_paydays` | 3 | A payer has to have paid on this many days. |
| `irregular_months` | 3 | Pay with no schedule has to come in this many different months. |
| `grace_days` | 10 | How overdue the next payday or monthly statement may be. |
| `late_deposit_days` | 10 | How long after its stub a paycheck may be deposited. It's at least 4. |

## Applications
See [samples/application.json](samples/application.json). Amounts are dollars and cents, up to a billion.
- `date` is the day of the review. `lease_start` is that day by default, and can't be earlier.
- A stub's `bonus` is the part of its gross that won't come again.
- Statements with the same `account_number` are of one account, so give different accounts different numbers. Only its letters and digits are compared, in either case, so "\*\*\*\*1234" and "XXXX1234" are two accounts, and that money counts twice.
- Stubs that are listed under two applicants count twice, and so does a voucher that's listed twice. Neither gets a warning.
- Name a payer in the same words each time. Case, spacing, punctuation, dates such as 1/8 and the forms Inc., Corp., Co., LLC and Ltd. don't matter, and "Co-op" is "Coop". Other words do, so stubs that are handed in under both "Acme" and "Acme Stores" count twice. "Café" and "CAFE" are two payers too, and so are "1-800-Flowers" and "1 800 Flowers". Dates such as 3-12, 3.12 and (3/12) split one.
- LLP, PLLC, PC, LP and PLC don't matter at the end of a longer name, with or without periods. So "Gamer PC" is taken for "Gamer". Other forms, such as P.A., still split a payer, and so do "Smith LLP Payroll" beside "Smith Payroll", and "Co-operative" beside "Cooperative".
- Nor does an English month in a deposit's payer, whole or as its first three letters, or a number from 1 to 31 beside it, unless nothing else is there. So deposits from "April Lee" and "June Lee" are one payer's, while "SEPT", "DEC3" and "3RD" still split one. Employers on stubs keep such words, and a deposit can still mention "May Trucking".
- Income that's shown only by deposits isn't grossed up, and a balance counts as it stands, less any moved or new money.
- List a joint account under each of its holders, guarantors too. It still counts once. If a holder's stubs show that a deposit is their pay, it counts only for them.
- Mark a deposit `one_time` if it's a gift, a loan or a refund, and `transfer` if it's the household's own money. Regular transfers that aren't marked look like income.
- Mark it `not_wages` if it's other income that happens to equal someone's net pay, or that could be taken for part of it.

## Moved money
Balances may be from different days, so money that was moved can be in two of them. Each deposit that any applicant marks `transfer` is taken, oldest first, if its account's balance is recent and no earlier than it. It's added to the *moved money*, which never goes above the sum of the positive, recent balances that are dated before that deposit. Moved money comes off the balances, and overdrafts and new money apply after that. The letter gives it with the savings. In the JSON, the figures have `moved_money` unless it's zero.

A transfer doesn't say where it came from. So it comes off any earlier balance, even if it left an account that has a later statement or wasn't handed in, or was withdrawn before that balance. Money still counts twice if it isn't marked, or if it arrives by the day of a balance that it hasn't yet left. Statements that all have one date need no allowance.

## New money
A deposit on the applicants' statements is *new money* if all of these are true:
- It's marked `one_time`, and not `transfer`. A mark on any applicant's copy holds, and a guarantor's copy has no say.
- It's dated fewer than `new_money_days` days before the review, even if that's outside the months under review.
- Its account's latest balance is recent enough to count, and the deposit is dated no later than that balance.

Money moves between accounts, so new money comes off the household's savings as a whole, down to $0.00. If it's more than the accounts hold, the savings that are asked for make up the difference too, which the letter doesn't explain. The letter gives it after the savings that are left. In the JSON, `savings` is what's left, and the figures have `new_money` unless it's zero. No income changes.

**Money that isn't marked still counts** as savings, however new or large it is. So does a loan that was moved in as a `transfer`, from an account that wasn't handed in, has no recent statement, or has none from after the loan came. So does one that only a guarantor's copy marks. Mark a gift `one_time` where it arrives and `transfer` where it's moved to, or it comes off for each. If a day has two equal deposits, word and mark them the same on every statement, or both may be taken for new money, or neither. A one-time check that was spent still comes off older savings.

## Income that's starting or ending
Any applicant or guarantor may list `offers`, for job offers and benefit awards, and `endings`. They may have one of each from a payer, compared as employers are.

    "offers": [{ "payer": "Bolt", "gross": 650, "frequency": "weekly", "first_payday": "2027-01-22" }],
    "endings": [{ "payer": "Acme", "last_day": "2027-01-15" }]

The frequency is `weekly`, `biweekly`, `semimonthly` or `monthly`. An offer's or ending's *sources* are that person's job with that employer, and each source that's no job, is in an account that they handed in, and has a deposit that's from that payer or mentions it. Neither affects matching.

A voucher that expires before the cutoff doesn't count, and gets the renewal lead. An ending before the cutoff ends its sources, which count for nothing and get no leads. That includes those that a guarantor or the household would count in a shared account. It also ends that person's offer from that payer, unless the first payday is after the last day. So a raise is an ending and a later offer. An ending with no source in its person's income, and no offer that starts by its last day, is reported.

An offer counts at its gross times its paydays a year over 12, rounded down, unless one of these applies. The first is its status.

| Status | Why it doesn't count |
|-|-|
| `not_allowed` | The standards have no `offer_days`. |
| `ended` | Its own ending is before the cutoff. |
| `paid` | One of its sources is steady, and counts instead. |
| `too_late` | Its first payday is more than `offer_days` after `lease_start`. |
| `overdue` | The review is more than `grace_days` after its first payday, and its sources' payments, if any, have stopped at its frequency. |

A counted offer's sources get no leads, and an overdue offer gets `recent_payment`. If the standards take offers, an applicant's job with too few paydays and no offer gets the lead `offer`. In the JSON, an ended source's finding is `ended`, and an income has `offers` and `unmatched_endings` unless they're empty.

These go by the payer's name, so they have limits:
- If the stubs or the bank name a payer differently, as with "Social Security" and "SSA TREAS 310", those payments aren't its source. They keep counting, even beside its offer, or the offer looks overdue. An ending is then reported, but an offer isn't, so use the words on the papers.
- An ending that matches a job's only stub can leave its older deposits counting, if they're from "ADP" and that stub took none. It isn't reported.
- A short name, such as "State", takes every source that's no job and mentions it.
- Deposits that have joined a job, even by a guess, go by that job's employer and earner alone. Marking them `not_wages` frees them.
- Nothing tells whose a benefit is in an account that two people share. One holder's ending ends every source there from that payer, and one applicant's benefit makes the other's offer `paid`. An award that two applicants both list counts twice.
- An offer is judged by the sources of its own income. So an applicant's new award can count while that payer's deposits, in a shared account, count for a guarantor.

And they go by their dates alone:
- An old job and the offer that replaces it both count, unless `must_last_days` reaches past the old one's last day.
- An offer counts though a few stubs show much less, and though its ending is before its first payday, as with a short job. That ending is then said to match no income.

## Two checks in one deposit
After exact matching, each unmarked deposit that's left, oldest first, looks for two unmatched stubs whose net pay adds up to it to the cent. They may be from any of the applicants' jobs, or from one guarantor's. The deposit has to come from two days before the newer stub to `late_deposit_days` after, and the older stub may be up to 31 days before the newer. Of several pairs, it takes the oldest. That's an exact match for both, and each shows as deposited at its own net pay.

It doesn't find three checks in one deposit, two with cash added or taken back, or two of which one has no stub or was matched to another deposit. That last can happen by mistake, if equal weekly checks are banked late, some alone and some in twos. Such a deposit can count a second time. Other income that happens to equal two checks is taken for them, unless it's marked `not_wages`. So is a paycheck with no stub, if two bonuses with no deposits add up to it.

## Pay that's only partly deposited
A deposit that equals a nearby stub's net pay is that pay. If none of a job's stubs matches deposits to the cent, the program makes a cautious guess:
- Each of its stubs, oldest first, looks at the unmarked deposits that no job accounts for, in the accounts that its owner handed in, from two days before it to four days after.
- It takes them as its pay, largest first and then earliest, and skips any that would bring its deposits above its net pay.
- A payer that's taken is that employer, so its other deposits join the job.

The guess can be wrong. Other income that arrives near a payday may be taken for pay, and that payer's other deposits then count as the job's paydays. That usually understates income, but it can also give a new job enough paydays to count, or restart one that has stopped. Marking them `not_wages` undoes that. So unless the household is accepted outright, "Papers that could help" ends with a line for each payer that was taken. In the JSON, that lead's paper is `not_wages`. Support checks that share "MOBILE DEPOSIT" with paychecks likewise join the job, with no such lead, unless they're marked.

The guess can also miss. Unless its payer is already known to be the employer, a deposit of pay counts a second time if:
- another of the job's stubs, even a small bonus, matches to the cent, so that there's no guess
- it's in an account that the stub's owner didn't hand in
- it's more than the net pay, as when three checks are banked together, or than what's left of it after larger deposits
- another job accounts for it, as when two jobs pay into one account through the same payroll company, and only one matches to the cent

Part of a check that's banked outside those days is a payment of its own, and so is a whole one that's banked later than `late_deposit_days`. So is one that's deposited three days early, and a job counts twice if its statement, under another name, ends before its first stub. `--payments` shows what each stub was given.

## Income that changes accounts
A payer's deposits that join no job are one income in accounts that have the same holders, and otherwise two. But if those under review in one account all come before those in another, they're one income as long as some applicant handed in both. So a pension can move to or from a joint account.

It's still split if the two accounts' deposits overlap, even by a day, as when the other holder is already paid there by that payer. Each part can then count, or neither. And nothing tells whose a deposit is, so one person's income that stops is joined to another's that begins later in their joint account. One such deposit can join both holders' incomes from that payer, which are then judged as "Two benefits from one payer" says, and end together.

## An account that a guarantor shares
If an applicant and a guarantor both hand in an account, a deposit there that joins nobody's job isn't the household's income, unless each such guarantor marks it `transfer` on their own copy. Its reason in the JSON is `shared_account`, and its payer gets the `stubs` lead. It still counts for the guarantor, and the balance is still the household's savings.

So an applicant's own pension there counts only once it has stubs or that mark. Some money can still count for two people:
- A deposit that joins no job counts for each of two guarantors who share the account.
- A job's deposit also counts for a guarantor if its earner didn't hand the account in, or if the guarantor's statements mark or word it so that it no longer looks like that pay.

And some can count for the wrong one:
- If they have the same net pay, an applicant's stubs can take the guarantor's deposits, and her own then count again.
- His pay joins her job if it has the same payer or wording and he has no stubs, even if he marks it `one_time`. Marked `not_wages`, it counts for both.
- If one marks the other's paychecks `transfer`, part of her pay can count for him, or his pension can be taken for her pay. So can it if her pay matched in another applicant's account. It then counts for nobody, and gets no lead.
- Deposits that only she marks `one_time` or `transfer` can be his steady income, and his later statement doesn't change her savings.

## How often someone is paid
A job counts by its stubs alone if that gives more than its stubs and deposits together. But if all its paydays are read as twice a month or as every two weeks, and the stubs alone look like the other, they count at the job's frequency.

An early payday can make pay look more frequent, with some of it skipped. So if the schedule that best fits the paydays, without the odd ones, skips some, they count as monthly if every gap is 18 to 45 days, and as every two weeks if every gap is 9 to 20. None is then skipped. Pay that really did skip one can have such gaps, and then counts for less. Pay twice a month can have them too, and then counts 8% more. Paydays that fit no schedule at all are still irregular, which can give more or less than the real pay, and an early payday can still keep two benefits from being told apart.

Pay has stopped if its next payday is more than `grace_days` overdue. Just for this, a stub has its deposit's date, if that's later. So equal weekly checks may all be matched as a week late, and still not seem to have stopped. A check that was banked late also keeps a job that has ended counting for that much longer. And pay seems to have stopped if its statement just ends, even one that's recent enough for savings.

Irregular pay's months are counted back from the review's day, and not by the calendar. So three full calendar months can be averaged over four, and payments in three can count as two, or the reverse.

Three paydays are enough, but so few can still be misread. Pay twice a month can fall about 14 days apart, and is then read as every two weeks, which is 8% more. Mixing stubs' dates with a slower bank's can do that too, or the reverse: three Friday stubs and four Monday deposits give $2,400.00 for $2,600.00. That gets rarer with more paydays, though it can happen with eight, so ask for a longer statement or raise `min_paydays`.

## Two benefits from one payer
If a payer is no job, and keeps no unbroken schedule even without one or two odd paydays, its paydays are dealt alternately into two sets. If each keeps an unbroken monthly schedule, with at least three paydays and at least `min_paydays`, they're two sources. The earlier comes first, and each is judged as usual.

Two benefits stay one income if together they keep an unbroken schedule, such as twice a month. They also do if a missing or an extra payment upsets the deal, or if they fall on one day in some months, and that income can be too high, too low or nothing. Marking an extra payment `one_time` cures it. Three benefits aren't told apart, and broken pay with odd payments can happen to deal into two.

## Odd payments
One payer's payments on one day make a payday. It's *odd* if it brings under half, or over one and a half times, the median payday. Of two middle paydays, the median is the larger. For any payer, and for a job's stubs alone, the odd paydays are one-time money, in full, if:
- there are just one or two of them
- the others, at least three and at least `min_paydays`, keep a schedule with none skipped
- all the paydays together fit no schedule, or one with at least twice as many paydays a year

The others then give the frequency, the income and whether the pay has stopped. The letter calls that money "out of the ordinary".

One or two odd paydays before or after all the others are *strays*, and are one-time money too, if the pay would have counted as stopped in between. The others have to be at least three and keep a schedule, though they may skip paydays. So a refund neither restarts a job, or the offer that it began with, nor backdates a new one. An odd payment can still restart irregular pay, or pay with just two paydays under review, and so can a third stray, or two beside other odd paydays. One that comes before the pay has stopped can keep it counting for longer. And a real first check is a stray if it's odd and follows such a gap, as after unpaid leave.

Real paychecks can be odd too: weekly pay of $600, $250, $600, $280 and $600 counts as $1,300.00 a month, every two weeks.

Three odd payments, two on one day that together aren't odd, an extra check near the usual size, or one that lands about when a payday is due can still mislead the program. Marking them cures that: give a stub's `bonus`, or mark a deposit `one_time` if it has no stub. A stub takes the earliest deposit of its net pay, which can also put two equal payments on one day.

A bonus may be marked on both its stub and its deposit, and the letter then lists both. A stub that's all bonus takes no other deposit if one that's marked `one_time` equals its net pay, and is near enough for an exact match. But of two equal bonuses with one marked deposit, the second can still match its own to the cent. If the marked deposit is split, a cent off or too late, or the stub is only partly bonus, the stub can still take a nearby paycheck.

A job with stubs for only some paydays has two more limits, and showing every stub cures both:
- Stubs count at gross and deposits at net, so regular pay can itself be odd if less than two thirds of it is deposited.
- An extra stub with no deposit of its own takes its employer's unmatched deposits from two days before it to four days after. A payday can then look skipped. Marking all of the stub as `bonus` prevents that if the paycheck is more than the stub, and equals another that the job deposited.

## The library
`screening.decide` returns a decision. `report.review` adds the names, and `letter.write` puts that in words. None of them reads a file or a clock. Don't give `letter.write` a report that was read back from JSON: it can panic if there are offers or endings, and gives the wrong cutoff for a later `lease_start`. In a module beside them:

```stet
import json
import ./application { Application }
import ./screening
import ./standards { Standards }

pub fn is_declined(application_json: Str) -> Bool {
  application = json.decode_strict<Application>(application_json)
  screening.decide(Standards { income_multiple: 3 }, application).verdict is :decline
}
```

## What's proved
These hold for every call that returns. Three gaps run through them:
- Whether two spellings mean one payer or one account is only tested. If one is taken for two, its money can count twice, or past its ending.
- "Counts once" is proved within one income: the household's, or one guarantor's. Keeping a payment from counting for both is only tested.
- Which deposit is whose pay is only tested. If a stub is given someone else's deposit of the same amount, its own can count as well.

**The decision**
- Renaming applicants or guarantors, or reordering the applicants, changes nothing in the decision.
- `new_money_days` changes no income, for the household or a guarantor.
- Just the vouchers that last through the cutoff come off the rent, and the income test uses only what's left. A household whose vouchers cover the rent is accepted.
- Income and savings are worked out, as below, from all of the applicants' papers. A guarantor's papers can affect that income only if they share an account. The best guarantor is the one who earns the most, and one who shares no account is credited with the income that they'd have if they applied alone.
- Given those figures, the verdict is the one in the table above, and more income, savings or vouchers, or a better guarantor, never makes it worse. An extra deposit in the conditions is `months` times the share.
- The report says that a guarantor qualifies just if their own income meets the standards. The conditions offer a guarantor's signature just if one qualifies, and a household that has one is never declined.
- Each alternative's amount, once it's in the figures, gets at least the verdict that it promises, and a cent less doesn't. The savings that are asked for also make up any overdraft, and any new money that's more than the accounts hold. Every way to a better verdict that the standards allow is offered, except an extra deposit for an income that wouldn't need one.

**Papers that repeat**
- Statements with one account number make one account. Deposits with one date and amount count as often as on the statement that shows the most of them. The account has such a deposit with a mark just if some statement does.
- One person's stubs with the same employer, date, gross and net count once, with the largest bonus. No other stub is lost.

**Savings**
- Savings are the sum of each account's latest balance, if that's recent, less the moved money and the new money, and never less than nothing.
- An account has a transfer of some day and amount just if one of its statements marks it, and its balance is recent and no earlier. None counts more often than one statement shows it.
- Given a list of transfers and the balances, all of the transfers are moved money unless the positive balances before one of them run out, and no more is taken than those hold. That it's given every account's transfers, oldest first, is only tested.
- Once an account's statements are merged, its new money is just the deposits that meet the three conditions above.
- A deposit comes off at most once, however many statements show it, if its account has no other of that amount on that day. If it has, no more come off than one statement shows, but that can be more than were marked.
- A deposit that any applicant marks `one_time`, and that meets the other two conditions, does come off, unless one of that amount and day in its account is marked `transfer`.

**From payments to an income**
- The deposits that an income lists, in its sources or set aside, add up to those in the accounts, to the cent. The gross pay that it lists adds up to the stubs'.
- A stub, and a deposit of its net pay from two days before it to `late_deposit_days` after, never count as two payments. The exceptions are a stub whose own deposits already add up to its net pay, and a date and amount that's marked `not_wages`.
- Nor does a deposit of two stubs' net pay count beside them, if its date fits "Two checks in one deposit". The exceptions are the same. If the two have the same date and net pay, that's proved of matching, but not of the final income.
- In an account that a guarantor shares, the household keeps a deposit that joins no job only if each such guarantor marks one of its date and amount `transfer`. The step that sets these aside is proved to do that, and to leave other accounts alone. That it's given every such deposit and guarantor is only tested.
- The money that's set aside as `bonus`, `one_time` or `transfer` adds up to just what was marked so, and the sources have no more than the rest. Sources have only payments in the months under review, and nothing in those months is set aside as outside them.
- The income is the sum of its steady sources and its counted offers. A steady source's total and its one-time money add up to its payments, or to its stubs if it goes by those alone. Its monthly figure is that total, averaged over the periods that it reports, at its frequency, and rounded down.
- If a source's paydays, as they're dated and without strays, fit twice a month best, it's never found to be paid every two weeks, nor the reverse.
- An exact match adds up to the stub's net pay. It's from two days before the stub to `late_deposit_days` after, or up to 31 days more for one of two checks.
- A guess takes only deposits from two days before the stub to four days after, and stops at the stub's net pay. But a payer that it takes is then the employer, whose other deposits in those days can bring the stub above its net pay.

**What's starting or ending**

These assume that each source is labeled with the right job or deposits, which is only tested.
- An offer never counts while one of its sources in that income does, for a household or a guarantor.
- No source counts if an ending before the cutoff applies to it, from its own people or from someone who's found to share their accounts. No offer counts if its person's ending from that payer is before the cutoff, and not before its first payday.
- No other source is changed, and no payment is moved.
- Each offer that's handed in is listed, and no other, at its gross times its paydays a year over 12, rounded down. It counts just if none of the five reasons applies.

## What's only tested
The proofs follow the money, and stop at the judgments about it. These are only tested:
- Which spellings mean one payer or one account, and which job or source a deposit joins, if any. That an income is the same wherever it moves among one applicant's accounts, in either order of the papers, is tested on generated households.
- Which of several equal deposits a stub takes, and which of them another statement repeats, and so how many of them are new money. Savings are tested against a slow model. That a deposit takes the oldest pair of checks is tested against a slow model.
- That marked money never counts twice in savings, which is tested by moving a known sum among three accounts.
- That a bonus whose deposit is marked takes no other.
- Which deposits are whose, in an account that a guarantor shares. That sharing one changes nobody's pay is tested on generated households. So is that a deposit on no job never counts for both the household and a guarantor, even among equal deposits.
- Finding split, partial or mistyped deposits. If one isn't found, it counts beside its stub, even if that stub is a bonus. So "a payment counts once" is proved of a deposit of the whole net pay, and otherwise tested on generated households whose real pay is known.
- Whether a payer is one source or two, whether a source is steady at all or has stopped, how often it pays and over how many periods, and which unmarked money is one-time. That odd payments between paydays change no income is tested on generated calendars of each frequency, and so is allowing for the bank's delay, that an early payday doesn't look like a skipped one, and that a stray neither restarts nor changes an income.
- Whether a source is labeled with the right job or deposits, whether everyone who shares an account is found, and when a deposit mentions a payer. Also an offer's paydays a year, whether its payments are recent, which reason or last day is shown, and which endings are reported. Incomes with offers and endings are tested against a slow model.
- The papers that could help, the letter and the JSON.

The sections above give known cases in which an income or the savings are wrong. Tests hold many of them at today's answers, in src/limits.tests and at the end of src/outlook.tests.

Overflow, and the limits on each amount and setting, are checked at run time.
