# Notes

## Open question
**Should rule 7 hold for two equal deposits, of which just one is marked `transfer`?** Today it doesn't, if they have the same day, amount and wording, and the applicant and the guarantor both mark the one. The other then counts for both of them. We found this while tidying, which was to change no answer, so it stands until the owner decides.

## Rules that must always hold
1. A payment shown on both a stub and a bank statement counts once, to the cent. That holds for a deposit of its whole net pay, from two days before the stub to `late_deposit_days` after. It holds for two checks in one unmarked deposit, if the newer is that near and the older is at most 31 days before it. And it holds for part of a check that shows, unmarked, in its owner's accounts from two days before to four days after. These are the exceptions:
   - The deposit has more in it, such as cash or a third check, or is marked `not_wages`.
   - The stub is also handed in under another name, as with "Acme" and "Acme Stores", or by another applicant, or the account is under two numbers.
   - A guarantor hands in the account, and either the earner doesn't, or the guarantor's copy no longer looks like that pay.
   - The stub takes a guarantor's equal pay in an account that they share, and leaves its own deposit.
   - It's one of two checks, and another deposit has taken one of their stubs.
   - It's part of a check, under a name that isn't known to be the employer's, and the guess misses it. That happens if one of the job's stubs matches to the cent, if larger deposits were taken in its place, or if another job accounts for it. It also counts for a guarantor who shares the account, if its owner marks his paychecks `transfer`.
2. The income test uses only the rent left after a voucher.
3. Names and the order of applicants never affect the decision.
4. One-time money that's marked, or that stands out from a payer's usual pay, isn't taken for steady income. A guarantor's income goes by his own marks alone. Unmarked money is sure to be found in just two cases:
   - One or two odd payments between the paydays of an otherwise steady, even and unbroken income, with at least three paydays, neither raise nor lower it. That fails if regular paydays are odd too, or if an extra stub with no deposit of its own takes a paycheck that has no stub. It also fails if two of them are dated on one day and together aren't odd, if one lands about when a payday is due, or if the income is one of two benefits from one payer.
   - One odd payment never restarts scheduled pay that has stopped, nor its offer. The pay has to have three paydays under review, and to have stopped by the day of that payment. Several can restart it, as when a payer that was guessed to be the employer goes on paying.
5. A household that meets the written standards is accepted, and one that meets none is declined. Each alternative that we offer really would qualify it, and asks for no more than it takes. All of that goes by the figures that we find, so each limit in LIMITS.md that makes one too high or too low can break it. A further statement can also add to the new money, or to the moved money if it's dated before a transfer.
6. Pay that all its paydays show to be twice a month is never counted 26 times a year. A stray is one-time money, so it isn't one of those paydays. If an early payday makes them fit weekly pay best, they may count as every two weeks.
7. A deposit that joins nobody's job never counts for both the household and a guarantor.
8. An offer and its own sources never both count. Its pay can still count beside it under another name, as with "1-800-Flowers" and "1 800 Flowers", and an award that two applicants list counts twice.
9. Nothing that's shown to end before the cutoff counts, for a household or a guarantor. These are the exceptions:
   - The payments go by another name, as do a job's older "ADP" deposits that no stub matches.
   - They've joined another payer's job.
   - It's an offer whose first payday is after that last day.
10. Savings never include new money, and never count money twice that's marked as moved between the household's accounts. A deposit comes off them at most once, however many statements show it. A balance is taken to be from the end of its day, and money to leave one account by the day that it reaches the other. These are the exceptions:
    - A loan counts if only a guarantor marks it, or if it's moved in from an account that has no recent balance from after it came.
    - A gift comes off for each account where it's marked `one_time`. It can also come off twice if its day has an equal deposit and its copies are worded or marked differently.

## Other rules

### Names and repeated papers
- Payers are compared without "the", and without words that have four or more digits. If that leaves nothing, as in ACME-20270108, the parts that have no digits are compared. A deposit's months are left out after that, with a number from 1 to 31 on either side or both.
- A legal form is still at the end of a name if "Inc." or a bank's date follows it. "Co" and "op" are "Coop", whatever is between them.
- If two statements of an account have several deposits of one date and amount, those with the same payer pair off first, and then those with the same marks. The statement with the most deposits gives the wording. Savings go by the same pairs and marks as income.

### Matching stubs to deposits
- Split pay has to arrive from two days before its stub to four days after, either from one payer or as two deposits into two accounts on one day.
- A stub's exact deposits are looked for in its owner's accounts, and only then in the other applicants'.
- The oldest pair of checks is the one whose older stub is oldest, and then whose newer one is. Their deposit may be in any applicant's account. They may be an applicant's and a guarantor's, if those two share the account.
- If a stub has no exact match, its employer's deposits from two days before it to four days after are taken as that pay, even beyond its net pay. That goes for a payer that was guessed to be the employer, too.
- But a stub that's all bonus leaves alone a deposit that's above both its gross and its net, if another of the job's paychecks was deposited in that same amount. Deposits that such stubs took don't count as those other paychecks.
- If equal bonus stubs outnumber the deposits that are marked `one_time` for them, the rest can still match other deposits to the cent, though in no other way.
- Jobs guess at their pay in the order of their oldest stubs. A guessed payer's other deposits join a job only after every job has guessed.
- A deposit that could belong to two jobs isn't counted.
- A stub with no gross pay isn't a payday. The deposits that it takes aren't counted, and the letter says so. In the JSON, their reason is `no_gross_pay`.

### Paydays
- Payments and balances dated after the review don't count, though a later statement's earlier deposits do.
- A job's deposits that have no stub are dated back by the median delay from its stubs to their deposits. That's done only if the paydays then keep an unbroken schedule, and either keep it better or are more in number. It never makes fewer paydays, and never turns twice a month into every two weeks or the reverse. The letter still gives the bank's dates.
- Paydays that are allowed for as early are unbroken for the rule on odd payments, but not for two benefits, the bank's delay or an off-cycle check.
- In judging whether pay has stopped, a stub with several deposits has the date of the last, however they were matched, and even if that's after the review.
- Irregular pay stops as monthly pay does.
- A payday (or a month of irregular pay) over twice the median counts as the median, unless there are `min_paydays` such.
- An *off-cycle check* is one extra payment that's near the usual size, but not equal to it. It's one-time money if it leaves otherwise even, unbroken paydays with no schedule.
- Each stray is judged by the gap on its own side, so a short last check doesn't hide a later stray. The others may keep their schedule as two benefits, and beside a lone stray, by leaving out odd paydays or an off-cycle check of their own.
- An odd payment that comes before pay has stopped is no stray. So $15 two weeks after the last weekly check is a payday, and the job counts for two weeks more.
- A payday that's odd and one-time for the whole job is so for its stubs alone too, however few they are. But one that keeps the job's schedule, and is no stray, is judged among the stubs, since it may only be gross pay among net deposits.
- If a job counts by its stubs alone, the "out of the ordinary" line gives only the money on stubs.

### Income that's no job
- Incomes that have each moved to or from a third are one, and may then be dealt as two benefits. So if both holders' deposits come before those in their joint account, all three are one income, since picking one would depend on the order of the papers.
- Only the paydays under review are dealt into two benefits, and odd ones are dealt too. If that fails, they're dealt again without any strays. A benefit that's under half of the other, as $600 is of $1,500, is still a benefit and not odd paydays.

### Offers and endings
- A deposit is from an offer's or ending's payer if the two are the same when compared as deposits' payers are, without months. Only deposits under review make a source theirs, and a job with no payment under review is no source.
- Any payment of an offer's sources can keep it from being overdue, even one of an ended source. So can an odd one, which may be a rehire's first check, unless its source has stopped and had a usual payday on or after the offer's first. A stub has its deposit's date for that, if it's later.
- In an account that both handed in, one guarantor's ending also ends another guarantor's source that's no job.
- An ending that matches nothing is reported even if it's on or after the cutoff.
- A job that has ended, or whose offer counts, keeps the `not_wages` lead for a payer that was guessed to be it.
- Offers and unmatched endings with one date are listed by their payers as they're spelled, with capitals first.
- A cutoff past the year 9999 is given as so many days after `lease_start`.

### Guarantors
- Guarantors' savings don't count.
- If a guarantor shares an account with an applicant or another guarantor, its deposits are matched and guessed at as if they all applied together. Two people with the same stubs and statements are taken for one there. Deposits that go to someone else's job aren't counted, and their reason in the JSON is `someone_elses`. That goes for all of a deposit of two checks, even if only one is someone else's, and each check then counts by its stub.
- A guarantor's `transfer` mark gives up just the one deposit that it's a copy of. A deposit that their statements don't show isn't given up, and nor is one that's only marked `not_wages`.
- A guarantor's pay is guessed at as an applicant's is. Those payers get a `not_wages` lead after the applicants', though nothing else about a guarantor gets a lead.

### The letter and the JSON
- Required income is rounded up to a cent.
- Overdrafts come off the other accounts. The JSON's `overdraft` is what the accounts still owe after that, once moved money is off, and before new money is.
- The letter and the JSON give all of the new money, even if it's more than the accounts hold. Neither gives the part that's more by itself.
