# Notes

## Open questions
Tests have today's answer to each of these.
- **Should an odd payment keep an old offer counting?** Any recent payment keeps an offer from being overdue, so $15 would put the whole offer in a stopped job's place. By rule 18 it doesn't, if the offer's pay has begun and stopped. It still does for a later offer, as with a rehire.
- **Should an odd payment extend pay that hasn't yet stopped?** We take "restarts" to mean that it comes afterward. So $15 two weeks after the last weekly check is a payday, and the job counts for two weeks more.
- **Does a stray help to tell twice a month from every two weeks?** We say no, since it's one-time money. Otherwise $15 could move an income by 8%, either way.
- **Whose income moved, if both holders' deposits come before those in their joint account?** Each is joined to it, so all three are one payer's income. Picking one would depend on the order of the papers.

## Rules that must always hold
1. A payment shown on both a stub and a bank statement counts once, to the cent, if its net pay is deposited from two days before the stub to `late_deposit_days` after, or as rule 2 or 10 says. This holds unless:
   - the deposit has more in it, such as cash or a third check, or is marked `not_wages`
   - the stub is also handed in under another name, as with "Acme" and "Acme Stores", or by another applicant, or the account is under two numbers
   - a guarantor hands in the account, and either the earner doesn't, or the guarantor's copy no longer looks like that pay
   - the stub takes a guarantor's equal pay in an account that they share, and leaves its own deposit
2. A paycheck on a stub counts once, even when only part of it shows, unmarked, in its owner's accounts from two days before to four days after. Under a name that isn't known to be the employer's, this holds unless:
   - one of the job's stubs, even a bonus, matches to the cent, alone or as one of two checks
   - larger deposits were taken in its place
   - another job accounts for it
   - its owner shares the account with a guarantor, and marks his paychecks `transfer`, so that it counts for him too
3. The income test uses only the rent left after a voucher.
4. Names and the order of applicants never affect the decision.
5. One-time money that's marked, or that stands out from a payer's usual pay, isn't taken for steady income. But a guarantor's income goes by his own marks alone, and unmarked money is found only within the limits of rules 9 and 18.
6. A household that meets the written standards is accepted, and one that meets none is declined. That goes by the figures that we find, and each limit in README.md that makes one too high or too low can break it.
7. Each alternative that we offer really would qualify the household, and asks for no more than it takes. But a further statement that's dated before a transfer can add to the moved money, and one with new money adds to that.
8. Pay that all its paydays show to be twice a month is never counted 26 times a year. A stray isn't one of its paydays. If an early payday makes them fit weekly pay best, they may count as every two weeks.
9. One or two odd payments between the paydays of an otherwise steady, even and unbroken income, with at least three paydays, neither raise nor lower it. This holds unless:
   - regular paydays are odd too, as gross stubs can be among deposits of under two thirds of the pay
   - an extra stub with no deposit of its own takes a paycheck that has no stub
   - two of them are dated on one day, and together aren't odd, or one lands about when a payday is due
   - the income is one of two benefits from one payer
10. Two checks that are banked as one unmarked deposit count once, to the cent, if the newer is near enough for an exact match and the older is at most 31 days before it. This holds unless another deposit has taken one of their stubs.
11. A deposit that joins nobody's job never counts for both the household and a guarantor.
12. An offer and its own sources never both count. Its pay can still count beside it under another name, as with "1-800-Flowers" and "1 800 Flowers", and an award that two applicants list counts twice.
13. Nothing that's shown to end before the cutoff counts, for a household or a guarantor. This holds unless:
    - the payments go by another name, as do a job's older "ADP" deposits that no stub matches
    - they've joined another payer's job
    - it's an offer whose first payday is after that last day
14. New money never counts as savings. But a loan does if only a guarantor marks it, or if it's moved in from an account that has no recent balance from after it came.
15. A deposit comes off the savings at most once, however many statements show it. But a gift comes off for each account where it's marked `one_time`, and can come off twice if its day has an equal deposit and its copies are worded or marked differently.
16. `new_money_days` changes no income, for a household or a guarantor.
17. Money that's marked as moved between the household's accounts never counts twice in savings. A balance is taken to be from the end of its day, and money to leave one account by the day that it reaches the other.
18. One odd payment never restarts scheduled pay that has stopped, nor its offer. The pay has to have three paydays under review, and to have stopped by the day of that payment. Several can restart it, as when a payer that was guessed to be the employer goes on paying.

## Other rules
- Required income is rounded up to a cent, and each source's monthly income is rounded down.
- A deposit may come two days before its stub. Split pay has to arrive within four days after it, either from one payer or as two deposits into two accounts on one day.
- A stub's exact deposits are looked for in its owner's accounts, and only then in the other applicants'.
- The oldest pair of checks is the one whose older stub is oldest, and then whose newer one is. Their deposit may be in any applicant's account.
- Two checks in a deposit never undo an exact match. They may be an applicant's and a guarantor's, if those two share the account.
- If a stub has no exact match, its employer's deposits in those same days are taken as that pay, even beyond its net pay. That goes for a payer that was guessed to be the employer, too.
- But a stub that's all bonus leaves alone a deposit that's above both its gross and its net, if another of the job's paychecks was deposited in that same amount. Deposits that such stubs took don't count as those other paychecks.
- If equal bonus stubs outnumber the deposits that are marked `one_time` for them, the rest can still match other deposits to the cent, though in no other way.
- Jobs guess at their pay in the order of their oldest stubs. A guessed payer's other deposits join a job only after every job has guessed.
- An employer's other deposits join the same job. The job counts by its stubs alone if that gives more. A deposit that could belong to two jobs isn't counted.
- Payers are compared without case, spacing, punctuation, words such as "Inc.", dates such as 1/8, or words that have four or more digits. If that leaves nothing, as in ACME-20270108, the parts that have no digits are compared. A deposit's months are left out after that, with a number from 1 to 31 on either side or both.
- LLP, PLLC, PC, LP and PLC are left out at the end of a longer name, even before "Inc." or a bank's date. "Co" and "op" are "Coop", whatever is between them.
- One person's stubs with the same employer, date, gross and net are one stub. Deposits with the same date and amount on two statements of an account are one deposit. If there are several, those with the same payer pair off first, and then those with the same marks. The statement with the most deposits gives the wording.
- A stub with no gross pay isn't a payday. The deposits that it takes aren't counted, and the letter says so. In the JSON, their reason is `no_gross_pay`.
- A job's deposits that have no stub are dated back by the median delay from its stubs to their deposits. That's done only if the paydays then keep an unbroken schedule, and either keep it better or are more in number. It never makes fewer paydays, and never turns twice a month into every two weeks or the reverse. The letter still gives the bank's dates.
- Pay is weekly, every two weeks, twice a month, monthly or irregular. A skipped payday counts as zero.
- Paydays whose best fit skips some are monthly if every gap is 18 to 45 days, and every two weeks if every gap is 9 to 20. They're then unbroken for the rule on odd payments, but not for two benefits, the bank's delay or an extra payment near the usual size.
- In judging whether pay has stopped, a stub with several deposits has the date of the last, however they were matched, and even if that's after the review.
- Irregular pay is averaged over the months since its first payment, counted back from the review. It stops as monthly pay does.
- A payer's deposits that join no job are one income in accounts that have the same holders. So they are in two accounts that one applicant handed in, if those under review in one are all dated before those in the other. Incomes that are each joined to a third are one, and may then be dealt as two benefits.
- Only the paydays under review are dealt into two benefits, and odd ones are dealt too. If that fails, they're dealt again without any strays. A benefit that's under half of the other, as $600 is of $1,500, is still a benefit and not odd paydays.
- A payday (or a month of irregular pay) over twice the median counts as the median, unless there are `min_paydays` such.
- One extra payment that's near the usual size, but not equal to it, is one-time money if it leaves otherwise even, unbroken paydays with no schedule.
- *Strays* are one or two odd paydays, before or after all the others, if the pay would have stopped in between. Each is judged by the gap on its own side, so a short last check doesn't hide a later stray. The others may keep their schedule as two benefits, and beside a lone stray, by leaving out odd or extra paydays of their own.
- A payday that's odd and one-time for the whole job is so for its stubs alone too, however few they are. But one that keeps the job's schedule, and is no stray, is judged among the stubs, since it may only be gross pay among net deposits.
- If a job counts by its stubs alone, the "out of the ordinary" line gives only the money on stubs.
- Payments and balances dated after the review don't count, though a later statement's earlier deposits do.
- The *cutoff* is `must_last_days` after `lease_start`. A voucher or an income whose last day is the cutoff still counts. A cutoff past the year 9999 is given as so many days after `lease_start`.
- A deposit is from an offer's or ending's payer if the two are the same when compared as deposits' payers are, without months. Only deposits under review make a source theirs, and a job with no payment under review is no source.
- Any payment of an offer's sources can keep it from being overdue, even an odd one or one of an ended source. But an odd one can't if its source has stopped, and had a usual payday on or after the offer's first. A stub has its deposit's date for that, if it's later.
- An applicant's ending also ends a guarantor's source that's no job, in an account that both handed in, and the reverse, and so between two guarantors. It's still reported as unmatched if it matches nothing in its own person's income.
- An offer is judged only by the sources of the income that it would join, even in a shared account.
- An ending is reported if all that it matches is an offer that starts after its last day, and even if it's on or after the cutoff.
- A job that has ended, or whose offer counts, keeps the `not_wages` lead for a payer that was guessed to be it.
- Offers and unmatched endings with one date are listed by their payers as they're spelled, with capitals first.
- Offers and endings have no part in matching, nor in telling whether two people handed in the same papers.
- Savings are each account's latest balance, if it's recent, less the moved money. Overdrafts come off the total. What's still owed after that is added to the savings that we ask for, and the JSON gives it as `overdraft`.
- *New money* is each deposit on the applicants' statements that's marked `one_time` and not `transfer`, is dated fewer than `new_money_days` days before the review, and is no later than its account's latest balance, if that's recent. It comes off the savings as a whole, down to $0.00.
- A deposit's marks for savings are those that its income goes by, and its copies are paired as for income. A guarantor's copy has no say.
- If the new money is more than the accounts hold, the savings that we ask for make up the rest too, though neither the letter nor the JSON gives that part by itself.
- The letter and the JSON give all of the new money, even if it's more than the accounts hold. `overdraft` is only what the accounts themselves owe, once moved money is off.
- Guarantors' incomes aren't added together, and their savings don't count.
- If a guarantor shares an account with an applicant or another guarantor, its deposits are matched and guessed at as if they all applied together. Those that go to someone else's job aren't counted, and their reason in the JSON is `someone_elses`. That goes for all of a deposit of two checks, even if only one is someone else's, and each check then counts by its stub.
- A guarantor's `transfer` mark gives up just the one deposit that it's a copy of. A deposit that their statements don't show isn't given up, and nor is one that's only marked `not_wages`.
- A guarantor's pay is guessed at as an applicant's is. Those payers get a `not_wages` lead after the applicants', though nothing else about a guarantor gets a lead.
- A household with conditions is offered only the alternatives that would lift them. An extra deposit isn't offered for an income that would be accepted without one.
