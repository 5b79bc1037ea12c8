# Notes

## Open questions
Rules 1, 2 and 9 below are the owner's, and the program falls short of them in these cases. Tests have today's answer to each question, mostly in src/limits.tests.
- **Should one person's stubs with the same date, gross and net be one stub, whatever the employer?** We take "Acme" and "Acme Stores" for two jobs, so stubs that are handed in under both names count twice. Merging them would lose a real second job that pays just the same.
- **Should the guess at partly deposited pay reach further, or should rule 2 name exceptions?** The owner has said that it reaches no further. So part of a paycheck, under a name that isn't known to be the employer's, counts a second time if another of the job's stubs matches to the cent, if a larger deposit was taken in its place, or if another job accounts for it. That can overstate an income: four stubs worth $2,600.00 a month give $3,900.00 if one is deposited in full and the others in part. A small bonus that matches to the cent does the same.
- **Should a gross stub be compared with net deposits to say what's odd?** We take each payday as it's shown. So if over a third of the pay is withheld or banked elsewhere, regular paydays can be odd too, and rule 9 below can fail. Two stubs of $1,200, two earlier deposits of $750 and $45 between the stubs give $2,442.14 a month, and $2,112.50 without the $45. The owner's rule leaves such answers as they are.
- **Should an extra stub with no deposit take a whole paycheck as its pay?** It does if it's near a payday that only a deposit shows. That payday then looks skipped, which is also against rule 9: an unmarked $100 stub turns $1,950.00 a month into $1,661.11. A stub that's all bonus now leaves the paycheck alone, but only if that's larger than the stub and equals another paycheck. Otherwise the deposit might include the stub's pay, so we keep the lower income.
- **Should two small payments on one day each be odd?** The owner's rule goes by paydays, so we add them up, and together they can mislead as an extra check near the usual size does. A stub takes the earliest deposit of its net pay, which can also put two equal payments on one day.

The spec doesn't settle these:
- **Should the bank's delay help choose between twice a month and every two weeks?** For rule 8 we go by the dates as they're shown. So three Friday stubs and four Monday deposits give $2,400.00 for $2,600.00. Allowing for the delay would cure most such cases, and now and then count pay twice a month 26 times a year.

## Rules that must always hold
1. A payment shown on both a stub and a bank statement counts once, to the cent. (Not met in the cases of the first two open questions.)
2. A paycheck on a stub counts once, even when only part of it shows in its owner's accounts from two days before to four days after, whatever the bank calls it. (Not met in the cases of the third open question.)
3. The income test uses only the rent left after a voucher.
4. Names and the order of applicants never affect the decision.
5. One-time money that's marked, or that stands out from a payer's usual pay, isn't taken for steady income.
6. A household that meets the written standards is accepted, and one that meets none is declined.
7. Each alternative that we offer really would qualify the household, and asks for no more than it takes.
8. Pay that all its paydays show to be twice a month is never counted 26 times a year.
9. One or two odd payments between the paydays of an otherwise steady, even and unbroken income neither raise nor lower it. (Not met in the cases of the fourth to sixth open questions.)
10. Two checks that are banked as one deposit count once, to the cent, if the newer is near enough for an exact match and the older is at most 31 days before it.
11. A deposit that joins nobody's job never counts for both the household and a guarantor.

## Other rules
- Required income is rounded up to a cent, and each source's monthly income is rounded down.
- A deposit may come two days before its stub. Split pay has to arrive within four days after it, either from one payer or as two deposits into two accounts on one day.
- A stub's exact deposits are looked for in its owner's accounts, and only then in the other applicants'.
- The oldest pair of checks is the one whose older stub is oldest, and then whose newer one is. Their deposit may be in any applicant's account.
- If a stub has no exact match, its employer's deposits in those same days are taken as that pay, even beyond its net pay. That goes for a payer that was guessed to be the employer, too.
- But a stub that's all bonus leaves alone a deposit that's above both its gross and its net, if another of the job's paychecks was deposited in that same amount. Deposits that such stubs took don't count as those other paychecks.
- If equal bonus stubs outnumber the deposits that are marked `one_time` for them, the rest can still match other deposits to the cent, though in no other way.
- Jobs guess at their pay in the order of their oldest stubs. A guessed payer's other deposits join a job only after every job has guessed.
- An employer's other deposits join the same job. The job counts by its stubs alone if that gives more. A deposit that could belong to two jobs isn't counted.
- Payers are compared without case, spacing, punctuation, words such as "Inc.", dates such as 1/8, or words that have four or more digits. If that leaves nothing, as in ACME-20270108, the parts that have no digits are compared. A deposit's months are left out after that, with a number from 1 to 31 on either side or both.
- One person's stubs with the same employer, date, gross and net are one stub. Deposits with the same date and amount on two statements of an account are one deposit. If there are several, those with the same payer pair off first, and then those with the same marks. The statement with the most deposits gives the wording.
- A stub with no gross pay isn't a payday. The deposits that it takes aren't counted, and the letter says so. In the JSON, their reason is `no_gross_pay`.
- A job's deposits that have no stub are dated back by the median delay from its stubs to their deposits. That's done only if the paydays then keep an unbroken schedule, and either keep it better or are more in number. It never makes fewer paydays, and never turns twice a month into every two weeks or the reverse. The letter still gives the bank's dates.
- Pay is weekly, every two weeks, twice a month, monthly or irregular. A skipped payday counts as zero.
- In judging whether pay has stopped, a stub with several deposits has the date of the last, however they were matched, and even if that's after the review.
- Irregular pay is averaged over the months since its first payment, counted back from the review. It stops as monthly pay does.
- Only the paydays under review are dealt into two benefits. Odd paydays are left out of the question of one schedule just when they'd be one-time money, so a benefit that's under half of the other is still found.
- A payday (or a month of irregular pay) over twice the median counts as the median, unless there are `min_paydays` such.
- One extra payment that's near the usual size, but not equal to it, is one-time money if it leaves otherwise even, unbroken paydays with no schedule.
- A payday that's odd and one-time for the whole job is so for its stubs alone too, however few they are. But one that keeps the job's schedule is judged among the stubs, since it may only be gross pay among net deposits.
- If a job counts by its stubs alone, the "out of the ordinary" line gives only the money on stubs.
- Payments and balances dated after the review don't count, though a later statement's earlier deposits do. A voucher counts through the day that it expires.
- Savings are each account's latest balance, if it's recent. Overdrafts come off the total. What's still owed after that is added to the savings that we ask for, and the JSON gives it as `overdraft`.
- Guarantors' incomes aren't added together, and their savings don't count.
- If a guarantor shares an account with an applicant or another guarantor, its deposits are matched and guessed at as if they all applied together. Those that go to someone else's job aren't counted, and their reason in the JSON is `someone_elses`. That goes for all of a deposit of two checks, even if only one is someone else's, and each check then counts by its stub.
- A guarantor's `transfer` mark gives up just the one deposit that it's a copy of. A deposit that their statements don't show isn't given up, and nor is one that's only marked `not_wages`.
- A guarantor's pay is guessed at as an applicant's is. Those payers get a `not_wages` lead after the applicants', though nothing else about a guarantor gets a lead.
- A household with conditions is offered only the alternatives that would lift them. An extra deposit isn't offered for an income that would be accepted without one.
