# Notes

## Open questions
- **Should the guess at partly deposited pay reach further?** We follow the owner's rule as it's written, so rule 2 below has gaps. Part of a paycheck still counts again if another of that job's stubs matches to the cent and the bank calls this one something else, if another job already accounts for its payer, or if larger deposits leave no room for it. Closing them would take more real income for pay.
- **Should a close call between two frequencies go to twice a month?** Three paydays are enough, as the owner settled, but as many as eight on the 1st and the 15th can fit every two weeks better (February 1 to May 14, 2027). We take the better fit.
- **Should an odd payment be able to change a frequency?** Odd deposits, such as a guessed payer's, can make a job's paydays irregular, and its stubs alone then count as they look. An unmarked bonus stub midway between two of three biweekly ones makes them look weekly, which overstates the pay. We leave both, since other frequencies are to stay as they are.

## Rules that must always hold
1. A payment shown on both a stub and a bank statement counts once, to the cent.
2. A paycheck on a stub counts once, even when only part of it shows in its owner's accounts from two days before to four days after, whatever the bank calls it.
3. The income test uses only the rent left after a voucher.
4. Names and the order of applicants never affect the decision.
5. One-time money that's marked, or that stands out from a payer's usual pay, isn't taken for steady income.
6. A household that meets the written standards is accepted, and one that meets none is declined.
7. Each alternative that we offer really would qualify the household, and asks for no more than it takes.
8. Pay that all its paydays show to be twice a month is never counted 26 times a year.

## Other rules
- Required income is rounded up to a cent, and each source's monthly income is rounded down.
- A deposit may come two days before its stub. Split pay has to arrive within four days after it, either from one payer or as two deposits into two accounts on one day.
- If a stub has no exact match, its employer's deposits in those same days are taken as that pay, even beyond its net pay. That goes for a payer that was guessed to be the employer, too.
- Jobs guess at their pay in the order of their oldest stubs. A guessed payer's other deposits join a job only after every job has guessed.
- An employer's other deposits join the same job. The job counts by its stubs alone if that gives more. A deposit that could belong to two jobs isn't counted.
- Payers are compared without case, punctuation, words such as "Inc.", or words that have four or more digits.
- One person's stubs with the same employer, date, gross and net are one stub. Deposits with the same date and amount on two statements of an account are one deposit.
- Pay is weekly, every two weeks, twice a month, monthly or irregular. A skipped payday counts as zero.
- Irregular pay is averaged over the months since its first payment, counted back from the review. It stops as monthly pay does.
- A payday (or a month of irregular pay) over twice the median counts as the median, unless there are `min_paydays` such. One odd payment between otherwise even, unbroken paydays is one-time money too.
- Papers dated after the review don't count. A voucher counts through the day that it expires.
- Savings are each account's latest balance, if it's recent. Overdrafts come off the total.
- Guarantors' incomes aren't added together, and their savings don't count.
- A guarantor's pay is guessed at as an applicant's is. Those payers get a `not_wages` lead after the applicants', though nothing else about a guarantor gets a lead.
- A household with conditions is offered only the alternatives that would lift them. An extra deposit isn't offered for an income that would be accepted without one.
