# Notes

## Open questions
- **Is a deposit that equals a stub's net pay always that pay?** We say so if the dates are near, whoever's account it's in and whatever the bank calls it, since counting twice is the worse mistake. A coincidence understates income until the deposit is marked `not_wages`.
- **What if nothing ties a deposit to its stub?** One that's banked later than `late_deposit_days`, or that differs in amount and is also late or described in an unknown way, counts as a payment of its own. `--payments` shows what was matched.
- **Should income that's shown only by deposits be grossed up?** We count what was deposited, so untaxed benefits and net pay are compared with others' gross pay.
- **Should borrowed money count as savings?** We count the balance as it stands.
- **Are three paydays enough?** Over so few, pay twice a month can fall exactly 14 days apart, and is then read as every two weeks, which is 8% more. A higher `min_paydays` makes that rarer.

## Rules that must always hold
1. A payment shown on both a stub and a bank statement counts once, to the cent.
2. The income test uses only the rent left after a voucher.
3. Names and the order of applicants never affect the decision.
4. One-time money that's marked, or that stands out from a payer's usual pay, isn't taken for steady income.
5. A household that meets the written standards is accepted, and one that meets none is declined.
6. Each alternative that we offer really would qualify the household, and asks for no more than it takes.

## Other rules
- Required income is rounded up to a cent, and each source's monthly income is rounded down.
- A deposit may come two days before its stub. Split pay has to arrive within four days after it, either from one payer or as two deposits into two accounts on one day.
- If a stub has no exact match, its employer's deposits in those same days are taken as that pay.
- An employer's other deposits join the same job. The job counts by its stubs alone if that gives more. A deposit that could belong to two jobs isn't counted.
- Payers are compared without case, punctuation, words such as "Inc.", or words that have four or more digits.
- One person's stubs with the same employer, date, gross and net are one stub. Deposits with the same date and amount on two statements of an account are one deposit.
- Pay is weekly, every two weeks, twice a month, monthly or irregular. A skipped payday counts as zero.
- Irregular pay is averaged over the months since its first payment, counted back from the review. It stops as monthly pay does.
- A payday (or a month of irregular pay) over twice the median counts as the median, unless there are `min_paydays` such. One odd payment between otherwise even, unbroken paydays is one-time money too.
- Papers dated after the review don't count. A voucher counts through the day that it expires.
- Savings are each account's latest balance, if it's recent. Overdrafts come off the total.
- Guarantors' incomes aren't added together, and their savings don't count.
- A household with conditions is offered only the alternatives that would lift them. An extra deposit isn't offered for an income that would be accepted without one.
