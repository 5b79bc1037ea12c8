# Limits
These are the known cases in which the program finds an income or savings that aren't the real ones. Any of them can change a decision. `--payments` shows what each stub was matched to, and [README.md](README.md) explains the rules and their terms.

## Names and repeated papers
- An account under two numbers is two accounts, as with "\*\*\*\*1234" and "XXXX1234", and its money counts twice. Two accounts under one number are one, so give different accounts different numbers.
- Stubs that are listed under two applicants count twice, and so does a voucher that's listed twice. Neither gets a warning.
- A payer that's named in other words is two payers. So stubs that are handed in under both "Acme" and "Acme Stores" count twice.
- "Café" and "CAFE" are two payers. So are "1-800-Flowers" and "1 800 Flowers", "Smith LLP Payroll" and "Smith Payroll", and "Co-operative" and "Cooperative". A legal form that README.md doesn't list, such as P.A., splits a payer too.
- Dates such as 3-12, 3.12, (3/12), "SEPT", "DEC3" and "3RD" split a payer. Each part may then have too few paydays to count.
- Some payers are taken for one. "Gamer PC" is "Gamer", and deposits from "April Lee" and "June Lee" are one payer's.
- Regular transfers look like income unless they're marked.

## Matching stubs to deposits
**The guess can miss.** Unless its payer is already known to be the employer, a deposit of pay counts a second time in each of these cases:
- Another of the job's stubs, even a small bonus, matches to the cent, so there's no guess.
- It's in an account that the stub's owner didn't hand in.
- It's more than the net pay, or than what's left of that after larger deposits.
- Another job accounts for it. That happens if two jobs pay into one account through the same payroll company, and only one matches to the cent.

**The guess can be wrong.** Other income that arrives near a payday may be taken for pay, and that payer's other deposits then count as the job's paydays. That usually understates income, but it can also give a new job enough paydays to count, or restart one that has stopped. Support checks that share "MOBILE DEPOSIT" with paychecks join the job too, and the letter doesn't mention it. Marking such deposits `not_wages` cures both.

**A deposit can be too early or too late.** Part of a check is a payment of its own if it's banked more than four days after its stub. So is a whole check that's banked later than `late_deposit_days`, and either if it's three days early. A job counts twice if its statement, under another name, ends before its first stub.

**Checks that are banked together can count again.** The program doesn't find three checks in one deposit, two with cash added or taken back, or two of which one has no stub or was matched to another deposit. That last can happen by mistake, if equal weekly checks are banked late, some alone and some in twos.

**Other money can be taken for two checks.** That happens to other income that equals them, unless it's marked `not_wages`. It also happens to a paycheck with no stub, if two bonuses with no deposits add up to it.

**An extra stub can hide a paycheck.** If it has no deposit of its own, it takes its employer's unmatched deposits from two days before it to four days after, and a payday can then look skipped. Showing every stub cures that. So does marking all of the stub as `bonus`, if the paycheck is more than the stub, and equals another that the job deposited.

**So can a bonus whose deposit is marked.** That happens if the marked deposit is split, a cent off or too late, or if the stub is only partly bonus. Of two equal bonuses with one marked deposit, the second can still match a deposit to the cent.

## How often someone is paid
- Three paydays are enough, but so few can be misread. Pay twice a month can fall about 14 days apart, and is then read as every two weeks, which is 8% more. Mixing stubs' dates with a slower bank's can do that too, or the reverse: three Friday stubs and four Monday deposits give $2,400.00 for $2,600.00. That gets rarer with more paydays, though it can happen with eight, so ask for a longer statement or raise `min_paydays`.
- Pay that really skipped a payday can have the gaps of an early one, and then counts for less. Pay twice a month can have them too, and then counts 8% more.
- Paydays that fit no schedule at all are irregular, which can give more or less than the real pay.
- Irregular pay's months aren't calendar months. So three full calendar months can be averaged over four, and payments in three can count as two, or the reverse.
- A check that was banked late keeps a job that has ended counting for that much longer. Equal weekly checks may all be matched as a week late, with the same effect.
- Pay seems to have stopped if its statement just ends, even one that's recent enough for savings.

## Odd payments and strays
**Real pay can be taken for one-time money.**
- Weekly pay of $600, $250, $600, $280 and $600 counts as $1,300.00 a month, every two weeks.
- Stubs count at gross and deposits at net. So if a job has stubs for only some paydays, regular pay can be odd if less than two thirds of it is deposited. Showing every stub cures that.
- A real first check is a stray if it's odd and follows a long gap, as after unpaid leave.
- Irregular pay can fit a schedule by chance, and seem to have stopped. In a review on 2027-01-08, deposits of $900 on 08-03, $1,100 on 09-04, $800 on 10-01 and $3,000 on 12-29 give $0.00.
- So can scheduled pay with an unmarked bonus and two short last checks. In the same review, deposits of $1,200 every two weeks from 10-02 to 12-11, with $3,000 on 10-21, and $500 on 12-25 and 01-08, give $0.00.

**One-time money can be taken for pay.** Marking it cures that, so give a stub's `bonus`, or mark a deposit `one_time` if it has no stub.
- Three odd payments can mislead the program. So can an extra check near the usual size, or one that lands about when a payday is due.
- So can two on one day that together aren't odd. A stub takes the earliest deposit of its net pay, which can also put two equal payments on one day.
- An odd payment can restart irregular pay, or pay with just two paydays under review. So can a third stray, or two beside other odd paydays.
- An odd payment that comes before pay has stopped can keep it counting for longer.

## Benefits and other income
- Two benefits from one payer stay one income if together they keep an unbroken schedule, such as twice a month. They also do if a missing, an extra or an early payment upsets the deal, or if they fall on one day in some months. That income can be too high, too low or nothing. Marking an extra payment `one_time` cures that case.
- Three benefits aren't told apart, and broken pay with odd payments can happen to deal into two.
- An income that changes accounts is split if the two accounts' deposits overlap, even by a day, as when the other holder is already paid there by that payer. Each part can then count, or neither.
- Nothing tells whose a deposit is. So one person's income that stops is joined to another's that begins later in their joint account. One such deposit can join both holders' incomes from that payer, which are then judged as one income or two benefits, and end together.

## An account that a guarantor shares
An applicant's own pension there counts only once it has stubs, or the guarantor marks it `transfer`.

**Some money can count for two people.**
- A deposit that joins no job counts for each of two guarantors who share the account.
- A job's deposit also counts for a guarantor if its earner didn't hand the account in, or if the guarantor's statements mark or word it so that it no longer looks like that pay.
- If two deposits have the same day, amount and wording, and the applicant and the guarantor both mark one of them `transfer`, the other counts for both.

**Some can count for the wrong one.** Here the applicant is "she", and the guarantor is "he".
- If they have the same net pay, her stubs can take his deposits, and her own then count again.
- His pay joins her job if it has the same payer or wording and he has no stubs, even if he marks it `one_time`. If he marks it `not_wages`, it counts for both.
- If one marks the other's paychecks `transfer`, part of her pay can count for him, or his pension can be taken for her pay. It can also be taken if her pay matched in another applicant's account. It then counts for nobody, and gets no lead.
- Deposits that only she marks `one_time` or `transfer` can be his steady income, and his later statement doesn't change her savings.

## Offers and endings
**They go by the payer's name.**
- If the stubs or the bank name a payer differently, as with "Social Security" and "SSA TREAS 310", those payments aren't its source. They keep counting, even beside its offer, or the offer looks overdue. An ending is then reported, but an offer isn't, so use the words on the papers.
- An ending that matches a job's only stub can leave its older deposits counting, if they're from "ADP" and that stub took none. It isn't reported.
- A short name, such as "State", takes every source that's no job and mentions it.
- Deposits that have joined a job, even by a guess, go by that job's employer and earner alone. Marking them `not_wages` frees them.
- Nothing tells whose a benefit is in an account that two people share. One holder's ending ends every source there from that payer, and one applicant's benefit makes the other's offer `paid`. An award that two applicants both list counts twice.
- An offer is judged by the sources of its own income. So an applicant's new award can count while that payer's deposits, in a shared account, count for a guarantor.

**They go by their dates alone.**
- An old job and the offer that replaces it both count, unless `must_last_days` reaches past the old one's last day.
- An offer counts though a few stubs show much less, and though its ending is before its first payday, as with a short job. That ending is then said to match no income.

## Savings
- Money that isn't marked counts as savings, however new or large it is. So does a loan that only a guarantor's copy marks.
- A loan also counts if it was moved in as a `transfer`, from an account that wasn't handed in, has no recent statement, or has none from after the loan came.
- A gift comes off for each account where it's marked `one_time`, so mark it `transfer` where it's moved to.
- If a day has two equal deposits, word and mark them the same on every statement. Otherwise both may be taken for new money, or neither.
- A one-time check that was spent still comes off older savings. If new money is more than the accounts hold, the savings that are asked for make up the difference, which the letter doesn't explain.
- A transfer doesn't say where it came from. So it comes off any earlier balance, even if it left an account that has a later statement or wasn't handed in, or was withdrawn before that balance.
- Moved money counts twice if it isn't marked, or if it arrives by the day of a balance that it hasn't yet left. Statements that all have one date need no allowance for it.

## The library
Don't give `letter.write` a report that was read back from JSON. It can panic if there are offers or endings, and it gives the wrong cutoff for a later `lease_start`.
