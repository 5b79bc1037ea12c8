# Reviews

## 2027-01-08, at e9e74cc
I ran the built command on:
- hand-made cases for new money, shared accounts, spellings, offers, malformed JSON and most of the gaps that README.md names
- 17,600 generated households whose real pay is known, with holidays, late banks, split pay, couples and guarantors. Those that were far off led to bug 2 and questions 5 and 6.
- 6,000 odd applications, with the ends of the calendar and extreme amounts and settings. None panicked, and no figure changed when papers were shuffled or one person handed theirs in twice.
- five people who share an account of 10,000 deposits, which took 11 s, or 1 s with 2,000

Unless a case says otherwise, the review is on 2027-01-08, the rent is $1,000, and a statement has the review's date and a balance of 0. *The paydays* are 2026-12-03, 12-17 and 12-31. *Ann's stubs* are from Acme on those days, for $1,200 gross and $900 net, or $2,600 a month. The standards are:

    {"income_multiple": 3, "savings_months": 12, "guarantor_multiple": 3, "offer_days": 30, "new_money_days": 60}

### Bugs, worst first
1. **Money that's moved between two statements' dates counts twice, so a marked loan still qualifies a household.**
   - Input: Ann has no income. Account 1's statement of 2026-12-31 has a balance of $51,000, and a `one_time` loan of $51,000 on 12-28. Account 2's statement of 2027-01-07 has a balance of $51,000, and a `transfer` of $51,000 from account 1 on 01-04.
   - Right: decline, with savings of $0.00. Her only money is 11 days old, is marked as README.md asks, and both statements are recent. New money never counts as savings (rule 14).
   - Got: **accept**, with "$51,000.00 was shown" and "That leaves out $51,000.00". With no loan, $20,000 that's moved in the same way is $40,000 of savings, and is accepted too. This follows the formula in NOTES.md, so that and rule 14 disagree.
2. **A paycheck counts on both its stub and its deposit, if a guarantor in a shared account has the same net pay.**
   - Input: Ann's stubs, and her own account 1 with $900 from "GUSTO" the day after each. Guarantor Gus has stubs from Bolt with the same days and figures. Both hand in account 2, with his $900 from "ADP" on each payday.
   - Right: $2,600, and decline (rule 1, none of whose exceptions applies). That's the answer if Gus's net pay is $900.01.
   - Got: $4,550, and **accept**. GUSTO is a second income, and Gus's deposits are called someone else's.
3. **One person's `transfer` marks in a shared account change whose the other deposits are.** Each holder has marked only the other's paychecks, on their own copy.
   - Input A: Ann's stubs. Guarantor Gus has stubs from Bolt, for $1,300 gross and $1,000 net, on 2026-11-19 and the paydays. Both hand in an account with his four $1,000 from "BOLT PAYROLL", and $600 of her pay from "ADP" on each payday. Ann marks the Bolt deposits.
   - Right: Gus earns $2,816.66, and decline, as without the marks. Her paycheck counts once (rule 2).
   - Got: Gus earns $4,116.66, and **accept with conditions**. The ADP deposits count for him beside her stubs, and her half of the letter calls them someone else's.
   - Input B: the rent is $1,500, and `guarantor_multiple` is 2. Ann has stubs from Acme, for $4,000 gross and $3,200 net, on 2026-10-30, 11-30 and 12-31. She and Gus hand in an account with $3,200 from "ACME" on those days, and his $3,100 from "PENSION" on 11-02, 12-01 and 01-02. Gus marks the Acme deposits.
   - Right: Gus earns $3,100, and accept with conditions, as without the marks. NOTES.md says that his mark gives up just the deposit that it's on.
   - Got: Gus earns $0.00, and **decline**. His pension is "the pay of someone else", counts for nobody, and gets no `not_wages` lead.
4. **A guarantor's pension is taken for an applicant's pay that has matched to the cent elsewhere.**
   - Input: as 3B with no marks, but the Acme deposits are in an account that only a second applicant, Bo, hands in.
   - Right: Gus earns $3,100, and accept with conditions. Ann's stubs match Bo's deposits, so there's nothing to guess.
   - Got: Gus earns $0.00, and **decline**, with no `not_wages` lead.
5. **Some legal forms and punctuation split a payer,** though README.md says that they don't matter.
   - Input: Ann's stubs, but from "Smith Jones LLP", and her offer from "Smith Jones" of $1,200 `biweekly`, first paid on 2026-12-31.
   - Right: $2,600, and decline, as with "LLC" (rule 12).
   - Got: $5,200, and **accept**, with no warning. With an ending on 12-31 in place of the offer, the job still counts (rule 13). "PLLC", "P.C.", "LP" and "plc" do the same, and so do "Food Co-op" beside "Food Coop", and "1-800-Flowers" beside "1 800 Flowers".
6. **Some dates in figures split a payer,** though README.md says that they don't matter.
   - Input: a review on 2027-04-09, and $1,500 deposited on 03-12, 03-26 and 04-09, from "ACME 3-12", "ACME 3-26" and "ACME 4-9".
   - Right: $3,250, and accept, as with "ACME 3/12".
   - Got: $0.00, and **decline**. "ACME (3/12)" and "ACME 3.12" do the same.

### For the owner to decide
These are named as gaps or follow from a written rule, unless they say "new". Each can hurt a landlord or an applicant.
1. **Should these loans count as savings?** $51,000 is accepted if it's moved in as a `transfer` from an account that wasn't handed in, or if only a guarantor's copy marks it. New: it also is if the first account is handed in and marks it, but its latest statement by the review is from before the loan.
2. **Should one gift ever come off twice?** $5,000 takes off $10,000 if it's marked in both accounts that it passed through, or if a day has two equal deposits and the copies are worded differently. New: so it does with the same wording, if one copy also says `not_wages`, so README.md's advice isn't enough. And nothing comes off if one holder marks one such deposit `one_time`, and the other marks the second `transfer`, unless the payers tell them apart.
3. **Should the letter explain new money that has been spent?** With $1,000 left of a $5,000 loan, it says that savings of $36,000 are needed, and then asks for $40,000.
4. **Should the same papers count twice, with no warning?** Ann's stubs give $5,200 if they're also handed in under "Acme Stores", or (new) also listed under Bo. An award of $1,600 gives $3,200 if two applicants list it, or if it's from "Social Security" beside deposits from "SSA TREAS 310". New: account "\*\*\*\*1234" beside "XXXX1234" doubles both savings and deposits, and "Café Luna" beside "CAFE LUNA" doubles stubs.
5. **Should pay that the guess misses count again?** Ann's $2,600 is accepted as:
   - $4,647.50, if each check is banked with $45 more
   - $4,333.33, if $800 of each is deposited and an $80 bonus matches to the cent
   - $3,900, if $600 of each goes to Bo's account
   - $3,813.33, if $800 of each is deposited and the first is five days late

   Weekly checks of the same income give $4,520 if they're banked in threes.
6. **New: should a job count twice if the statement ends before the first stub?** On 2027-01-01, weekly stubs for $600 gross and $480 net from 12-18 on, and their four earlier checks from "ADP" on Tuesdays through 12-15, give $4,680 for $2,600.
7. **Should an old job and the one that replaces it both count?** With `must_last_days` at its default, Ann's stubs, an ending on 01-15 and an offer of $650 a week from 01-22 give $5,416.66. She never earns more than $2,816.66.
8. **Should a paycheck count for a guarantor** if it's in a shared account that its earner didn't hand in? It gave Gus $1,950 of an applicant's pay.
9. **Are these understatements acceptable?** Child support of $500 on Ann's paydays is taken for her pay, if her own isn't deposited. Deposits such as "ACME DEC 3RD" give $0.00. Friday's pay that's banked on Monday gives $2,400 for $2,600. An extra $250 turns two benefits of $2,700 into $2,210.

## 2027-01-08, at 16dd732
The code hasn't changed, so the bugs above still stand. I looked at what that review didn't, with the same standards and terms:
- hand-made cases for moved paydays, jobs that have stopped, income that changes accounts, irregular pay, an applicant's marks in a guarantor's account, and offers that other papers contradict
- 4,356 runs of three to six stubs on real payroll calendars. None was off by more than the 8% that README.md names.
- 3,967 incomes with odd payments between their paydays, which broke rule 9 only where it has an exception
- encodings, number formats, repeated fields and control characters, which were all read properly or refused
- four people with 130 overlapping statements of one account, which took 1.5 s
- saving a report as JSON, and reading it back through the library

### Bugs, worst first
1. **One early payday among three stubs raises an income by up to half, even beside six months of deposits that show the real pay.**
   - Input A: stubs from County Schools, for $2,400 gross and $1,900 net, on 2026-10-30, 11-30 and 12-18, since December is paid before the holidays. A statement has those three deposits, and $1,900 on 07-31, 08-31 and 09-30.
   - Right: $2,400, and decline (rule 6). No month had more, and that's the answer with all six stubs. README.md warns only of twice a month being taken for every two weeks or the reverse, which is 8%.
   - Got: $3,600, and **accept**, as "Paid twice a month: $7,200.00 over 4 paydays". It's the same without the statement, or with 12-21 for 12-18.
   - Input B: $900 from "ACME" every other Friday from 2026-07-24 to 2027-01-08, except that 12-25's comes on 12-21. The last three have stubs, for $1,200 gross.
   - Right: $2,600, and decline, as with all 13 stubs.
   - Got: $3,120, and **accept**, as "Paid every week".
2. **One small payment, on any day of the week, makes a weekly job that has stopped count again.**
   - Input: 19 weekly stubs from Acme, for $1,000 gross and $800 net, from 2026-07-10 to Friday 11-13, each with its deposit from "ACME". Then there's only $15 from "ACME REFUND", on Tuesday 2027-01-05.
   - Right: $0.00, and decline, as without the $15. The last paycheck was eight weeks ago, and money that stands out from the usual pay isn't steady income (rule 5).
   - Got: $3,051.79, and **accept**, with the $15 as a payday. README.md warns of a payment that "lands about when a payday is due", but $15 from "ACME" does this on each of the 18 days from 12-22 to the review.
   - It hurts applicants too. Eight weekly deposits of $800, through 2027-01-08, give $3,466.66. With $15 from that payer on any day from 2026-08-03 to 08-09, they give $1,208.62 or less.
3. **Loans that an applicant marks `one_time` are a guarantor's steady income.**
   - Input: Ann and guarantor Gus have no income. Both hand in account 1, with $3,500 from "LENDER" on 2026-11-05, 12-05 and 2027-01-05. Ann marks all three `one_time`, and Gus's copy has no marks.
   - Right: Gus earns $0.00, and decline (rule 5). That's the answer if Gus is a second applicant.
   - Got: Gus earns $3,500, and **accept with conditions**. The same letter says that this $10,500 "isn't counted, because it's one-time money".
4. **One person's income is split in two if it moves to an account that another applicant also lists,** as README.md tells them to.
   - Input A: Ann's $3,100 from "PENSION" is in her account 1 on 2026-08-03, 09-01, 10-01 and 11-02, and in account 2 on 12-01 and 2027-01-04. She hands in both. Bo, who has no income, also hands in account 2.
   - Right: $3,100, and accept, as when Bo doesn't list it. It's one unbroken pension, all in Ann's accounts (rule 6).
   - Got: $0.00, and **decline**. One "PENSION" line "seems to have stopped", and another "came on fewer than 3 days".
   - Input B: the same people and accounts. "UBER" pays $180 into account 1 every third day from 2026-07-09 to 12-15, and then $420 into account 2 on 12-25, 01-01 and 01-08.
   - Right: $1,830, and decline, as when Bo doesn't list it.
   - Got: $3,440, and **accept**.
5. **The library can't write the letter of a report that was saved as JSON,** which README.md calls "the whole report". The command never reads one back.
   - Input: `letter.write(json.decode_strict<Report>(json.encode(reviewed)))`, where `reviewed` is from `report.review`, and `must_last_days` is 90.
   - Right: the same letter as from `reviewed`, or an error from decoding.
   - Got: a **panic**, "only the JSON leaves this out", if Ann has an offer. With no offer and a `lease_start` of 2027-03-01, the letter gives the cutoff as 2027-04-08 and not 05-30.

### For the owner to decide
Each follows from a written rule or a named gap, and can hurt a landlord or an applicant.
1. **Should a guarantor's pay count for the household, if it's from the same payer?** Ann's stubs match her $900 from "ACME" in an account that she shares with Gus, who has no stubs. His $1,000 from "ACME" on the paydays joins her job, which is accepted as $4,766.66 for $2,600, and he earns $0.00. It's still hers if he marks it `one_time`, and it counts for both if he marks it `not_wages`. A shared "MOBILE DEPOSIT" label does the same.
2. **Should a guess be able to restart a job that has stopped?** Eight stubs for $2,400, every two weeks through 2026-10-16 and never deposited, give $0.00. Beside child support of $200 on the 10th of August to December, they give $3,333.33. That's accepted outright, so the letter doesn't mention the guess.
3. **Should irregular pay go by calendar months?** They're counted back from the review's day, so:
   - $110 a day for all of October to December is "over 4 months", and gives $2,530 for $3,373.33.
   - $3,500 on 11-10, 12-01, 12-05 and 01-06 gives $0.00, as it "came in fewer than 3 months".
   - $3,000 on 11-08, 11-10 and 12-09 is three months, and is accepted.
4. **Should an offer count when other papers contradict it?** An offer of $1,500 every two weeks is accepted as $3,250:
   - for a short job whose last day, 01-22, is before its first payday, 01-29, even if `must_last_days` is 365. The letter says that the ending "matches no income".
   - beside its own two stubs for $300
   - beside three such stubs, if it's a raise whose ending was on 2026-11-15
5. **Should a voucher that's listed twice count twice?** Two of $500 with one expiry leave nothing to pay, and a household with no income is accepted.
6. **Should a guarantor's later statement, or an applicant's `transfer` mark, have a say?** Ann is accepted on $40,000 in a shared account on 2026-12-01, though Gus's copy shows $0 on 01-07. And her own $900, moved there each payday and marked `transfer` on her copy, gives him $1,950.
7. **Should a paycheck that's deposited three days early count twice?** Ann's stubs give $4,550 if each $900 from "ADP" comes then.
8. **Should pay count as stopped when the statement just ends?** Twenty weekly deposits of $800 through 2026-12-18 give $0.00, on a statement of 12-20 that's recent enough for savings. The letter does ask for later deposits.
