# Reviews

## 2027-01-08, at e9e74cc
I ran the built command on:
- hand-made cases for new money, shared accounts, spellings, offers, malformed JSON and most of the gaps that README.md names
- 17,600 generated households whose real pay is known, with holidays, late banks, split pay, couples and guarantors. Those that were far off led to bug 2 and questions 5 and 6.
- 6,000 odd applications, with the ends of the calendar and extreme amounts and settings. None panicked, and no figure changed when papers were shuffled or one person handed theirs in twice.
- five people who share an account of 10,000 deposits, which took 11 s, or 1 s with 2,000

Unless a case says otherwise, the review is on 2027-01-08, the rent is $1,000, and a statement has the review's date and a balance of 0. *The paydays* are 2026-12-03, 12-17 and 12-31. *Ann's stubs* are from Acme on those days, for $1,200 gross and $900 net, or $2,600 a month. The standards are:

    {"income_multiple": 3, "savings_months": 12, "guarantor_multiple": 3, "offer_days": 30, "new_money_days": 60}

### Bugs, worst first
1. **Money that's moved between two statements' dates counts twice, so a marked loan still qualifies a household.**
   - Input: Ann has no income. Account 1's statement of 2026-12-31 has a balance of $51,000, and a `one_time` loan of $51,000 on 12-28. Account 2's statement of 2027-01-07 has a balance of $51,000, and a `transfer` of $51,000 from account 1 on 01-04.
   - Right: decline, with savings of $0.00. Her only money is 11 days old, is marked as README.md asks, and both statements are recent. New money never counts as savings (rule 14).
   - Got: **accept**, with "$51,000.00 was shown" and "That leaves out $51,000.00". With no loan, $20,000 that's moved in the same way is $40,000 of savings, and is accepted too. This follows the formula in NOTES.md, so that and rule 14 disagree.
2. **A paycheck counts on both its stub and its deposit, if a guarantor in a shared account has the same net pay.**
   - Input: Ann's stubs, and her own account 1 with $900 from "GUSTO" the day after each. Guarantor Gus has stubs from Bolt with the same days and figures. Both hand in account 2, with his $900 from "ADP" on each payday.
   - Right: $2,600, and decline (rule 1, none of whose exceptions applies). That's the answer if Gus's net pay is $900.01.
   - Got: $4,550, and **accept**. GUSTO is a second income, and Gus's deposits are called someone else's.
3. **One person's `transfer` marks in a shared account change whose the other deposits are.** Each holder has marked only the other's paychecks, on their own copy.
   - Input A: Ann's stubs. Guarantor Gus has stubs from Bolt, for $1,300 gross and $1,000 net, on 2026-11-19 and the paydays. Both hand in an account with his four $1,000 from "BOLT PAYROLL", and $600 of her pay from "ADP" on each payday. Ann marks the Bolt deposits.
   - Right: Gus earns $2,816.66, and decline, as without the marks. Her paycheck counts once (rule 2).
   - Got: Gus earns $4,116.66, and **accept with conditions**. The ADP deposits count for him beside her stubs, and her half of the letter calls them someone else's.
   - Input B: the rent is $1,500, and `guarantor_multiple` is 2. Ann has stubs from Acme, for $4,000 gross and $3,200 net, on 2026-10-30, 11-30 and 12-31. She and Gus hand in an account with $3,200 from "ACME" on those days, and his $3,100 from "PENSION" on 11-02, 12-01 and 01-02. Gus marks the Acme deposits.
   - Right: Gus earns $3,100, and accept with conditions, as without the marks. NOTES.md says that his mark gives up just the deposit that it's on.
   - Got: Gus earns $0.00, and **decline**. His pension is "the pay of someone else", counts for nobody, and gets no `not_wages` lead.
4. **A guarantor's pension is taken for an applicant's pay that has matched to the cent elsewhere.**
   - Input: as 3B with no marks, but the Acme deposits are in an account that only a second applicant, Bo, hands in.
   - Right: Gus earns $3,100, and accept with conditions. Ann's stubs match Bo's deposits, so there's nothing to guess.
   - Got: Gus earns $0.00, and **decline**, with no `not_wages` lead.
5. **Some legal forms and punctuation split a payer,** though README.md says that they don't matter.
   - Input: Ann's stubs, but from "Smith Jones LLP", and her offer from "Smith Jones" of $1,200 `biweekly`, first paid on 2026-12-31.
   - Right: $2,600, and decline, as with "LLC" (rule 12).
   - Got: $5,200, and **accept**, with no warning. With an ending on 12-31 in place of the offer, the job still counts (rule 13). "PLLC", "P.C.", "LP" and "plc" do the same, and so do "Food Co-op" beside "Food Coop", and "1-800-Flowers" beside "1 800 Flowers".
6. **Some dates in figures split a payer,** though README.md says that they don't matter.
   - Input: a review on 2027-04-09, and $1,500 deposited on 03-12, 03-26 and 04-09, from "ACME 3-12", "ACME 3-26" and "ACME 4-9".
   - Right: $3,250, and accept, as with "ACME 3/12".
   - Got: $0.00, and **decline**. "ACME (3/12)" and "ACME 3.12" do the same.

### For the owner to decide
These are named as gaps or follow from a written rule, unless they say "new". Each can hurt a landlord or an applicant.
1. **Should these loans count as savings?** $51,000 is accepted if it's moved in as a `transfer` from an account that wasn't handed in, or if only a guarantor's copy marks it. New: it also is if the first account is handed in and marks it, but its latest statement by the review is from before the loan.
2. **Should one gift ever come off twice?** $5,000 takes off $10,000 if it's marked in both accounts that it passed through, or if a day has two equal deposits and the copies are worded differently. New: so it does with the same wording, if one copy also says `not_wages`, so README.md's advice isn't enough. And nothing comes off if one holder marks one such deposit `one_time`, and the other marks the second `transfer`, unless the payers tell them apart.
3. **Should the letter explain new money that has been spent?** With $1,000 left of a $5,000 loan, it says that savings of $36,000 are needed, and then asks for $40,000.
4. **Should the same papers count twice, with no warning?** Ann's stubs give $5,200 if they're also handed in under "Acme Stores", or (new) also listed under Bo. An award of $1,600 gives $3,200 if two applicants list it, or if it's from "Social Security" beside deposits from "SSA TREAS 310". New: account "\*\*\*\*1234" beside "XXXX1234" doubles both savings and deposits, and "Café Luna" beside "CAFE LUNA" doubles stubs.
5. **Should pay that the guess misses count again?** Ann's $2,600 is accepted as:
   - $4,647.50, if each check is banked with $45 more
   - $4,333.33, if $800 of each is deposited and an $80 bonus matches to the cent
   - $3,900, if $600 of each goes to Bo's account
   - $3,813.33, if $800 of each is deposited and the first is five days late

   Weekly checks of the same income give $4,520 if they're banked in threes.
6. **New: should a job count twice if the statement ends before the first stub?** On 2027-01-01, weekly stubs for $600 gross and $480 net from 12-18 on, and their four earlier checks from "ADP" on Tuesdays through 12-15, give $4,680 for $2,600.
7. **Should an old job and the one that replaces it both count?** With `must_last_days` at its default, Ann's stubs, an ending on 01-15 and an offer of $650 a week from 01-22 give $5,416.66. She never earns more than $2,816.66.
8. **Should a paycheck count for a guarantor** if it's in a shared account that its earner didn't hand in? It gave Gus $1,950 of an applicant's pay.
9. **Are these understatements acceptable?** Child support of $500 on Ann's paydays is taken for her pay, if her own isn't deposited. Deposits such as "ACME DEC 3RD" give $0.00. Friday's pay that's banked on Monday gives $2,400 for $2,600. An extra $250 turns two benefits of $2,700 into $2,210.
