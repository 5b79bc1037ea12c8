# Notes

## Rules that must always hold
1. A payment shown on both a stub and a bank statement counts once, to the cent.
2. The income test uses only the rent left after a voucher.
3. Names and the order of applicants never affect the decision.
4. One-time money is never taken for steady income.
5. A household that meets the written standards is accepted, and one that meets none is declined.
6. Each alternative that we offer really would qualify the household, and asks for no more than it takes.
