#!/bin/sh
# Runs the built program on far more papers than a household has: 50 jobs that each pay daily for
# half a year, with every payment on both a stub and a statement.
set -eu

echo '{"income_multiple": 3}' > standards.json
python3 - > application.json <<'END'
import datetime, json

today = datetime.date(2027, 1, 8)
paydays = [(f"Job {job}", str(today - datetime.timedelta(ago))) for job in range(50) for ago in range(184)]
stubs = [{"employer": job, "date": day, "gross": 3, "net": 2} for job, day in paydays]
deposits = [{"from": f"{job} PAYROLL", "date": day, "amount": 2} for job, day in paydays]
statement = {"account_number": "1", "date": str(today), "balance": 0, "deposits": deposits}
applicant = {"name": "Ann", "stubs": stubs, "statements": [statement]}
print(json.dumps({"date": str(today), "rent": 1500, "applicants": [applicant]}))
END

"$PROGRAM" standards.json application.json > out
grep -qF 'Decision: accept.' out
grep -qF 'steady income is $4,600.00 a month' out

# The same pay, with only part of each check deposited, under a name that isn't the employer's.
sed 's/"from": "Job/"from": "ADP/g; s/"amount": 2/"amount": 1.5/g' application.json > partial.json
"$PROGRAM" standards.json partial.json > out
grep -qF 'steady income is $4,600.00 a month' out

# The same pay, banked two checks at a time.
python3 - > pairs.json <<'END'
import json

application = json.load(open("application.json"))
statement = application["applicants"][0]["statements"][0]
statement["deposits"] = [{**each, "from": "BRANCH", "amount": 4} for each in statement["deposits"][::2]]
print(json.dumps(application))
END
"$PROGRAM" standards.json pairs.json > out
grep -qF 'steady income is $4,600.00 a month' out

# The same jobs end, and each has a raise. There are also 3,000 payers of one deposit, each with an
# offer and an ending, and as many endings that match nothing.
echo '{"income_multiple": 3, "offer_days": 0, "must_last_days": 1000}' > lasting.json
python3 - > changes.json <<'END'
import itertools, json

application = json.load(open("application.json"))
applicant = application["applicants"][0]
today = application["date"]
jobs = [f"Job {job}" for job in range(50)]
codes = ["".join(letters) for letters in itertools.product("bcdfghkxpqrtvwz", repeat=3)][:3000]
funds, unknown = [f"Fund {code}" for code in codes], [f"Trust {code}" for code in codes]
applicant["statements"][0]["deposits"] += [{"from": fund, "date": today, "amount": 9} for fund in funds]
applicant["endings"] = [{"payer": payer, "last_day": "2027-01-07"} for payer in jobs + funds + unknown]
applicant["offers"] = [
    {"payer": payer, "gross": 2, "frequency": "monthly", "first_payday": today} for payer in jobs + funds
]
print(json.dumps(application))
END
timeout 60 "$PROGRAM" lasting.json changes.json > out
grep -qF 'steady income is $6,100.00 a month' out
test "$(grep -c 'matches no income' out)" = 3000

# The same deposits are all one-time money, and a second holder's statement words them differently.
echo '{"income_multiple": 4, "savings_months": 12, "new_money_days": 1000}' > seasoned.json
python3 - > gifts.json <<'END'
import json

application = json.load(open("application.json"))
statement = application["applicants"][0]["statements"][0]
statement["balance"] = 20000
gifts = [{**each, "from": "Gift", "one_time": True} for each in statement["deposits"]]
application["applicants"].append({"name": "Bo", "statements": [{**statement, "deposits": gifts}]})
print(json.dumps(application))
END
timeout 60 "$PROGRAM" seasoned.json gifts.json > out
grep -qF 'and $1,600.00 was shown' out
grep -qF 'That leaves out $18,400.00 of one-time money' out

# The same deposits go round 3,000 accounts, each with its own holders among twelve people. The
# first in each is a transfer.
python3 - > moves.json <<'END'
import json

application = json.load(open("application.json"))
deposits = sorted(application["applicants"][0]["statements"][0]["deposits"], key=lambda each: each["date"])
people = [{"name": f"Holder {who}", "statements": []} for who in range(12)]
for n in range(3000):
    own = deposits[n * len(deposits) // 3000 : (n + 1) * len(deposits) // 3000]
    own = [{**each, "from": "Fund", "transfer": at == 0} for at, each in enumerate(own)]
    date = application["date"] if n else "2026-12-31"
    statement = {"account_number": str(n), "date": date, "balance": 10, "deposits": own}
    for who, person in enumerate(people):
        if (n + 1) >> who & 1:
            person["statements"].append(statement)
print(json.dumps({**application, "applicants": people}))
END
timeout 60 "$PROGRAM" seasoned.json moves.json > out
grep -qF 'Transfers of $10.00 may be in two balances' out
test "$(grep -c 'Fund: .* a month' out)" = 1

# 3,000 stubs and deposits on one day take a few seconds, and minutes if the work grows with the
# cube of the papers. The arguments are the net pay, and how many different amounts, accounts and
# payers the deposits have.
crowd() {
  python3 - "$@" > crowd.json <<'END'
import json, sys

net, amounts, accounts, payers = map(int, sys.argv[1:])
day = "2027-01-08"
stubs = [{"employer": "Acme", "date": day, "gross": 5000 + n, "net": net} for n in range(3000)]
deposits = [{"from": f"ADP {n % payers}", "date": day, "amount": 1 + n % amounts} for n in range(3000)]
statements = [
    {"account_number": str(n), "date": day, "balance": 0, "deposits": deposits[n::accounts]}
    for n in range(accounts)
]
applicant = {"name": "Ann", "stubs": stubs, "statements": statements}
print(json.dumps({"date": day, "rent": 1500, "applicants": [applicant]}))
END
  timeout 60 "$PROGRAM" standards.json crowd.json > out
  grep -qF 'steady income is $0.00 a month' out
}

crowd 3 1 2 1
crowd 2 1 1 1
crowd 3001 3000 1 1
crowd 3 1 3000 1
crowd 5 1 1 999
crowd 1 3 1 1

code=0
"$PROGRAM" standards.json missing.json 2> err || code=$?
test "$code" = 2
grep -qF 'no such file or folder' err
