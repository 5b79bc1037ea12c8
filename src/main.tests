// These tests run the real main on a simulated machine.
import server/scenarios { CommandResult, run_command }

const sample_standards: Str = embed "../samples/standards.json"
const sample_application: Str = embed "../samples/application.json"
const readme: Str = embed "../README.md"

fn with_tool(scene: fn()) {
  scenarios.run(
    main,
    autostart: false,
    files: [("standards", sample_standards), ("application", sample_application)],
    scene,
  )
}

test "the sample is decided in words and in JSON" with scenarios {
  with_tool(() => {
    words = run_command("standards application --payments")
    expect words.exit_code == 0 and words.stdout.contains("Cy Okafor signs as guarantor.")
    expect words.stdout.contains("2026-12-31  $1,200.00  stub, deposited as $961.18\n")

    printed = run_command("standards - --json", input: sample_application).stdout
    decision = json.decode<report.Report>(printed).decision
    expect decision.figures.income == 3429.23 and decision.required_income == 4350
  })
}

test "the example in README.md prints the letter that it shows" with scenarios {
  with_tool(() => {
    // Every other piece is a block of code, after the name of its language.
    pieces = readme.split_text("```")
    scenarios.write_file("standards.json", pieces[1].trim_prefix("json\n"))
    scenarios.write_file("application.json", pieces[3].trim_prefix("json\n"))
    expect pieces[5].ends_with("tmp/main standards.json application.json\n")
    expect run_command("standards.json application.json")
      == CommandResult { exit_code: 0, stdout: pieces[7].trim_prefix("text\n") }
  })
}

test "the JSON gives a guess as a lead, and nowhere else" with scenarios {
  with_tool(() => {
    input = sample_application
      .replace(`"amount": 961.18`, `"amount": 861.18`)
      .replace(`"amount": 1322.40`, `"amount": 1222.40`)
    printed = run_command("standards - --json", input).stdout
    leads = json.decode<report.Report>(printed).decision.leads
    expect leads.last() is some(lead) and lead.about == "ADP WAGES 1204"
    expect printed.contains(`"paper": "not_wages"`) and not printed.contains("guessed")
  })
}

fn refusal(from: Str, to: Str) -> Text {
  ran = run_command("standards -", input: sample_application.replace(from, to))
  expect ran.exit_code == 2 and ran.stdout == ""
  ran.stderr.trim_prefix("rental: can't read the application: ").trim()
}

test "a mistake in the input is refused, and located" with scenarios {
  with_tool(() => {
    expect run_command("x application") == CommandResult {
      exit_code: 2,
      stderr: "rental: can't read the standards: \"x\": no such file or folder\n",
    }

    expect refusal("1900", each("-1", "1900.005", "1000000001")).contains("rent")
    expect refusal("vouchers", "vuochers").contains("vuochers")
    expect refusal("2026-11-30", "2026-11-31").contains("guarantors[0].stubs[1].date")
    expect refusal(": 500", ": 5000").contains("a stub's bonus can't be more than its gross")
  })
}

test "a lease can't start before the review" with scenarios {
  with_tool(() => {
    expect refusal(`"rent"`, `"lease_start": "2027-01-07", "rent"`).contains("lease_start")
  })
}

test "a number of days in the standards is from 0 to 1000" with scenarios {
  with_tool(() => {
    field = each("must_last_days", "offer_days", "new_money_days")
    days = each(-1, 0, 1000, 1001)
    scenarios.write_file("strict", `{"income_multiple": 3, "` + "{field}\": {days}}")
    ran = run_command("strict application --json")
    if days is 0..=1000 {
      expect ran.exit_code == 0
    } else {
      expect ran.exit_code == 2 and ran.stderr.contains(field)
    }
  })
}

fn with_ann(fields: Str) -> Text {
  sample_application.replace(`"name": "Ann Okafor",`, `"name": "Ann Okafor", ` + "{fields},")
}

fn endings_from(one: Str, other: Str) -> Text {
  endings = [one, other].map(payer => `{"last_day": "2027-01-07", "payer": "` + "{payer}\"}")
  "\"endings\": [{endings.join(", ")}]"
}

test "one person can't have two endings from one payer" with scenarios {
  with_tool(() => {
    ran = run_command("standards -", with_ann(endings_from("Wal-Mart", "WALMART, Inc.")))
    expect ran.exit_code == 2 and ran.stderr.contains("applicants[0].endings")
  })
}

test "the JSON gives an ended source's finding, and each unmatched ending's payer" with scenarios {
  with_tool(() => {
    printed = run_command("standards - --json", with_ann(endings_from("Acme", "Bolt"))).stdout
    income = json.parse(printed).at("decision").at("income")
    expect income.at("sources").item(0).at("finding").text() == "ended"
    expect income.at("unmatched_endings").decode<List<Text>>() == ["Bolt"]
    expect not printed.contains("last_day") and not printed.contains("origin")

    plain = run_command("standards application --json").stdout
    expect not plain.contains("endings") and plain.contains(`"set_aside": []`)
  })
}

fn offers_from(one: Str, other: Str) -> Text {
  start = `{"gross": 100, "frequency": "weekly", "first_payday": "2027-01-15", "payer": "`
  "\"offers\": [{start}{one}\"}, {start}{other}\"}]"
}

test "an offer is refused if it repeats a payer, or has no known frequency" with scenarios {
  with_tool(() => {
    twice = run_command("standards -", with_ann(offers_from("Wal-Mart", "WALMART, Inc.")))
    expect twice.exit_code == 2 and twice.stderr.contains("applicants[0].offers")

    daily =
      run_command("standards -", with_ann(offers_from("Acme", "Bolt").replace("weekly", "daily")))
    expect daily.exit_code == 2 and daily.stderr.contains("offers[0].frequency")
  })
}

test "the JSON gives each offer's payer, monthly amount and status, if there are any"
    with scenarios {
  with_tool(() => {
    printed = run_command("standards - --json", with_ann(offers_from("May Co", "June Co"))).stdout
    expect printed.words()
      .list()
      .join("")
      .contains(`"offers":[{"payer":"JuneCo","monthly":433.33,"status":"not_allowed"},`)
    expect not run_command("standards application --json").stdout.contains("offer")
  })
}

test "the JSON gives the savings that are left, and the new money if there's any" with scenarios {
  with_tool(() => {
    input = """
      \{"date": "2027-01-08", "rent": 1000, "applicants": [\{"name": "Ann", "statements": [
        \{"account_number": "1", "date": "2027-01-08", "balance": 500, "deposits": [
          \{"from": "Gift", "date": "2027-01-07", "amount": 200, "one_time": true},
          \{"from": "Loan", "date": "2027-01-06", "amount": 900, "one_time": true}]}]}]}
      """
    (days, expected) = each(
      (1, `"savings":500.00,`),
      (2, `"savings":300.00,"new_money":200.00,`),
      (3, `"savings":0.00,"new_money":1100.00,`),
    )
    scenarios.write_file("strict", `{"income_multiple": 3, "new_money_days": ` + "{days}}")
    printed = run_command("strict - --json", input).stdout.words().list().join("")
    expect printed.contains("\"income\":0.00,{expected}\"guarantor_income\":0.00}")
    expect not run_command("standards - --json", input).stdout.contains("new_money")
  })
}

test "the JSON gives the moved money if there's any" with scenarios {
  with_tool(() => {
    input = """
      \{"date": "2027-01-08", "rent": 1000, "applicants": [\{"name": "Ann", "statements": [
        \{"account_number": "1", "date": "2026-12-31", "balance": 500},
        \{"account_number": "2", "date": "2027-01-08", "balance": 200, "deposits": [
          \{"from": "Checking", "date": "2027-01-07", "amount": 200, "transfer": true}]}]}]}
      """
    printed = run_command("standards - --json", input).stdout.words().list().join("")
    expect printed.contains(`"savings":500.00,"moved_money":200.00,"guarantor_income":0.00}`)
    expect not run_command("standards application --json").stdout.contains("moved_money")
  })
}

test "two offers are from one payer if only a legal form tells them apart" with scenarios {
  with_tool(() => {
    ran = run_command("standards -", with_ann(offers_from("Smith Jones, L.L.P.", "SMITH JONES")))
    expect ran.exit_code == 2 and ran.stdout == "" and ran.stderr.contains("two from one payer")
  })
}

test "the whole JSON of a report with savings, an offer and endings" with scenarios {
  with_tool(() => {
    scenarios.write_file(
      "strict",
      `{"income_multiple": 3, "savings_months": 12, "new_money_days": 60, "offer_days": 30}`,
    )
    input = """
      \{"date": "2027-01-08", "lease_start": "2027-02-01", "rent": 1000,
       "vouchers": [\{"monthly": 200, "expires": "2027-01-31"}],
       "applicants": [\{"name": "Ann",
        "stubs": [\{"employer": "Acme", "date": "2026-12-31", "gross": 1200, "net": 900}],
        "statements": [
          \{"account_number": "1", "date": "2026-12-31", "balance": 1500, "deposits": [
            \{"from": "Gift", "date": "2026-12-28", "amount": 300, "one_time": true}]},
          \{"account_number": "2", "date": "2027-01-08", "balance": -250, "deposits": [
            \{"from": "From checking", "date": "2027-01-04", "amount": 1500, "transfer": true}]}],
        "offers": [
          \{"payer": "Bolt", "gross": 600, "frequency": "weekly", "first_payday": "2027-01-22"}],
        "endings": [
          \{"payer": "Acme", "last_day": "2027-01-15"},
          \{"payer": "Cedar", "last_day": "2027-01-02"}]}]}
      """
    expect run_command("strict - --json", input).stdout == """
      \{
        "date": "2027-01-08",
        "applicants": [
          "Ann"
        ],
        "decision": \{
          "verdict": "decline",
          "figures": \{
            "rent": 1000.00,
            "vouchers": 0.00,
            "income": 2600.00,
            "savings": 0.00,
            "overdraft": 250.00,
            "new_money": 300.00,
            "moved_money": 1500.00,
            "guarantor_income": 0.00
          },
          "share": 1000.00,
          "required_income": 3000.00,
          "alternatives": [
            \{
              "way": "more_income",
              "amount": 400.00
            },
            \{
              "way": "more_vouchers",
              "amount": 133.34
            },
            \{
              "way": "more_savings",
              "amount": 5350.00
            }
          ],
          "leads": [
            \{
              "paper": "voucher_renewal",
              "about": "2027-01-31"
            }
          ],
          "income": \{
            "monthly": 2600.00,
            "sources": [
              \{
                "payer": "Acme",
                "finding": "ended",
                "by_stubs_alone": false,
                "payments": [
                  \{
                    "date": "2026-12-31",
                    "amount": 1200.00,
                    "stub_net": 900.00
                  }
                ]
              }
            ],
            "offers": [
              \{
                "payer": "Bolt",
                "monthly": 2600.00,
                "status": "counted"
              }
            ],
            "unmatched_endings": [
              "Cedar"
            ],
            "set_aside": [
              \{
                "date": "2026-12-28",
                "payer": "Gift",
                "amount": 300.00,
                "reason": "one_time"
              },
              \{
                "date": "2027-01-04",
                "payer": "From checking",
                "amount": 1500.00,
                "reason": "transfer"
              }
            ]
          }
        },
        "guarantors": [],
        "standards": \{
          "income_multiple": 3.00,
          "savings_months": 12,
          "new_money_days": 60,
          "offer_days": 30,
          "evidence": \{
            "review_months": 6,
            "min_paydays": 3,
            "irregular_months": 3,
            "grace_days": 10,
            "late_deposit_days": 10
          }
        }
      }

      """
  })
}
