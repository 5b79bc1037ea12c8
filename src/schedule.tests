import ./samples { ago, date, payday }

fn of_days(days: [Int]) -> Schedule? { recognize(days.map(n => ago(-n))) }

test "a holiday doesn't hide weekly or biweekly pay" {
  expect of_days([0, 7, 13, 21]) == Schedule { frequency: :weekly, periods: 4 }
  expect of_days([0, 14, 27]) == Schedule { frequency: :biweekly, periods: 3 }
  expect of_days([0, 12, 28, 42]) == Schedule { frequency: :biweekly, periods: 4 }
}

test "half a year of pay twice a month is never taken for every two weeks" {
  start = each(0..48)
  (first, second) = each((1, 15), (15, 31), (5, 20))
  paydays = List.filled_by(12, n => payday(start + n / 2, if n % 2 == 0 { first } else { second }))
  expect recognize(paydays) == Schedule { frequency: :semimonthly, periods: 12 }
}

test "monthly pay may be on a date or on a weekday" {
  start = each(0..48)
  count = each(3, 12)
  expected = Schedule { frequency: :monthly, periods: count }
  expect recognize(List.filled_by(count, n => payday(start + n, 31))) == expected

  second_wednesdays = date("2026-01-01")
    .through(date("2031-12-31"))
    .filter(due => due.weekday() == 3 and 8 <= due.day <= 14)
  expect recognize(second_wednesdays[start..start + count]) == expected
}

test "a missing payday still counts as a period" {
  expect of_days([0, 7, 21, 28]) == Schedule { frequency: :weekly, periods: 5 }
  expect of_days([0, 14, 42]) == Schedule { frequency: :biweekly, periods: 4 }
}

test "scattered dates, and fewer than two, have no schedule" {
  expect of_days([0, 3, 20, 41, 45]) is none
  expect of_days([0, 10, 20, 30]) is none
  expect of_days([0, 91, 182]) is none
  expect of_days([0]) is none
  expect of_days([]) is none
}

test "part of a series counts its missing paydays at the whole's frequency" {
  paydays = [0, 14, 28, 139].map(n => ago(-n))
  expect recognize(paydays) is some(alone)
    and alone == Schedule { frequency: :biweekly, periods: 11 }
    and alone.as_part_of(:semimonthly, paydays) == Schedule { frequency: :semimonthly, periods: 10 }
}

test "no other frequency is changed by the whole's" {
  (days_apart, whole): (Int, Frequency?) =
    each((14, :weekly), (14, none), (15, :monthly), (30, :semimonthly), (7, :biweekly))
  paydays = [2, 1, 0].map(n => ago(n * days_apart))
  expect recognize(paydays) is some(alone) and alone.as_part_of(whole, paydays) == alone
}

test "a payday may be only so far off its schedule" {
  expect of_days([0, 7, 17, 21, 28])?.frequency == :weekly
  expect of_days([0, 7, 15, 23, 31, 39]) is none
  expect of_days([0, 14, 28, 46, 56, 70, 84, 98, 112, 126])?.frequency == :biweekly
  expect of_days([0, 14, 28, 47, 56, 70, 84, 98, 112, 126]) is none
  expect of_days([0, 15, 30, 52, 61, 76, 91])?.frequency == :semimonthly
  expect of_days([0, 15, 30, 53, 61, 76, 91]) is none
  expect of_days([0, 15, 34, 52, 67, 82])?.frequency == :semimonthly
  expect of_days([0, 15, 34, 53, 68, 83]) is none
  expect of_days([0, 30, 69, 91, 122])?.frequency == :monthly
  expect of_days([0, 30, 70, 91, 122]) is none
}
