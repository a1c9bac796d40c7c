// These tests read what the report tells the executor, given a list and a statement.
import ./fixtures { Month, Months }
import ./samples {
  already_cancelled, check_it, close_it, instructions, keep_it, lines_under, monthly, report_on,
  stop_it, told, wait_for,
}

test "a later charge to check isn't passed over as already cancelled" {
  norton = "2026-03-09,NORTON *AP1234567,94.99\n"
  expect told("name,every,cancelled\nNorton,year,2026-02-01\n", norton) == [check_it]
  expect told(
    "name,every,cancelled\nNorton,year,2026-03-09\n",
    norton + "2026-03-20,NORTON REFUND,-40.00\n",
  ) == [already_cancelled]
  expect told(
    "name,via,cancelled\nCalm,Apple,2026-10-01\n",
    monthly("APPLE.COM/BILL", [9, 10, 11, 12], "14.99"),
  ) == [check_it]
  expect told(
    "name,cancelled,family files\nAdobe Acrobat,2026-02-01,\nAdobe Lightroom,,yes\n",
    "2026-03-09,ADOBE ACROBAT PRO,239.88\n",
  ) == [wait_for("Adobe Lightroom"), keep_it]
}

// The kinds of line that a statement may have for Calm, which Apple may bill.
table Line | description: Str  | amount: Str {
  named    | "CALM.COM"        | "14.99"
  purchase | "CALM.COM"        | "200.00"
  hidden   | "APPLE.COM/BILL"  | "14.99"
  credit   | "CALM.COM REFUND" | "-14.99"
}

test "a cancelled account's instruction agrees with its refund and its renewals" (
  billed: Map<Line, Months>,
  last_month: Month,
  is_yearly: Bool,
  has_price: Bool,
) {
  ends = "2026-{last_month.zero_pad(2)}-08"
  (cadence, price) = (if is_yearly { "year" } else { "" }, if has_price { "14.99" } else { "" })
  list = "name,via,cancelled,every,price,family files\nCalm,Apple,{ends},{cadence},{price},"
  lines =
    billed.map((line, months) => monthly(line.description, months.keys(), line.amount)).join("")
  printed = report_on(list, lines)

  has_later_check = lines_under("CHARGES AFTER CANCELLATION", printed).any(
    row => row.contains("check:") and not row.contains("a credit") and not row.starts_with(ends)
  )
  renewals = lines_under("NEXT RENEWALS", printed).filter(row => row.contains("  Calm"))
  expected = if renewals.any(row => not row.contains("(by the list")) {
    stop_it
  } else if has_later_check or not renewals.is_empty() {
    check_it
  } else {
    already_cancelled
  }

  expect instructions(printed) == [expected]
  expect told(list + "\nDiary,Calm,,,,yes", lines)[0]
    == if expected == already_cancelled { already_cancelled } else { wait_for("Diary") }
  expect told(list + "yes", lines)
    == ["Save its family files now: it's cancelled, so they may be deleted."]
}

test "a name at another price isn't enough for a refund, unless `paid on` agrees" {
  list = "name,price,paid on,cancelled\nMax,16.99,,2026-10-01\nHulu,10.00,2026-09-08,2026-10-01\nNetflix,18.00,,\n"
  months: List<Int> = [9, 10, 11, 12]
  printed = report_on(
    list,
    monthly("MAX FITNESS CLUB", months, "40.00")
      + monthly("HULU", months, "10.99")
      + monthly("NETFLIX", months, "17.99"),
  )
  expect lines_under("CHARGES AFTER CANCELLATION", printed).last() == "Total to claim: 32.97"
  expect lines_under("SUBSCRIPTIONS THAT MAY BE ON THE LIST", printed)
    == ["MAX FITNESS CLUB (perhaps Max): 40.00 monthly", "4 charges from 2026-09-08 to 2026-12-08"]
  expect instructions(printed) == [check_it, stop_it, close_it]
}

test "a decided lone charge is billing while it's owed, or is to renew" {
  (cadence, credit, instruction) = each(
    ("", "", stop_it),
    ("year", "2026-04-01,NLOK,-95\n", stop_it),
    ("", "2026-04-01,NLOK,-95\n", already_cancelled),
  )

  (list, line) = ("name,every,cancelled\nNorton,{cadence},2026-02-01\n", "2026-03-09,NLOK,95")
  expect told(list, "{line}\n{credit}", "{line},charge,Norton") == [instruction]
}

test "a decided series that has ended isn't billing, though it's owed" {
  list = "name,cancelled\nNorton,2026-02-01\n"
  lines = "2026-03-09,NLOK,9\n2026-04-09,NLOK,9\n"
  printed = report_on(list, lines, "2026-03-09,NLOK,9,charge,Norton")
  expect printed.contains("Total to claim: 18.00") and instructions(printed) == [already_cancelled]
}

test "a refund is shown under its own account alone, last on its day, even if it pays nothing" {
  list = "name,cancelled\nHulu,2026-11-30\nCalm,2026-12-01\n"
  lines = "2026-11-06,HULU,9\n2026-12-06,HULU,9\n2026-12-09,HULU,-9\n2026-12-09,CALM,5\n"
  printed = report_on(list, lines, "2026-12-09,HULU,9,refund,Calm")
  expect lines_under("CHARGES AFTER CANCELLATION", printed) == [
    "Hulu, cancelled as of 2026-11-30: claim 9.00",
    "2026-12-06  9.00  HULU  card.csv:4  claim",
    "Calm, cancelled as of 2026-12-01: claim 0.00",
    "2026-12-09  5.00  CALM  card.csv:6  check: not part of a series",
    "2026-12-09  9.00  HULU  card.csv:5  deducted 0.00",
    "Total to claim: 9.00",
  ]
}

test "the order of the decisions makes no difference" {
  lines = "2026-03-09,NLOK,9\n2026-03-09,GEN,7\n2026-04-01,BANK,-5\n2026-04-01,DISPUTE,-20\n"
  rows = [
    "2026-03-09,NLOK,9,charge,Norton",
    "2026-03-09,GEN,7,charge,Norton",
    "2026-04-01,BANK,5,refund,Norton",
    "2026-04-01,DISPUTE,20,refund,Norton",
  ]

  list = "name,cancelled\nNorton,2026-02-01\n"
  printed = report_on(list, lines, rows.join("\n"))
  expect printed.contains("deducted 11.00")
  expect report_on(list, lines, rows.reversed().join("\n")) == printed
}
