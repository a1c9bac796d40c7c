// These tests read what the report tells the executor, given a list and a statement.
import ./fixtures { Month, Months, all_year, day }
import ./samples {
  Sample, already_cancelled, check_it, instructions, keep_it, lines_under, monthly, report_on,
  stop_it, told, wait_for,
}

test "unsaved files come before closing, even if billing goes on after cancellation" {
  account = Account { name: "Dropbox", family_files: :unsaved }
  cancelled = Account { ..account, ends: day("2026-10-05") }
  advised = [
    account,
    cancelled,
    Account { ..account, family_files: :saved },
    Account { ..cancelled, family_files: :saved },
  ].map(each => Sample([each], all_year("DROPBOX")).audit().findings[0].advice)
  expect advised == [:save_files, :save_files, :close, :stop_billing]
}

test "a later charge to check isn't passed over as already cancelled" {
  norton = "2026-03-09,NORTON *AP1234567,94.99\n"
  expect told("name,every,cancelled\nNorton,year,2026-02-01\n", norton) == [check_it]
  expect told(
    "name,every,cancelled\nNorton,year,2026-03-09\n",
    norton + "2026-03-20,NORTON REFUND,-40.00\n",
  ) == [already_cancelled]
  expect told(
    "name,via,cancelled\nCalm,Apple,2026-10-01\n",
    monthly("APPLE.COM/BILL", [9, 10, 11, 12], "14.99"),
  ) == [check_it]
  expect told(
    "name,cancelled,family files\nAdobe Acrobat,2026-02-01,\nAdobe Lightroom,,yes\n",
    "2026-03-09,ADOBE ACROBAT PRO,239.88\n",
  ) == [wait_for("Adobe Lightroom"), keep_it]
}

// The kinds of line that a statement may have for Calm, which Apple may bill.
table Line | description: Str  | amount: Str {
  named    | "CALM.COM"        | "14.99"
  purchase | "CALM.COM"        | "200.00"
  hidden   | "APPLE.COM/BILL"  | "14.99"
  credit   | "CALM.COM REFUND" | "-14.99"
}

test "a cancelled account's instruction agrees with its refund and its renewals" (
  billed: Map<Line, Months>,
  last_month: Month,
  is_yearly: Bool,
  has_price: Bool,
) {
  ends = "2026-{last_month.zero_pad(2)}-08"
  (cadence, price) = (if is_yearly { "year" } else { "" }, if has_price { "14.99" } else { "" })
  list = "name,via,cancelled,every,price,family files\nCalm,Apple,{ends},{cadence},{price},"
  lines =
    billed.map((line, months) => monthly(line.description, months.keys(), line.amount)).join("")
  printed = report_on(list, lines)

  has_later_check = lines_under("CHARGES AFTER CANCELLATION", printed).any(
    row => row.contains("check:") and not row.contains("a credit") and not row.starts_with(ends)
  )
  renewals = lines_under("NEXT RENEWALS", printed).filter(row => row.contains("  Calm"))
  expected = if renewals.any(row => not row.contains("(by the list")) {
    stop_it
  } else if has_later_check or not renewals.is_empty() {
    check_it
  } else {
    already_cancelled
  }

  expect instructions(printed) == [expected]
  expect told(list + "\nDiary,Calm,,,,yes", lines)[0]
    == if expected == already_cancelled { already_cancelled } else { wait_for("Diary") }
  expect told(list + "yes", lines)
    == ["Save its family files now: it's cancelled, so they may be deleted."]
}

test "a decided lone charge is billing while it's owed, or is to renew" {
  (cadence, credit, instruction) = each(
    ("", "", stop_it),
    ("year", "2026-04-01,NLOK,-95\n", stop_it),
    ("", "2026-04-01,NLOK,-95\n", already_cancelled),
  )

  (list, line) = ("name,every,cancelled\nNorton,{cadence},2026-02-01\n", "2026-03-09,NLOK,95")
  expect told(list, "{line}\n{credit}", "{line},charge,Norton") == [instruction]
}

test "a decided series that has ended isn't billing, though it's owed" {
  list = "name,cancelled\nNorton,2026-02-01\n"
  lines = "2026-03-09,NLOK,9\n2026-04-09,NLOK,9\n"
  printed = report_on(list, lines, "2026-03-09,NLOK,9,charge,Norton")
  expect printed.contains("Total to claim: 18.00") and instructions(printed) == [already_cancelled]
}
