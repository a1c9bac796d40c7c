// These tests run the real main on a simulated machine.
import server/scenarios { CommandResult, run_command }

// Runs the command on a disk that has these files, each a name and its text.
fn left_running(arguments: Str, files: [(Str, Str)]) -> CommandResult {
  on_disk = files.map(((name, text)) => (name, text.bytes))
  var outcome = CommandResult {}
  scenarios.run(main, autostart: false, files: on_disk, () => { outcome = run_command(arguments) })
  outcome
}

// Runs it on one statement, and on the decisions if there are any.
fn run_on(
  list: Str,
  card: Str,
  decided: Str? = none,
  options: Str = "",
  today: Str = "2027-01-05",
) -> CommandResult {
  deciding = if decided is none { "" } else { "--decisions decisions.csv" }
  left_running("accounts.csv visa.csv --today {today} {deciding} {options}", [
    ("accounts.csv", list),
    ("visa.csv", card),
    ("decisions.csv", decided else ""),
  ])
}

// Returns the report of a run that has to succeed.
fn report_of(outcome: CommandResult) -> Text {
  expect outcome.exit_code == 0 and outcome.stderr == "" and outcome.stdout.ends_with("\n")
  outcome.stdout.trim_suffix("\n")
}

const titles: List<Str> = [
  "CHARGES AFTER CANCELLATION",
  "UNKNOWN SUBSCRIPTIONS",
  "SUBSCRIPTIONS THAT MAY BE ON THE LIST",
  "SUBSCRIPTIONS ON THE LIST",
  "ACCOUNTS WITH CHARGES BUT NO SERIES",
  "ACCOUNTS WITH NO VISIBLE PAYMENT",
  "NEXT RENEWALS",
  "WHAT TO DO WITH EACH ACCOUNT",
]

// Returns a report without the sections that only say "None." They still have to be in their
// places, so comparing the rest checks the whole report.
fn filled_sections(outcome: CommandResult) -> Text {
  printed = report_of(outcome)
  sections = printed.split_text("\n\n").list()
  expect sections[1..].map(each => each.cut('\n').0) == titles
  sections.filter(each => each.cut('\n').1 != "  None.").join("\n\n")
}

// A run that fails has one message, and no report.
fn failure(exit_code: u8, message: Str) -> CommandResult {
  CommandResult { exit_code, stderr: "left-running: {message}\n" }
}

const hulu = "Date,Payee,Debit\n2026-01-05,HULU,7.99\n2026-02-05,HULU,7.99\n"

// Options, exit codes and the examples

test "options settle what a short statement leaves open" with scenarios {
  card = "Date,Payee,Amount\n05/01/26,HULU,-7.99\n05/02/26,HULU,-7.99\n"
  expect run_on("name\n", card).stderr.contains("add --dates")
  expect run_on("name\n", card, options: "--dates dmy").stderr.contains("add --charges")
  settled = run_on("name\n", card, options: "--dates dmy --charges negative --details")
  expect report_of(settled).contains("""
    UNKNOWN SUBSCRIPTIONS
      HULU: 7.99 monthly
        only 2 charges from 2026-01-05 to 2026-02-05
        2026-01-05  7.99  HULU  visa.csv:2
        2026-02-05  7.99  HULU  visa.csv:3
    """)
}

test "an old statement is read as the options say, and gives a renewal" with scenarios {
  list = """
    name
    Spotify
    """

  card = """
    Date,Description,Amount
    10/06/2026,SPOTIFY,-11.99
    10/07/2026,SPOTIFY,-11.99
    10/08/2026,SPOTIFY,-11.99
    """

  outcome = run_on(list, card, options: "--dates dmy --charges negative", today: "2027-01-08")
  expect filled_sections(outcome) == """
    Subscriptions left running, as of 2027-01-08
    The statements have 3 charges and 0 credits, from 2026-06-10 to 2026-08-10.
    They cover less than two years, so a yearly subscription may not show up.

    SUBSCRIPTIONS ON THE LIST
      Spotify: 11.99 monthly
        3 charges from 2026-06-10 to 2026-08-10, as SPOTIFY

    NEXT RENEWALS
      2027-01-10  11.99  monthly  Spotify (the statements end before its last renewal)
      Left running, these would cost 143.88 a year.

    WHAT TO DO WITH EACH ACCOUNT
      Spotify  Close it.
    """
}

test "each kind of failure has its exit code, and prints no report" with scenarios {
  expect run_on("name\n", hulu + "soon,HULU,7.99\n")
    == failure(1, `visa.csv, line 4: "soon" isn't a date`)
  expect left_running("x visa.csv", [("visa.csv", hulu)])
    == failure(2, `"x": no such file or folder`)
  expect left_running("accounts.csv", [("accounts.csv", "name\n")]).exit_code == 2
}

test "a decisions file that can't be read exits with 2" with scenarios {
  expect run_on("name\n", hulu, options: "--decisions x")
    == failure(2, `"x": no such file or folder`)
}

const readme: Str = embed "../README.md"
const first_accounts: Str = embed "../example/first/accounts.csv"
const first_statement: Str = embed "../example/first/visa.csv"

test "README.md shows its first run as it is" with scenarios {
  printed = report_of(run_on(first_accounts, first_statement, today: "2027-01-02"))
  for text in [first_accounts, first_statement, printed[..]] {
    indented = text.lines().map(line => if line == "" { "" } else { "    {line}" })
    expect readme.contains("\n\n{indented.join("\n")}\n\n")
  }
}

const example_accounts: Str = embed "../example/accounts.csv"
const example_statement: Str = embed "../example/visa.csv"
const example_report: Str = embed "../example/report.txt"

test "the example gives its report, even if its statement is named twice" with scenarios {
  statements = each("visa.csv", "visa.csv visa.csv")
  files = [("accounts.csv", example_accounts), ("visa.csv", example_statement)]
  expect left_running("accounts.csv {statements} --today 2027-01-02", files)
    == CommandResult { stdout: example_report }
}

const example_decisions: Str = embed "../example/decisions.csv"

test "the example's decisions are followed" with scenarios {
  printed = report_of(run_on(example_accounts, example_statement, example_decisions))
  expect printed.contains("2026-12-30.\nThe report follows 3 decisions.\n\n")
  expect printed.contains("deducted 24.99") and not printed.contains("ANCESTRY")
}

// The list

test "a row that isn't saved has to say whether it has family files" with scenarios {
  problem = `Dropbox isn't saved yet; put yes or no under "family files"`
  expect run_on("name,family files,saved\nHulu,no,no\nDropbox,,no\n", hulu)
    == failure(1, "accounts.csv, line 3: {problem}")
}

test "two ditto marks don't swallow an account" with scenarios {
  list = "name,via,family files\nCalm,Apple,\niCloud,\",yes\nDuolingo,\",\n"
  problem = `a cell runs over several lines; put it on one, and write out any ditto mark (")`
  expect run_on(list, hulu) == failure(1, "accounts.csv, line 3: {problem}")
}

test "a note whose quote isn't closed doesn't swallow an account" with scenarios {
  list = "name,family files,notes\nApple ID,,\"see the blue folder\niCloud,yes,on the iMac 27\"\nHulu,,\n"
  problem = `a cell runs over several lines; put it on one, and write out any ditto mark (")`
  expect run_on(list, hulu) == failure(1, "accounts.csv, line 2: {problem}")
}

test "an account alone on a line above the headings isn't skipped" with scenarios {
  expect run_on("Flickr\nname\nPayPal\n", hulu)
    == failure(1, "accounts.csv, line 1: this is above the headings; move them to the top")
}

// The statements

test "empty statements are reported as such" with scenarios {
  expect report_of(run_on("name\nHulu", "Date,Payee,Amount\n"))
    .contains("The statements are empty.")
}

test "an empty statement beside another changes nothing" with scenarios {
  files = [
    ("accounts.csv", "name\n"),
    ("visa.csv", hulu),
    ("march.csv", "Date,Description,Debit,Credit\n"),
  ]
  expect report_of(left_running("accounts.csv visa.csv march.csv --today 2027-01-05", files))
    == report_of(run_on("name\n", hulu))
}

test "a description can't steer the terminal" with scenarios {
  card = hulu.replace("HULU", "HULU\u{1b}[2J")
  expect report_of(run_on("name\n", card)).contains("HULU\u{fffd}[2J: 7.99")
}

test "a statement is refused if its charges are under an unknown heading" with scenarios {
  card = """
    Date,Description,Charge,Credit,Running Balance
    2026-09-01,OPENING BALANCE,0.00,0.00,20.00
    2026-09-05,NETFLIX,15.49,0.00,35.49
    2026-10-05,NETFLIX,15.49,0.00,50.98
    2026-11-05,NETFLIX,15.49,0.00,66.47
    2026-11-20,PAYMENT,0.00,66.47,0.00
    """

  problem = `this row comes to 0, but 15.49 under "charge" isn't read; head charges Debit and credits Credit, or delete that column if it's neither`
  expect run_on("name,cancelled\nNetflix,2026-09-20\n", card, today: "2027-01-08")
    == failure(1, "visa.csv, line 3: {problem}")
}

test "a refund that's marked C or Deposit isn't claimed as a charge" with scenarios {
  card = """
    Date,Description,Amount,D/C
    2026-07-01,OPENING BALANCE,0.00,
    2026-07-05,NETFLIX,15.49,D
    2026-08-05,NETFLIX,15.49,D
    2026-09-05,NETFLIX,15.49,D
    2026-10-05,NETFLIX,15.49,D
    2026-11-06,NETFLIX,15.49,C
    2027-01-06,GROCER,3.10,D
    """

  bank = """
    Date,Description,Amount,Type
    2026-07-09,HULU,7.99,Withdrawal
    2026-08-09,HULU,7.99,Withdrawal
    2026-09-09,HULU,7.99,Withdrawal
    2026-10-09,HULU,7.99,Withdrawal
    2026-11-10,HULU,7.99,Deposit
    2027-01-04,CITY PARKING,3.00,Withdrawal
    """

  files = [
    ("accounts.csv", "name,cancelled\nNetflix,2026-09-20\nHulu,2026-09-20\n"),
    ("visa.csv", card),
    ("bank.csv", bank),
  ]

  expect filled_sections(left_running("accounts.csv visa.csv bank.csv --today 2027-01-08", files))
    == """
      Subscriptions left running, as of 2027-01-08
      The statements have 10 charges and 2 credits, from 2026-07-05 to 2027-01-06.
      They cover less than two years, so a yearly subscription may not show up.

      CHARGES AFTER CANCELLATION
        Netflix, cancelled as of 2026-09-20: claim 0.00
          2026-10-05  15.49  NETFLIX  visa.csv:6  repaid on 2026-11-06
        Hulu, cancelled as of 2026-09-20: claim 0.00
          2026-10-09  7.99  HULU  bank.csv:5  repaid on 2026-11-10
        Total to claim: 0.00

      SUBSCRIPTIONS ON THE LIST
        Netflix: 15.49 monthly, ended
          4 charges from 2026-07-05 to 2026-10-05, as NETFLIX
        Hulu: 7.99 monthly, ended
          4 charges from 2026-07-09 to 2026-10-09, as HULU

      WHAT TO DO WITH EACH ACCOUNT
        Netflix  Already cancelled.
        Hulu     Already cancelled.
      """
}

test "a statement with both marks is refused if a row with money has neither" with scenarios {
  card = """
    Date,Description,Amount,D/C
    2026-01-01,OPENING BALANCE,250.00,
    2026-01-05,NETFLIX,15.49,D
    2026-02-05,NETFLIX,15.49,D
    2026-03-05,NETFLIX,15.49,D
    2026-04-05,NETFLIX,15.49,D
    2026-05-05,NETFLIX,15.49,D
    2026-06-05,NETFLIX,15.49,D
    2026-07-05,NETFLIX,15.49,D
    2026-08-05,NETFLIX,15.49,D
    2026-09-05,NETFLIX,15.49,D
    2026-10-05,NETFLIX,15.49,D
    2026-11-06,NETFLIX,15.49,C
    2027-01-06,GROCER,3.10,D
    """

  problem = `"C" has the sign of a charge; mark every row Debit or Credit there`
  expect run_on("name,cancelled\nNetflix,2026-09-20\n", card, today: "2027-01-08")
    == failure(1, "visa.csv, line 13: {problem}")
}

test "a refund counts each charge and credit once, whichever statements have it" with scenarios {
  early = "Date,Payee,Debit\n2026-01-05,HULU,7.99\n2026-02-05,HULU,7.99\n2026-02-09,HULU,-7.99\n"
  late = "Date,Payee,Debit\n2026-02-05,Hulu,7.99\n2026-02-09,Hulu,-7.99\n2026-03-05,HULU,7.99\n"
  files = [
    ("accounts.csv", "name,cancelled\nHulu,2025-12-31\n"),
    ("early.csv", early),
    ("late.csv", late),
  ]
  statements = each("early.csv late.csv", "late.csv early.csv late.csv")
  printed = report_of(left_running("accounts.csv {statements} --today 2026-03-06", files))
  expect printed.contains("have 3 charges and 1 credit,")
  expect printed.contains("\n  Total to claim: 15.98\n")
}

test "three exports of one card give one refund, though each names it its own way" with scenarios {
  start = "Date,Card,Description,Debit\n"
  late = "2026-10-06,0417,HULU,9.99\n2026-11-06,0417,HULU,9.99\n2026-12-06,0417,HULU,9.99\n"
  (bank, sheet_csv, app) = (
    "{start}2026-09-06,0417,HULU,9.99\n{late}",
    start + late.replace("0417", "417"),
    start + late.replace("0417", "Visa"),
  )
  files: [(Str, Str); 4] = [
    ("accounts.csv", "name,cancelled\nHulu,2026-10-01\n"),
    ("bank.csv", bank),
    ("sheet.csv", sheet_csv),
    ("app.csv", app),
  ]

  printed =
    report_of(left_running("accounts.csv bank.csv sheet.csv app.csv --today 2027-01-05", files))
  expect printed.contains("HULU  bank.csv:5  claim\n  Total to claim: 29.97\n")
  expect printed.contains("4 charges from 2026-09-06 to 2026-12-06, as HULU\n    card 0417\n")
}

test "statements in two currencies are refused" with scenarios {
  files = [
    ("accounts.csv", "name\nHulu\n"),
    ("visa.csv", "Date,Description,Debit\n2026-11-06,HULU,$10.00\n"),
    ("bank.csv", "Date,Description,Debit\n2026-12-06,HULU,£10.00\n"),
  ]

  expect left_running("accounts.csv visa.csv bank.csv --today 2027-01-08", files)
    == failure(1, "bank.csv: can't add up $ and £; give each currency its own run")
}

test "a line may be dated today, but no later" with scenarios {
  card = "Date,Description,Debit\n2027-01-08,HULU,10.00\n2027-01-09,GROCER,3.10\n"
  expect run_on("name\nHulu\n", card, today: "2027-01-08")
    == failure(1, "visa.csv, line 3: 2027-01-09 is after today, 2027-01-08")
}

// Series, renewals and refunds

test "an unknown weekly series is followed to a new card and price" with scenarios {
  list = """
    name,cancelled,family files
    Flickr,2026-12-01,yes
    """

  card = """
    Date,Card,Description,Debit
    2026-11-30,4417,LOTTOCLUB,5.00
    2026-12-07,4417,LOTTOCLUB,5.00
    2026-12-14,9023,LOTTOCLUB,5.00
    2026-12-21,9023,LOTTOCLUB,6.00
    2026-12-28,9023,LOTTOCLUB,6.00
    2027-01-04,9023,LOTTOCLUB,6.00
    """

  expect filled_sections(run_on(list, card, today: "2027-01-08")) == """
    Subscriptions left running, as of 2027-01-08
    The statements have 6 charges and 0 credits, from 2026-11-30 to 2027-01-04.
    They cover less than two years, so a yearly subscription may not show up.

    UNKNOWN SUBSCRIPTIONS
      LOTTOCLUB: 6.00 weekly
        6 charges from 2026-11-30 to 2027-01-04
        price 5.00, then 6.00 from 2026-12-21
        card 4417, then 9023 from 2026-12-14
      Before you stop one, be sure that it doesn't pay for Flickr.

    ACCOUNTS WITH NO VISIBLE PAYMENT
      Flickr  cancelled

    NEXT RENEWALS
      2027-01-11  6.00  weekly  LOTTOCLUB
      Left running, these would cost 312.00 a year.

    WHAT TO DO WITH EACH ACCOUNT
      Flickr  Save its family files now: it's cancelled, so they may be deleted.
    """
}

test "a bill renews at its latest price, whether that wanders or leaps" with scenarios {
  list = """
    name,every
    Norton,year
    Le Monde,
    """

  card = """
    Date,Description,Debit
    2025-01-20,NORTON,30.00
    2026-01-20,NORTON,95.00
    2026-08-15,LE MONDE,8.10
    2026-09-15,LE MONDE,8.25
    2026-10-15,LE MONDE,8.05
    2026-11-15,LE MONDE,8.30
    2026-12-15,LE MONDE,8.20
    """

  expect filled_sections(run_on(list, card, today: "2027-01-08")) == """
    Subscriptions left running, as of 2027-01-08
    The statements have 7 charges and 0 credits, from 2025-01-20 to 2026-12-15.

    SUBSCRIPTIONS ON THE LIST
      Le Monde: 8.20 monthly
        5 charges from 2026-08-15 to 2026-12-15, as LE MONDE
        price varies from 8.05 to 8.30

    ACCOUNTS WITH CHARGES BUT NO SERIES
      Norton: 2 charges, most recently 95.00 on 2026-01-20

    NEXT RENEWALS
      2027-01-15   8.20  monthly  Le Monde
      2027-01-20  95.00  yearly   Norton (by the list and its latest charge)
      Left running, these would cost 193.40 a year.

    WHAT TO DO WITH EACH ACCOUNT
      Norton    Close it.
      Le Monde  Close it.
    """
}

test "a claim, and the credits to check, count from the `effective` day" with scenarios {
  list = """
    name,cancelled,effective
    Hulu,2026-10-20,2026-11-20
    """

  card = """
    Date,Description,Debit,Credit
    2026-10-06,HULU,10.00,
    2026-11-06,HULU,10.00,
    2026-11-19,HULU,,3.00
    2026-11-20,HULU,,4.00
    2026-12-06,HULU,10.00,
    2027-01-06,HULU,10.00,
    """

  expect filled_sections(run_on(list, card, today: "2027-01-08")) == """
    Subscriptions left running, as of 2027-01-08
    The statements have 4 charges and 2 credits, from 2026-10-06 to 2027-01-06.
    They cover less than two years, so a yearly subscription may not show up.

    CHARGES AFTER CANCELLATION
      Hulu, cancelled as of 2026-11-20: claim 20.00
        2026-11-20   4.00  HULU  visa.csv:5  check: a credit, not deducted
        2026-12-06  10.00  HULU  visa.csv:6  claim
        2027-01-06  10.00  HULU  visa.csv:7  claim
      Total to claim: 20.00

    SUBSCRIPTIONS ON THE LIST
      Hulu: 10.00 monthly
        4 charges from 2026-10-06 to 2027-01-06, as HULU

    NEXT RENEWALS
      2027-02-06  10.00  monthly  Hulu
      Left running, these would cost 120.00 a year.

    WHAT TO DO WITH EACH ACCOUNT
      Hulu  It's cancelled but still billing. Tell the service to stop.
    """
}

// Lone charges and family files

test "an unknown subscription comes with a caution while files are unsaved" with scenarios {
  printed = report_of(run_on("name,family files\nPhotos,yes", hulu))
  expect printed.contains("be sure that it doesn't pay for Photos.")
  expect printed.contains("Photos  Keep it open") and not printed.contains("Close")
}

test "a lone charge under a shorter name is shown, or makes its payer wait" with scenarios {
  list = """
    name,price,every,cancelled,family files
    Flickr Pro,,,,yes
    Norton 360,94.99,year,2026-02-01,
    PayPal,,,,
    """

  card = """
    Date,Description,Debit
    2026-03-06,PAYPAL *FLICKR,71.99
    2026-03-09,NORTON *AP1234567,94.99
    2026-08-22,NORTON GARAGE,40.00
    2027-01-06,GROCER,3.10
    """

  expect filled_sections(run_on(list, card, today: "2027-01-08")) == """
    Subscriptions left running, as of 2027-01-08
    The statements have 4 charges and 0 credits, from 2026-03-06 to 2027-01-06.
    They cover less than two years, so a yearly subscription may not show up.

    CHARGES AFTER CANCELLATION
      Norton 360, cancelled as of 2026-02-01: claim 0.00
        2026-03-09  94.99  NORTON *AP1234567  visa.csv:3  check: not part of a series
      Total to claim: 0.00

    ACCOUNTS WITH CHARGES BUT NO SERIES
      Norton 360: 1 charge, most recently 94.99 on 2026-03-09

    ACCOUNTS WITH NO VISIBLE PAYMENT
      Flickr Pro  may be free, or paid some other way
      PayPal      may be free, or paid some other way

    NEXT RENEWALS
      2027-03-09  94.99  yearly  Norton 360 (by the list; one charge seen)
      Left running, these would cost 94.99 a year.

    WHAT TO DO WITH EACH ACCOUNT
      Flickr Pro  Keep it open and paid until its family files are saved.
      Norton 360  It's cancelled, but may still be billing. Check its later charges.
      PayPal      Wait: Flickr Pro has unsaved family files, and may depend on it.
    """
}

// Accounts with one merchant

test "a cancelled account doesn't claim a later series with another's name" with scenarios {
  list = """
    name,cancelled
    YouTube Premium,2026-06-10
    YouTube TV,
    """

  card = """
    Date,Description,Debit
    2026-01-05,GOOGLE *YouTube Premium,13.99
    2026-02-05,GOOGLE *YouTube Premium,13.99
    2026-03-05,GOOGLE *YouTube Premium,13.99
    2026-04-05,GOOGLE *YouTube Premium,13.99
    2026-05-05,GOOGLE *YouTube Premium,13.99
    2026-06-05,GOOGLE *YouTube Premium,13.99
    2026-07-20,GOOGLE *YouTube TV,82.99
    2026-08-20,GOOGLE *YouTube TV,82.99
    2026-09-20,GOOGLE *YouTube TV,82.99
    2026-10-20,GOOGLE *YouTube TV,82.99
    2026-11-20,GOOGLE *YouTube TV,82.99
    2026-12-20,GOOGLE *YouTube TV,82.99
    2027-01-06,GROCER,3.10
    """

  expect filled_sections(run_on(list, card, today: "2027-01-08")) == """
    Subscriptions left running, as of 2027-01-08
    The statements have 13 charges and 0 credits, from 2026-01-05 to 2027-01-06.
    They cover less than two years, so a yearly subscription may not show up.

    SUBSCRIPTIONS ON THE LIST
      YouTube Premium: 13.99 monthly, ended
        6 charges from 2026-01-05 to 2026-06-05, as GOOGLE *YouTube Premium
      YouTube TV: 82.99 monthly
        6 charges from 2026-07-20 to 2026-12-20, as GOOGLE *YouTube TV

    NEXT RENEWALS
      2027-01-20  82.99  monthly  YouTube TV
      Left running, these would cost 995.88 a year.

    WHAT TO DO WITH EACH ACCOUNT
      YouTube Premium  Already cancelled.
      YouTube TV       Close it.
    """
}

test "a cancelled account doesn't claim a charge at its namesake's price" with scenarios {
  list = """
    name,price,every,paid on,cancelled,family files
    Dropbox (work),19.99,month,2026-01-05,2026-06-10,
    Dropbox (photos),49.99,year,2026-07-06,,yes
    PayPal,,,,,
    """

  card = """
    Date,Description,Debit
    2026-01-05,DROPBOX,19.99
    2026-02-05,DROPBOX,19.99
    2026-03-05,DROPBOX,19.99
    2026-04-05,DROPBOX,19.99
    2026-05-05,DROPBOX,19.99
    2026-06-05,DROPBOX,19.99
    2026-07-06,PAYPAL *DROPBOX,49.99
    2027-01-06,GROCER,3.10
    """

  expect filled_sections(run_on(list, card, today: "2027-01-08")) == """
    Subscriptions left running, as of 2027-01-08
    The statements have 8 charges and 0 credits, from 2026-01-05 to 2027-01-06.
    They cover less than two years, so a yearly subscription may not show up.

    CHARGES AFTER CANCELLATION
      Dropbox (work), cancelled as of 2026-06-10: claim 0.00
        2026-07-06  49.99  PAYPAL *DROPBOX  visa.csv:8  check: not part of a series
      Total to claim: 0.00

    SUBSCRIPTIONS ON THE LIST
      Dropbox (work): 19.99 monthly, ended
        6 charges from 2026-01-05 to 2026-06-05, as DROPBOX

    ACCOUNTS WITH CHARGES BUT NO SERIES
      Dropbox (photos): 1 charge, most recently 49.99 on 2026-07-06

    ACCOUNTS WITH NO VISIBLE PAYMENT
      PayPal  may be free, or paid some other way

    NEXT RENEWALS
      2027-07-06  49.99  yearly  Dropbox (photos) (by the list; one charge seen)
      Left running, these would cost 49.99 a year.

    WHAT TO DO WITH EACH ACCOUNT
      Dropbox (work)    Wait: Dropbox (photos) has unsaved family files, and may depend on it.
      Dropbox (photos)  Keep it open and paid until its family files are saved.
      PayPal            Wait: Dropbox (photos) has unsaved family files, and may depend on it.
    """
}

test "a change to the price of a namesake that bills alongside is followed" with scenarios {
  list = """
    name,price,paid on,cancelled
    Netflix (home),15.49,2026-06-05,2026-09-20
    Netflix (flat),17.99,2026-06-19,
    """

  card = """
    Date,Description,Debit
    2026-06-05,NETFLIX,15.49
    2026-06-19,NETFLIX,17.99
    2026-07-05,NETFLIX,15.49
    2026-07-19,NETFLIX,17.99
    2026-08-05,NETFLIX,15.49
    2026-08-19,NETFLIX,17.99
    2026-09-05,NETFLIX,15.49
    2026-09-19,NETFLIX,17.99
    2026-10-05,NETFLIX,17.99
    2026-10-19,NETFLIX,17.99
    2026-11-05,NETFLIX,17.99
    2026-11-19,NETFLIX,17.99
    2026-12-05,NETFLIX,17.99
    2026-12-19,NETFLIX,17.99
    2027-01-06,GROCER,3.10
    """

  expect filled_sections(run_on(list, card, today: "2027-01-08")) == """
    Subscriptions left running, as of 2027-01-08
    The statements have 15 charges and 0 credits, from 2026-06-05 to 2027-01-06.
    They cover less than two years, so a yearly subscription may not show up.

    CHARGES AFTER CANCELLATION
      Netflix (home), cancelled as of 2026-09-20: claim 53.97
        2026-10-05  17.99  NETFLIX  visa.csv:10  claim
        2026-11-05  17.99  NETFLIX  visa.csv:12  claim
        2026-12-05  17.99  NETFLIX  visa.csv:14  claim
      Total to claim: 53.97

    SUBSCRIPTIONS ON THE LIST
      Netflix (home): 17.99 monthly
        7 charges from 2026-06-05 to 2026-12-05, as NETFLIX
        price 15.49, then 17.99 from 2026-10-05
      Netflix (flat): 17.99 monthly
        7 charges from 2026-06-19 to 2026-12-19, as NETFLIX

    NEXT RENEWALS
      2027-01-05  17.99  monthly  Netflix (home)
      2027-01-19  17.99  monthly  Netflix (flat)
      Left running, these would cost 431.76 a year.

    WHAT TO DO WITH EACH ACCOUNT
      Netflix (home)  It's cancelled but still billing. Tell the service to stop.
      Netflix (flat)  Close it.
    """
}

test "namesakes are told apart by their earliest price and a date each" with scenarios {
  list = """
    name,price,paid on,cancelled
    Netflix (home),15.49,2026-12-12,
    Netflix (flat),15.49,2026-06-25,2026-08-30
    """

  card = """
    Date,Description,Debit
    2026-06-12,NETFLIX,15.49
    2026-06-25,NETFLIX,15.49
    2026-07-12,NETFLIX,15.49
    2026-07-25,NETFLIX,15.49
    2026-08-12,NETFLIX,15.49
    2026-08-25,NETFLIX,15.49
    2026-09-12,NETFLIX,15.49
    2026-10-12,NETFLIX,15.49
    2026-11-12,NETFLIX,17.99
    2026-12-12,NETFLIX,17.99
    """

  expect filled_sections(run_on(list, card, today: "2027-01-08")) == """
    Subscriptions left running, as of 2027-01-08
    The statements have 10 charges and 0 credits, from 2026-06-12 to 2026-12-12.
    They cover less than two years, so a yearly subscription may not show up.

    SUBSCRIPTIONS ON THE LIST
      Netflix (home): 17.99 monthly
        7 charges from 2026-06-12 to 2026-12-12, as NETFLIX
        price 15.49, then 17.99 from 2026-11-12
      Netflix (flat): 15.49 monthly, ended
        3 charges from 2026-06-25 to 2026-08-25, as NETFLIX

    NEXT RENEWALS
      2027-01-12  17.99  monthly  Netflix (home)
      Left running, these would cost 215.88 a year.

    WHAT TO DO WITH EACH ACCOUNT
      Netflix (home)  Close it.
      Netflix (flat)  Already cancelled.
    """
}

// Quarterly bills

test "a cancelled quarterly account's later charges are claimed" with scenarios {
  list = """
    name,every,cancelled
    Wine Club,quarter,2026-04-01
    """

  card = """
    Date,Description,Debit,Credit
    2026-02-10,WINE CLUB,89.00,
    2026-05-11,WINE CLUB,89.00,
    2026-05-20,WINE CLUB,,89.00
    2026-08-10,WINE CLUB,89.00,
    2026-11-10,WINE CLUB,89.00,
    2026-12-30,CORNER SHOP,3.00,
    """

  expect filled_sections(run_on(list, card)) == """
    Subscriptions left running, as of 2027-01-05
    The statements have 5 charges and 1 credit, from 2026-02-10 to 2026-12-30.
    They cover less than two years, so a yearly subscription may not show up.

    CHARGES AFTER CANCELLATION
      Wine Club, cancelled as of 2026-04-01: claim 178.00
        2026-05-11  89.00  WINE CLUB  visa.csv:3  repaid on 2026-05-20
        2026-08-10  89.00  WINE CLUB  visa.csv:5  claim
        2026-11-10  89.00  WINE CLUB  visa.csv:6  claim
      Total to claim: 178.00

    SUBSCRIPTIONS ON THE LIST
      Wine Club: 89.00 quarterly
        4 charges from 2026-02-10 to 2026-11-10, as WINE CLUB

    NEXT RENEWALS
      2027-02-10  89.00  quarterly  Wine Club
      Left running, these would cost 356.00 a year.

    WHAT TO DO WITH EACH ACCOUNT
      Wine Club  It's cancelled but still billing. Tell the service to stop.
    """
}

test "two years of a quarterly bill are one subscription, through a change of price"
    with scenarios {
  list = """
    name,every
    Which,Quarterly
    """

  card = """
    Date,Description,Debit,Credit
    2025-01-10,WHICH MAGAZINE,5.00,
    2025-04-10,WHICH MAGAZINE,30.00,
    2025-07-10,WHICH MAGAZINE,30.00,
    2025-10-10,WHICH MAGAZINE,30.00,
    2026-01-10,WHICH MAGAZINE,30.00,
    2026-04-10,WHICH MAGAZINE,30.00,
    2026-07-10,WHICH MAGAZINE,30.00,
    2026-10-10,WHICH MAGAZINE,30.00,
    2026-12-30,CORNER SHOP,3.00,
    """

  expect filled_sections(run_on(list, card)) == """
    Subscriptions left running, as of 2027-01-05
    The statements have 9 charges and 0 credits, from 2025-01-10 to 2026-12-30.

    SUBSCRIPTIONS ON THE LIST
      Which: 30.00 quarterly
        8 charges from 2025-01-10 to 2026-10-10, as WHICH MAGAZINE
        price 5.00, then 30.00 from 2025-04-10

    NEXT RENEWALS
      2027-01-10  30.00  quarterly  Which
      Left running, these would cost 120.00 a year.

    WHAT TO DO WITH EACH ACCOUNT
      Which  Close it.
    """
}

test "two charges from a storefront are a quarterly subscription, by its price" with scenarios {
  list = """
    name,via,price,every,family files
    Flickr,Apple,24.99,quarter,yes
    Calm,Apple,4.99,month,
    Apple ID,,,,
    """

  card = """
    Date,Description,Debit,Credit
    2026-08-20,APPLE.COM/BILL,24.99,
    2026-10-08,APPLE.COM/BILL,4.99,
    2026-11-08,APPLE.COM/BILL,4.99,
    2026-11-20,APPLE.COM/BILL,24.99,
    2026-12-08,APPLE.COM/BILL,4.99,
    2026-12-30,CORNER SHOP,3.00,
    """

  expect filled_sections(run_on(list, card)) == """
    Subscriptions left running, as of 2027-01-05
    The statements have 6 charges and 0 credits, from 2026-08-20 to 2026-12-30.
    They cover less than two years, so a yearly subscription may not show up.

    SUBSCRIPTIONS ON THE LIST
      Flickr: 24.99 quarterly
        only 2 charges from 2026-08-20 to 2026-11-20, as APPLE.COM/BILL
      Calm: 4.99 monthly
        3 charges from 2026-10-08 to 2026-12-08, as APPLE.COM/BILL

    ACCOUNTS WITH NO VISIBLE PAYMENT
      Apple ID  may be free, or paid some other way

    NEXT RENEWALS
      2027-01-08   4.99  monthly    Calm
      2027-02-20  24.99  quarterly  Flickr
      Left running, these would cost 159.84 a year.

    WHAT TO DO WITH EACH ACCOUNT
      Flickr    Keep it open and paid until its family files are saved.
      Calm      Close it.
      Apple ID  Wait: Flickr has unsaved family files, and may depend on it.
    """
}

test "a quarterly charge may be seven days off, but not eight" with scenarios {
  list = """
    name,every,cancelled
    Beano,quarter,
    Dandy,quarter,2026-08-01
    """

  card = """
    Date,Description,Debit,Credit
    2026-03-10,BEANO,21.00,
    2026-03-12,DANDY,18.00,
    2026-06-12,DANDY,18.00,
    2026-06-17,BEANO,21.00,
    2026-09-10,BEANO,21.00,
    2026-09-12,DANDY,18.00,
    2026-12-10,BEANO,21.00,
    2026-12-20,DANDY,18.00,
    2026-12-30,CORNER SHOP,3.00,
    """

  expect filled_sections(run_on(list, card)) == """
    Subscriptions left running, as of 2027-01-05
    The statements have 9 charges and 0 credits, from 2026-03-10 to 2026-12-30.
    They cover less than two years, so a yearly subscription may not show up.

    CHARGES AFTER CANCELLATION
      Dandy, cancelled as of 2026-08-01: claim 18.00
        2026-09-12  18.00  DANDY  visa.csv:7  claim
        2026-12-20  18.00  DANDY  visa.csv:9  check: not part of a series
      Total to claim: 18.00

    SUBSCRIPTIONS ON THE LIST
      Beano: 21.00 quarterly
        4 charges from 2026-03-10 to 2026-12-10, as BEANO
      Dandy: 18.00 quarterly
        3 charges from 2026-03-12 to 2026-09-12, as DANDY

    NEXT RENEWALS
      2027-03-10  21.00  quarterly  Beano
      2027-03-12  18.00  quarterly  Dandy (missed its last renewal)
      Left running, these would cost 156.00 a year.

    WHAT TO DO WITH EACH ACCOUNT
      Beano  Close it.
      Dandy  It's cancelled but still billing. Tell the service to stop.
    """
}

test "a quarterly series survives one missed quarter, and ends after two" with scenarios {
  list = """
    name,every,cancelled
    Granta,quarter,2026-01-15
    """

  card = """
    Date,Description,Debit,Credit
    2024-09-03,GRANTA,12.00,
    2025-06-03,GRANTA,12.00,
    2025-09-03,GRANTA,12.00,
    2026-03-03,GRANTA,12.00,
    2026-12-30,CORNER SHOP,3.00,
    """

  expect filled_sections(run_on(list, card)) == """
    Subscriptions left running, as of 2027-01-05
    The statements have 5 charges and 0 credits, from 2024-09-03 to 2026-12-30.

    CHARGES AFTER CANCELLATION
      Granta, cancelled as of 2026-01-15: claim 12.00
        2026-03-03  12.00  GRANTA  visa.csv:5  claim
      Total to claim: 12.00

    SUBSCRIPTIONS ON THE LIST
      Granta: 12.00 quarterly, ended
        3 charges from 2025-06-03 to 2026-03-03, as GRANTA

    WHAT TO DO WITH EACH ACCOUNT
      Granta  Already cancelled.
    """
}

test "a quarterly series takes the steady price, and then the earlier date" with scenarios {
  list = """
    name,every
    Wine Club,quarter
    """

  card = """
    Date,Description,Debit,Credit
    2026-02-10,WINE CLUB,89.00,
    2026-05-08,WINE CLUB,20.00,
    2026-05-11,WINE CLUB,89.00,
    2026-08-10,WINE CLUB,89.00,
    2026-11-10,WINE CLUB,89.00,
    2026-11-13,WINE CLUB,89.00,
    2026-12-30,CORNER SHOP,3.00,
    """

  expect filled_sections(run_on(list, card, options: "--details")) == """
    Subscriptions left running, as of 2027-01-05
    The statements have 7 charges and 0 credits, from 2026-02-10 to 2026-12-30.
    They cover less than two years, so a yearly subscription may not show up.

    SUBSCRIPTIONS ON THE LIST
      Wine Club: 89.00 quarterly
        4 charges from 2026-02-10 to 2026-11-10, as WINE CLUB
        2026-02-10  89.00  WINE CLUB  visa.csv:2
        2026-05-11  89.00  WINE CLUB  visa.csv:4
        2026-08-10  89.00  WINE CLUB  visa.csv:5
        2026-11-10  89.00  WINE CLUB  visa.csv:6

    NEXT RENEWALS
      2027-02-10  89.00  quarterly  Wine Club
      Left running, these would cost 356.00 a year.

    WHAT TO DO WITH EACH ACCOUNT
      Wine Club  Close it.
    """
}

test "a quarterly account doesn't claim whatever is on its beat" with scenarios {
  list = """
    name,price,every,paid on,cancelled
    Wine Club (red),89.00,quarter,2025-01-05,2025-11-01
    Wine Club (white),59.00,quarter,2025-07-07,
    The Times,78.00,quarter,,2026-05-01
    """

  card = """
    Date,Description,Debit
    2025-01-05,WINE CLUB,89.00
    2025-04-05,WINE CLUB,89.00
    2025-07-05,WINE CLUB,89.00
    2025-07-07,WINE CLUB,59.00
    2025-07-09,THE TIMES,78.00
    2025-10-05,WINE CLUB,89.00
    2025-10-07,WINE CLUB,59.00
    2025-10-09,THE TIMES,78.00
    2026-01-07,WINE CLUB,59.00
    2026-01-09,THE TIMES,78.00
    2026-04-07,WINE CLUB,59.00
    2026-04-09,THE TIMES,78.00
    2026-07-07,WINE CLUB,59.00
    2026-10-07,WINE CLUB,59.00
    2026-10-12,TIMES SQUARE HOTEL,640.00
    2027-01-06,GROCER,3.10
    """

  expect filled_sections(run_on(list, card, today: "2027-01-08")) == """
    Subscriptions left running, as of 2027-01-08
    The statements have 16 charges and 0 credits, from 2025-01-05 to 2027-01-06.

    CHARGES AFTER CANCELLATION
      The Times, cancelled as of 2026-05-01: claim 0.00
        2026-10-12  640.00  TIMES SQUARE HOTEL  visa.csv:16  check: not part of a series
      Total to claim: 0.00

    SUBSCRIPTIONS ON THE LIST
      Wine Club (red): 89.00 quarterly, ended
        4 charges from 2025-01-05 to 2025-10-05, as WINE CLUB
      Wine Club (white): 59.00 quarterly
        6 charges from 2025-07-07 to 2026-10-07, as WINE CLUB
      The Times: 78.00 quarterly, ended
        4 charges from 2025-07-09 to 2026-04-09, as THE TIMES

    NEXT RENEWALS
      2027-01-07  59.00  quarterly  Wine Club (white)
      Left running, these would cost 236.00 a year.

    WHAT TO DO WITH EACH ACCOUNT
      Wine Club (red)    Already cancelled.
      Wine Club (white)  Close it.
      The Times          It's cancelled, but may still be billing. Check its later charges.
    """
}

// Decisions

test "the opening counts the decisions even if there are none, and no lines" with scenarios {
  outcome = run_on("name\n", "Date,Description,Debit,Credit\n", "date,amount,description,is\n")
  expect report_of(outcome)
    .contains("\nThe statements are empty.\nThe report follows 0 decisions.\n\n")
}

test "purchases and returns still show how far the statements go" with scenarios {
  (amount, word) = each(("3.00", "purchase"), ("-3.00", "return"))
  decided = "date,amount,description,is\n2026-12-30,3.00,SHOP,{word}\n"
  printed = report_of(run_on("name\n", "{hulu}2026-12-30,SHOP,{amount}\n", decided))
  expect printed.contains("to 2026-12-30.\n") and printed.contains("HULU: 7.99 monthly, ended\n")
}

test "a purchase is in no series and no account's, and a return isn't deducted" with scenarios {
  list = """
    name,cancelled
    Amazon Prime,2026-10-20
    Peloton,2026-06-01
    """

  card = """
    Date,Description,Debit,Credit
    2026-08-11,PELOTON APPAREL,64.00,
    2026-08-11,PELOTON APPAREL,64.00,
    2026-09-08,AMAZON PRIME*2K4L,14.99,
    2026-10-08,AMAZON PRIME*2K4L,14.99,
    2026-11-08,AMAZON PRIME*2K4L,14.99,
    2026-11-24,AMZN Mktp US*1A2B3C4,,14.99
    2026-11-30,JOES BARBER,25.00,
    2026-12-08,AMAZON PRIME*2K4L,14.99,
    2026-12-30,JOES BARBER,25.00,
    """

  decided = """
    date,amount,description,is,account
    2026-11-24,14.99,AMZN Mktp US*1A2B3C4,return,
    2026-08-11,64.00,PELOTON APPAREL,purchase,
    2026-12-30,25.00,JOES BARBER,purchase,
    """

  expect filled_sections(run_on(list, card, decided)) == """
    Subscriptions left running, as of 2027-01-05
    The statements have 8 charges and 1 credit, from 2026-08-11 to 2026-12-30.
    They cover less than two years, so a yearly subscription may not show up.
    The report follows 3 decisions.

    CHARGES AFTER CANCELLATION
      Amazon Prime, cancelled as of 2026-10-20: claim 29.98
        2026-11-08  14.99  AMAZON PRIME*2K4L  visa.csv:6  claim
        2026-12-08  14.99  AMAZON PRIME*2K4L  visa.csv:9  claim
      Total to claim: 29.98

    SUBSCRIPTIONS ON THE LIST
      Amazon Prime: 14.99 monthly
        4 charges from 2026-09-08 to 2026-12-08, as AMAZON PRIME*2K4L

    ACCOUNTS WITH NO VISIBLE PAYMENT
      Peloton  cancelled

    NEXT RENEWALS
      2027-01-08  14.99  monthly  Amazon Prime
      Left running, these would cost 179.88 a year.

    WHAT TO DO WITH EACH ACCOUNT
      Amazon Prime  It's cancelled but still billing. Tell the service to stop.
      Peloton       Already cancelled.
    """
}

const apps = """
  name,via,cancelled
  Calm,Apple,2026-10-20
  Duolingo,Apple,
  """

const app_store = """
  Date,Description,Debit,Credit
  2026-09-08,APPLE.COM/BILL,14.99,
  2026-09-21,APPLE.COM/BILL,6.99,
  2026-10-08,APPLE.COM/BILL,14.99,
  2026-10-21,APPLE.COM/BILL,6.99,
  2026-11-08,APPLE.COM/BILL,14.99,
  2026-11-21,APPLE.COM/BILL,6.99,
  2026-12-08,APPLE.COM/BILL,14.99,
  2026-12-21,APPLE.COM/BILL,6.99,
  2026-12-30,CORNER SHOP,3.00,
  """

test "one decided charge settles its series, and so the storefront's other one" with scenarios {
  decided = """
    date,amount,description,is,account
    2026-09-08,14.99,APPLE.COM/BILL,charge,Calm
    """

  expect filled_sections(run_on(apps, app_store, decided)) == """
    Subscriptions left running, as of 2027-01-05
    The statements have 9 charges and 0 credits, from 2026-09-08 to 2026-12-30.
    They cover less than two years, so a yearly subscription may not show up.
    The report follows 1 decision.

    CHARGES AFTER CANCELLATION
      Calm, cancelled as of 2026-10-20: claim 29.98
        2026-11-08  14.99  APPLE.COM/BILL  visa.csv:6  claim
        2026-12-08  14.99  APPLE.COM/BILL  visa.csv:8  claim
      Total to claim: 29.98

    SUBSCRIPTIONS ON THE LIST
      Calm: 14.99 monthly
        4 charges from 2026-09-08 to 2026-12-08, as APPLE.COM/BILL
      Duolingo: 6.99 monthly
        4 charges from 2026-09-21 to 2026-12-21, as APPLE.COM/BILL

    NEXT RENEWALS
      2027-01-08  14.99  monthly  Calm
      2027-01-21   6.99  monthly  Duolingo
      Left running, these would cost 263.76 a year.

    WHAT TO DO WITH EACH ACCOUNT
      Calm      It's cancelled but still billing. Tell the service to stop.
      Duolingo  Close it.
    """
}

test "a series can't be given to two accounts" with scenarios {
  (first, second) = each(("09", "11"), ("11", "09"))
  start = """
    date,amount,description,is,account
    2026-{first}-08,14.99,APPLE.COM/BILL,charge,Calm
    2026-{second}-08,14.99,APPLE.COM/BILL,charge,
    """

  expect run_on(apps, app_store, "{start}Calm").exit_code == 0
  problem = "line 2 gives this charge's series to another account"
  expect run_on(apps, app_store, "{start}Duolingo")
    == failure(1, "decisions.csv, line 3: {problem}")
}

test "a decided lone charge is claimed, repaid or checked like one in a series" with scenarios {
  list = """
    name,every,cancelled
    Norton,year,2026-02-01
    Babbel,,2026-04-14
    Ancestry,,2026-05-01
    Canva,,2026-08-01
    """

  card = """
    Date,Description,Debit,Credit
    2026-03-09,NORTON *AP1234567,94.99,
    2026-04-14,BABBEL.COM,83.40,
    2026-06-02,ANCESTRY.COM,99.00,
    2026-06-19,ANCESTRY.COM,,99.00
    2026-07-20,CNV*DESIGN PTY,120.00,
    2026-12-30,CORNER SHOP,3.00,
    """

  decided = """
    date,amount,description,is,account
    2026-03-09,94.99,Norton *AP1234567,charge,norton
    2026-04-14,83.40,BABBEL.COM,charge,Babbel
    2 Jun 2026,99.00,ANCESTRY.COM,charge,Ancestry
    2026-07-20,120.00,CNV*DESIGN PTY,charge,Canva
    """

  overlap = "Date,Description,Debit,Credit\n2026-03-09,NORTON *AP1234567,94.99,\n"
  outcome = left_running(
    "accounts.csv visa.csv march.csv --today 2027-01-05 --decisions decisions.csv",
    [
      ("accounts.csv", list),
      ("visa.csv", card),
      ("march.csv", overlap),
      ("decisions.csv", decided),
    ],
  )

  expect filled_sections(outcome) == """
    Subscriptions left running, as of 2027-01-05
    The statements have 5 charges and 1 credit, from 2026-03-09 to 2026-12-30.
    They cover less than two years, so a yearly subscription may not show up.
    The report follows 4 decisions.

    CHARGES AFTER CANCELLATION
      Norton, cancelled as of 2026-02-01: claim 94.99
        2026-03-09  94.99  NORTON *AP1234567  visa.csv:2  claim
      Babbel, cancelled as of 2026-04-14: claim 0.00
        2026-04-14  83.40  BABBEL.COM  visa.csv:3  check: on the day itself
      Ancestry, cancelled as of 2026-05-01: claim 0.00
        2026-06-02  99.00  ANCESTRY.COM  visa.csv:4  repaid on 2026-06-19
      Total to claim: 94.99

    ACCOUNTS WITH CHARGES BUT NO SERIES
      Norton: 1 charge, most recently 94.99 on 2026-03-09
      Babbel: 1 charge, most recently 83.40 on 2026-04-14
      Ancestry: 1 charge, most recently 99.00 on 2026-06-02
      Canva: 1 charge, most recently 120.00 on 2026-07-20

    NEXT RENEWALS
      2027-03-09  94.99  yearly  Norton (by the list; one charge seen)
      Left running, these would cost 94.99 a year.

    WHAT TO DO WITH EACH ACCOUNT
      Norton    It's cancelled but still billing. Tell the service to stop.
      Babbel    Already cancelled.
      Ancestry  Already cancelled.
      Canva     Already cancelled.
    """
}

test "a decided charge shows what unsaved files depend on" with scenarios {
  list = """
    name,every,family files
    Flickr,year,yes
    PayPal,,
    """

  card = """
    Date,Description,Debit,Credit
    2026-03-06,PAYPAL *SMUGMUG,71.99,
    2026-12-30,CORNER SHOP,3.00,
    """

  decided = """
    date,amount,description,is,account
    2026-03-06,71.99,PAYPAL *SMUGMUG,charge,Flickr
    """

  expect filled_sections(run_on(list, card, decided)) == """
    Subscriptions left running, as of 2027-01-05
    The statements have 2 charges and 0 credits, from 2026-03-06 to 2026-12-30.
    They cover less than two years, so a yearly subscription may not show up.
    The report follows 1 decision.

    ACCOUNTS WITH CHARGES BUT NO SERIES
      Flickr: 1 charge, most recently 71.99 on 2026-03-06

    ACCOUNTS WITH NO VISIBLE PAYMENT
      PayPal  may be free, or paid some other way

    NEXT RENEWALS
      2027-03-06  71.99  yearly  Flickr (by the list; one charge seen)
      Left running, these would cost 71.99 a year.

    WHAT TO DO WITH EACH ACCOUNT
      Flickr  Keep it open and paid until its family files are saved.
      PayPal  Wait: Flickr has unsaved family files, and may depend on it.
    """
}

test "a decided refund pays off the oldest charges, and no later one" with scenarios {
  list = """
    name,cancelled
    Hulu,2026-09-01
    Spotify,2026-10-01
    """

  card = """
    Date,Description,Debit,Credit
    2026-08-06,HULU,10.00,
    2026-09-06,HULU,10.00,
    2026-09-10,HULU,,10.00
    2026-09-15,SPOTIFY,11.99,
    2026-10-06,HULU,10.00,
    2026-10-15,SPOTIFY,11.99,
    2026-11-06,HULU,10.00,
    2026-11-15,SPOTIFY,11.99,
    2026-11-15,SPOTIFY,,50.00
    2026-11-20,DISPUTE ADJUSTMENT,,15.00
    2026-12-06,HULU,10.00,
    2026-12-09,HULU,,10.00
    2026-12-15,SPOTIFY,11.99,
    2026-12-30,CORNER SHOP,3.00,
    """

  decided = """
    date,amount,description,is,account,notes
    2026-11-20,15.00,DISPUTE ADJUSTMENT,refund,Hulu,won from the bank
    2026-11-15,50.00,SPOTIFY,refund,Spotify,
    """

  expect filled_sections(run_on(list, card, decided)) == """
    Subscriptions left running, as of 2027-01-05
    The statements have 10 charges and 4 credits, from 2026-08-06 to 2026-12-30.
    They cover less than two years, so a yearly subscription may not show up.
    The report follows 2 decisions.

    CHARGES AFTER CANCELLATION
      Hulu, cancelled as of 2026-09-01: claim 5.00
        2026-09-06  10.00  HULU                visa.csv:3   repaid on 2026-09-10
        2026-10-06  10.00  HULU                visa.csv:6   repaid on 2026-11-20
        2026-11-06  10.00  HULU                visa.csv:8   claim 5.00
        2026-11-20  15.00  DISPUTE ADJUSTMENT  visa.csv:11  deducted 15.00
        2026-12-06  10.00  HULU                visa.csv:12  repaid on 2026-12-09
      Spotify, cancelled as of 2026-10-01: claim 11.99
        2026-10-15  11.99  SPOTIFY  visa.csv:7   repaid on 2026-11-15
        2026-11-15  11.99  SPOTIFY  visa.csv:9   repaid on 2026-11-15
        2026-11-15  50.00  SPOTIFY  visa.csv:10  deducted 23.98
        2026-12-15  11.99  SPOTIFY  visa.csv:14  claim
      Total to claim: 16.99

    SUBSCRIPTIONS ON THE LIST
      Hulu: 10.00 monthly
        5 charges from 2026-08-06 to 2026-12-06, as HULU
      Spotify: 11.99 monthly
        4 charges from 2026-09-15 to 2026-12-15, as SPOTIFY

    NEXT RENEWALS
      2027-01-06  10.00  monthly  Hulu
      2027-01-15  11.99  monthly  Spotify
      Left running, these would cost 263.88 a year.

    WHAT TO DO WITH EACH ACCOUNT
      Hulu     It's cancelled but still billing. Tell the service to stop.
      Spotify  It's cancelled but still billing. Tell the service to stop.
    """
}

test "a refund that names a charge is refused" with scenarios {
  decided = """
    date,amount,description,is,account
    2026-01-05,7.99,HULU,charge,Hulu
    2026-02-05,7.99,HULU,refund,Hulu
    """

  problem = `the statements have no credit of 7.99 on 2026-02-05 from "HULU"`
  expect run_on("name,cancelled\nHulu,2026-01-01\n", hulu, decided)
    == failure(1, "decisions.csv, line 3: {problem}")
}
