// These tests read what the report tells the executor, given a list and a statement.
import ./audit
import ./fixtures { day }
import ./ledger
import ./report
import ./statement { Hints }

// `lines` go in a statement that covers 2026.
fn report_on(list: Str, lines: Str) -> Text {
  today = day("2027-01-05")
  card =
    "Date,Description,Debit\n2026-01-02,CORNER GROCER,41.20\n{lines}2026-12-30,CITY PARKING,3.00\n"
  book = ledger.merge([statement.parse("card.csv", card, Hints { order: none, sign: none })], today)
  report.write(
    audit.conduct(accounts.parse("accounts.csv", list, today), book, today),
    book,
    today,
    false,
  )
}

fn section(printed: Str, title: Str) -> List<Text> {
  (_, rest) = printed.cut_text("\n{title}\n")
  (body, _) = (rest else panic("every report has every section")).cut_text("\n\n")
  body.lines().map(line => copy line.trim())
}

// Returns each account's instruction, in the order of the list.
fn instructions(printed: Str) -> List<Text> {
  section(printed, "WHAT TO DO WITH EACH ACCOUNT").map(line => {
    (_, rest) = line.cut_text("  ")
    copy (rest else panic("an instruction follows the name")).trim()
  })
}

fn told(list: Str, lines: Str) -> List<Text> { instructions(report_on(list, lines)) }

const close_it = "Close it."
const keep_it = "Keep it open and paid until its family files are saved."

fn wait_for(name: Str) -> Text {
  "Wait: {name} has unsaved family files, and may depend on it."
}

test "one charge shows what unsaved files depend on" {
  flickr = "2026-03-06,PAYPAL *FLICKR,71.99\n"
  expect told("name,every,family files\nFlickr,year,yes\nPayPal,,\n", flickr)
    == [keep_it, wait_for("Flickr")]
  expect told("name,every,family files,saved\nFlickr,year,yes,2026-12-12\nPayPal,,,\n", flickr)
    == [close_it, close_it]
  expect told(
    "name,billed as,family files\nFamily photos,Dropbox,yes\nDropbox,,\n",
    "2026-03-06,DROPBOX,119.88\n",
  ) == [keep_it, wait_for("Family photos")]
}
