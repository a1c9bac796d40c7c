// Puts an audit into words.
import printf
import time { Date }
import unicode
import ./audit { Audit, Finding }
import ./cancellation { Doubt }
import ./ledger { Ledger }
import ./lone
import ./money { Money }
import ./refunds { Debt }
import ./renewals { Renewal, Standing }
import ./series { Series }
import ./statement { Entry }
import ./subscription { Subscription }

pub fn write(found: Audit, book: Ledger, today: Date, details: Bool) -> Text {
  // Descriptions come from merchants, and mustn't be able to steer the terminal.
  lines_of(found, book, today, details)
    .map(line => "{printf.replace_control_chars(line)}\n")
    .join("")
}

fn lines_of(found: Audit, book: Ledger, today: Date, details: Bool) -> List<Text> {
  claim if found.findings.any(each => each.refund is some(refund) and refund.owed.size > 0) {
    result.has("  Total to claim: {money.show(found.refund_total())}")
  }

  claim every line in columns(instructions(found)) { result.has("  {line}") }

  opening(book, today)
    + decisions_followed(found)
    + section("CHARGES AFTER CANCELLATION", after_cancellation(found))
    + section("UNKNOWN SUBSCRIPTIONS", unpaired(found, details, each => each.owner is :unknown))
    + section(
      "SUBSCRIPTIONS THAT MAY BE ON THE LIST",
      unpaired(found, details, each => each.owner is :perhaps(_)),
    )
    + section("SUBSCRIPTIONS ON THE LIST", paired(found, details))
    + section("ACCOUNTS WITH CHARGES BUT NO SERIES", charged_without_series(found, details))
    + section("ACCOUNTS WITH NO VISIBLE PAYMENT", unpaid(found))
    + section("NEXT RENEWALS", next_renewals(found))
    + section("WHAT TO DO WITH EACH ACCOUNT", columns(instructions(found)))
}

fn section(title: Str, lines: [Text]) -> List<Text> {
  claim every line in lines { result.has("  {line}") }

  heading: List<Text> = ["", title]
  heading + if lines.is_empty() { indented(["None."]) } else { indented(lines) }
}

fn indented(lines: [Text]) -> List<Text> { lines.map(line => "  {line}") }

fn columns(rows: [List<Text>], alignments: [unicode.Align] = []) -> List<Text> {
  unicode.format_table(rows, alignments).lines().map(line => copy line.trim_end())
}

fn opening(book: Ledger, today: Date) -> List<Text> {
  title = "Subscriptions left running, as of {today}"
  span = book.span else return [title, "The statements are empty."]
  charges = book.charges.size.with_noun("charge", "charges")
  credits = book.credits.size.with_noun("credit", "credits")
  var lines: List<Text> = [
    title,
    "The statements have {charges} and {credits}, from {span.first} to {span.last}.",
  ]
  if span.first.year_month().months_until(span.last.year_month()) + 1 < 24 {
    lines.push("They cover less than two years, so a yearly subscription may not show up.")
  }

  lines
}

fn decisions_followed(found: Audit) -> List<Text> {
  count = found.decided.count else return []
  ["The report follows {count.with_noun("decision", "decisions")}."]
}

fn after_cancellation(found: Audit) -> List<Text> {
  claim result.is_empty() or result.last() == "Total to claim: {money.show(found.refund_total())}"
  claim every finding in found.findings {
    if finding.refund is some(refund) and refund.owed.size > 0 {
      result.has(
        "{finding.account.name}, cancelled as of {refund.ended}: claim {money.show(refund.total)}"
      )
    }
  }

  var lines = List<Text>()
  for account, finding in found.findings {
    refund = finding.refund else continue
    rows = refund.owed.map(debt_row)
      + refund.repaid.map(each => entry_row(each.charge, "repaid on {each.credit.date}"))
      + found.doubts(account).map(((entry, doubt)) => entry_row(entry, "check: {explain(doubt)}"))
      + refund.deductions.map(each => entry_row(each.credit, "deducted {money.show(each.amount)}"))
    if rows.is_empty() { continue }
    lines.push(
      "{finding.account.name}, cancelled as of {refund.ended}: claim {money.show(refund.total)}"
    )
    lines.append(indented(columns(rows.sorted_by(row => row[0]), [:left, :right])))
  }

  if not lines.is_empty() {
    lines.push("Total to claim: {money.show(found.refund_total())}")
  }

  lines
}

fn debt_row(debt: Debt) -> List<Text> {
  entry_row(debt.charge, if debt.is_whole() { "claim" } else { "claim {money.show(debt.left)}" })
}

table explain(doubt: Doubt) -> Str {
  :on_the_day       => "on the day itself"
  :in_no_series     => "not part of a series"
  :unsure_owner     => "may be another account's"
  :unmatched_credit => "a credit, not deducted"
}

fn unpaired(found: Audit, details: Bool, is_wanted: fn(Subscription) -> Bool) -> List<Text> {
  var lines = found.subscriptions.filter(is_wanted)
    .sorted_by(each => (each.renewal is none, -each.series.yearly_cost()))
    .flat_map(each => described(found, each, details))

  // Any of these could be what keeps an account's files alive.
  unsaved = found.findings.filter(each => each.advice == :save_files).map(each => each.account.name)
  if not lines.is_empty() and not unsaved.is_empty() {
    lines.push("Before you stop one, be sure that it doesn't pay for {unsaved.join(" or ")}.")
  }

  lines
}

fn paired(found: Audit, details: Bool) -> List<Text> {
  var lines = List<Text>()
  for account in 0..found.findings.size {
    for each in found.subscriptions_of(account) { lines.append(described(found, each, details)) }
  }

  lines
}

fn described(found: Audit, each: Subscription, details: Bool) -> List<Text> {
  ending = if each.renewal is none { ", ended" } else { "" }
  heading: List<Text> = [
    "{label(found, each)}: {money.show(each.series.last().amount)} {each.series.cadence.name}{ending}",
  ]
  var facts = history(each.series)
  if each.owner is :listed(_) { facts[0] += ", as {each.series.last().description}" }
  if details { facts.append(entry_table(each.series.charges)) }
  heading + indented(facts)
}

fn label(found: Audit, each: Subscription) -> Text {
  description = each.series.last().description
  match each.owner {
    :listed(account) => found.findings[account].account.name
    :perhaps(accounts) =>
      "{description} (perhaps {accounts.map(at => found.findings[at].account.name).join(" or ")})"
    :unknown => description
  }
}

const most_prices_to_list = 4

fn history(found: Series) -> List<Text> {
  count = if found.charges.size == 2 { "only 2" } else { "{found.charges.size}" }
  var facts: List<Text> = ["{count} charges from {found.first().date} to {found.last().date}"]
  prices = changes(found, charge => money.show(charge.amount))
  if prices.size > most_prices_to_list {
    amounts = found.charges.map(charge => charge.amount).sorted()
    facts.push(
      "price varies from {money.show(amounts[0])} to {money.show(amounts[amounts.size - 1])}"
    )
  } else if prices.size > 1 {
    facts.push("price {prices.join(", then ")}")
  }

  if found.charges.any(charge => charge.card is not none) {
    facts.push("card {changes(found, charge => charge.card else "not named").join(", then ")}")
  }

  facts
}

// Lists the first value, and then each new one with its date.
fn changes(found: Series, value: fn(Entry) -> Text) -> List<Text> {
  var values: List<Text> = [value(found.first())]
  for at in 1..found.charges.size {
    charge = found.charges[at]
    if value(charge) != value(found.charges[at - 1]) {
      values.push("{value(charge)} from {charge.date}")
    }
  }

  values
}

fn entry_table(entries: [Entry]) -> List<Text> {
  columns(entries.map(entry => entry_row(entry, "")), [:left, :right])
}

fn entry_row(entry: Entry, remark: Str) -> List<Text> {
  ["{entry.date}", money.show(entry.amount), entry.description, "{entry.file}:{entry.line}", remark]
}

fn charged_without_series(found: Audit, details: Bool) -> List<Text> {
  var lines = List<Text>()
  for account, finding in found.findings {
    last = lone.latest(finding.lone_charges) else continue
    if not found.subscriptions_of(account).is_empty() { continue }
    count = finding.lone_charges.size.with_noun("charge", "charges")
    lines.push(
      "{finding.account.name}: {count}, most recently {money.show(last.amount)} on {last.date}"
    )
    if details { lines.append(indented(entry_table(finding.lone_charges))) }
  }

  lines
}

fn unpaid(found: Audit) -> List<Text> {
  var rows = List<List<Text>>()
  for account, finding in found.findings {
    if not found.subscriptions_of(account).is_empty() or not finding.lone_charges.is_empty() {
      continue
    }

    remark = if found.subscriptions.any(each => each.owner.may_be(account)) {
      "but see the subscriptions that may be on the list"
    } else if finding.account.ends is not none {
      "cancelled"
    } else {
      "may be free, or paid some other way"
    }

    rows.push([finding.account.name, remark])
  }

  columns(rows)
}

fn next_renewals(found: Audit) -> List<Text> {
  var rows = List<List<Text>>(), yearly_cost: Money = 0
  for each in found.subscriptions {
    renewal = each.renewal else continue
    rows.push(
      renewal_row(renewal, each.series.last(), each.series.cadence.name, label(found, each))
    )
    yearly_cost += each.series.yearly_cost()
  }

  // Several accounts may recognize one charge, which renews only once.
  by_list = found.findings.filter(finding => finding.listed_renewal is not none)
  for latest, findings in by_list.group_by(finding => lone.latest(finding.lone_charges)) {
    (some(charge), some(renewal)) =
      (latest, findings[0].listed_renewal) else panic("a renewal by the list comes from a charge")
    names = findings.map(finding => finding.account.name).join(" or ")
    basis = if findings[0].lone_charges.size == 1 {
      "; one charge seen"
    } else {
      " and its latest charge"
    }

    rows.push(renewal_row(renewal, charge, "yearly", "{names} (by the list{basis})"))
    yearly_cost += charge.amount
  }

  if rows.is_empty() { return [] }
  columns(rows.sorted_by(row => row[0]), [:left, :right])
    + ["Left running, these would cost {money.show(yearly_cost)} a year."]
}

fn renewal_row(renewal: Renewal, last: Entry, cadence: Str, name: Str) -> List<Text> {
  ["{renewal.date}", money.show(last.amount), cadence, name + caveat(renewal.standing)]
}

table caveat(standing: Standing) -> Str {
  :running => ""
  :missed  => " (missed its last renewal)"
  :unseen  => " (the statements end before its last renewal)"
}

fn instructions(found: Audit) -> List<List<Text>> {
  claim result.size == found.findings.size
  claim every at, finding in found.findings {
    result[at] == [finding.account.name, instruction(finding)]
  }

  found.findings.map(each => [each.account.name, instruction(each)])
}

fn instruction(finding: Finding) -> Text {
  claim if finding.account.family_files == :unsaved {
    result == "Keep it open and paid until its family files are saved."
      or result == "Save its family files now: it's cancelled, so they may be deleted."
  }

  claim (result == "Already cancelled.") == (finding.advice == :already_cancelled)
  claim if finding.advice is :wait_for(name) { result.starts_with("Wait: {name} ") }

  match finding.advice {
    :save_files if finding.account.ends is none =>
      "Keep it open and paid until its family files are saved."
    :save_files => "Save its family files now: it's cancelled, so they may be deleted."
    :wait_for(name) => "Wait: {name} has unsaved family files, and may depend on it."
    :close => "Close it."
    :stop_billing => "It's cancelled but still billing. Tell the service to stop."
    :check_charges => "It's cancelled, but may still be billing. Check its later charges."
    :already_cancelled => "Already cancelled."
  }
}
