// Sets the statements against the account list. The report only puts these findings into words.
part specs/audit, proofs/audit

import time { Date }
import ./accounts { Account }
import ./advice { Advice }
import ./cancellation {
  Aftermath, Doubt, deducts_its_own, has_stopped, is_aftermath_of, times_given,
}
import ./clues { Clues, Sighting }
import ./decisions { Decisions, Verdict }
import ./estate { Estate, Holding, is_share_of }
import ./ledger { Ledger }
import ./lone
import ./money { Money }
import ./pairing
import ./quarterly { Pool }
import ./refunds { Refund, times_matched, times_refunded }
import ./renewals { Renewal }
import ./separation
import ./series { Grouping, times_in, times_placed }
import ./statement { Entry }
import ./subscription { Subscription, is_due_before, is_shown_for, times_owned }
import ./waiting { can_spare, is_paid_without, pays_for_no_files }

pub type Finding {
  pub readonly account: Account,
  pub readonly advice: Advice,
  pub readonly refund: Refund?,
  // Charges that look like the account's, or are decided to be, but are in no series.
  pub readonly lone_charges: List<Entry>,
  // Charges from the day of its cancellation or later that are left out of its refund.
  pub readonly doubted_charges: List<(Entry, Doubt)>,
  // What to expect of an account that's listed as yearly, from the latest of its lone charges.
  pub readonly listed_renewal: Renewal?,
}
  // Nothing is advised for an account with unsaved family files, except to save them.
  claim (@account.family_files == :unsaved) == (@advice == :save_files)
  // A refund counts from the day that this account's cancellation took effect.
  claim @refund?.ended == @account.ends
  claim if @advice == :already_cancelled and @account.ends is some(end) {
    every each in @doubted_charges { each.0.date <= end }
  }

// The findings are in the order of the list.
pub type Audit {
  pub readonly subscriptions: List<Subscription>,
  pub readonly findings: List<Finding>,
  // The undecided credits that repaid nothing.
  pub readonly unused_credits: List<Entry>,
  pub readonly decided: Decisions,
}
  claim every at, finding in @findings { refunds_its_own(finding, at, @subscriptions, @decided) }
  claim every at, finding in @findings {
    if finding.advice == :already_cancelled { is_over(finding, at, @subscriptions, @decided) }
  }

pub fn conduct(
  listed: [Account],
  book: Ledger,
  today: Date,
  decided: Decisions = Decisions(),
) -> Audit {
  spec all_clues = listed.map(account => Clues(account))
  claim if succeeds { result.findings.map(finding => finding.account) == listed }
  claim if succeeds { spares_unsaved_files(result) }
  claim if succeeds { spares_waiting(result) }
  claim if succeeds {
    heeds_shorter_names(result, book.charges, listed, all_clues, decided)
  }

  claim if succeeds { follows_decisions(result, book, decided) }
  claim if succeeds { counts_no_charge_twice(result, book.charges) }
  claim if succeeds { uses_no_credit_twice(result, book.credits, decided) }

  // A quarterly bill is only found if an account is listed that way.
  claim if succeeds and listed.all(account => account.cadence != :quarterly) {
    every each in result.subscriptions { each.series.cadence != :quarterly }
  }

  // No series has charges that point to different accounts, apart from the one exception.
  claim if succeeds {
    separation.keeps_apart(
      result.subscriptions.map(each => each.series),
      result.subscriptions.map(each => each.owner),
      all_clues,
    )
  }

  // So what's claimed of `pair` holds of the subscriptions.
  claim if succeeds {
    any pairing.pair(accounts, found, given) returned owners {
      accounts == listed
        and found == result.subscriptions.map(each => each.series)
        and owners == result.subscriptions.map(each => each.owner)
        and given.size == found.size
        and every at, each in found { decided.agrees_with(each, given[at]) }
    }
  }

  searched = book.charges.filter(charge => decided.on_charge(charge) != :no_account)
  known = listed.map(account => Clues(account))
  pools = quarterly_pools(listed, searched, decided)
  grouping = separation.series_in(searched, pools, listed, known, decided)
  decided.check_agreement(grouping.series)
  owners = pairing.pair(listed, grouping.series, decided.on_series(grouping.series))
  subscriptions = subscription.from_series(grouping.series, owners, listed, book, today)
  estate = Estate(listed, known, subscriptions, grouping.lone, book, decided, today)
  found = audit_of(estate)
  proof every_charge_is_placed(found, estate, grouping, known)
  found
}

// Returns, for each quarterly account, the charges that may be in its series. Each is judged by
// itself, as a lone one is, except that a shorter name doesn't count.
fn quarterly_pools(listed: [Account], charges: [Entry], decided: Decisions) -> List<Pool> {
  claim if listed.all(account => account.cadence != :quarterly) { result.is_empty() }

  if listed.all(account => account.cadence != :quarterly) { return [] }
  examined = lone.examine(charges, decided)
  positions = List.filled_by(examined.size, at => Size(at))
  var pools = List<Pool>()
  for account, row in listed {
    if row.cadence != :quarterly { continue }
    known = Clues(row)
    own = positions.filter(at => examined[at].is_for(account, known))
    pools.push(Pool { decided: own.filter(at => examined[at].verdict != :undecided), charges: own })
  }

  pools
}

fn audit_of(estate: Estate) -> Audit {
  claim result.subscriptions == estate.subscriptions and identical(result.decided, estate.decided)
  claim result.findings.map(finding => finding.lone_charges)
    == estate.holdings.map(each => each.lone_charges)
  claim spares_unsaved_files(result)
  claim spares_waiting(result)
  claim every holder in estate.holdings {
    spares_payers(result.findings, holder.account, holder.abridged_charges)
  }

  claim every at, finding in result.findings {
    deducts_its_own(finding.refund, at, estate.book.credits, estate.decided)
  }

  claim result.findings.map(finding => finding.account) == estate.holdings.map(each => each.account)
  claim uses_no_credit_twice(result, estate.book.credits, estate.decided)

  var unused_credits =
    estate.book.credits.filter(credit => estate.decided.on_credit(credit) == :undecided)
  aftermaths = cancellation.aftermaths(estate, edit unused_credits)
  dependents = waiting.dependents_in(estate, aftermaths.map(each => each.billing))
  var findings = List<Finding>()
  for at, after in aftermaths { findings.push(finding_on(estate, at, after, dependents[at])) }

  Audit { subscriptions: estate.subscriptions, findings, unused_credits, decided: estate.decided }
}

fn finding_on(estate: Estate, at: Size, after: Aftermath, dependent: Text?) -> Finding {
  require at < estate.holdings.size
  proved require is_aftermath_of(estate, at, after)
  claim result.account == estate.holdings[at].account
  claim result.lone_charges == estate.holdings[at].lone_charges and result.refund == after.refund
  claim if result.advice is :close | :stop_billing | :check_charges { dependent is none }
  claim if result.advice is :wait_for(name) {
    dependent == name and advice.can_wait(result.account, after.billing)
  }

  claim refunds_its_own(result, at, estate.subscriptions, estate.decided)
  claim if result.advice == :already_cancelled {
    is_over(result, at, estate.subscriptions, estate.decided)
  }

  holding = estate.holdings[at]
  Finding {
    account: holding.account,
    advice: advice.advise(holding.account, dependent, after.billing),
    refund: after.refund,
    lone_charges: holding.lone_charges,
    doubted_charges: after.doubted_charges,
    listed_renewal: estate.listed_renewal(at),
  }
}

pub fn Audit.subscriptions_of(self, account: Size) -> List<Subscription> {
  @subscriptions.filter(each => each.owner == :listed(account))
}

pub fn Audit.refund_total(self) -> Money {
  claim result == @findings.sum(finding => amount_owed(finding))

  @findings.sum(finding => finding.refund?.total else 0)
}

pub fn Audit.doubts(self, account: Size) -> List<(Entry, Doubt)> {
  // An account isn't just "already cancelled" while it has a later charge to check.
  claim if @findings[account].advice == :already_cancelled
      and @findings[account].account.ends is some(end) {
    every each in result { each.1 == :unmatched_credit or each.0.date <= end }
  }

  finding = @findings[account]
  refund = finding.refund else return []
  var doubts = copy finding.doubted_charges
  charges = refund.owed.map(debt => debt.charge) + doubts.map(doubt => doubt.0)
  merchants = Set.of(charges.map(refunds.merchant))
  if merchants.is_empty() { return [] }
  known = Clues(finding.account)
  for credit in @unused_credits {
    if credit.date < refund.ended { continue }
    if merchants.has(refunds.merchant(credit)) or known.is_named_in(Sighting([credit], none)) {
      doubts.push((credit, :unmatched_credit))
    }
  }

  // This step saves the prover a long search.
  prove every each in doubts {
    each.1 == :unmatched_credit or finding.doubted_charges.has(each)
  }

  doubts.sorted_by(((entry, _)) => entry.date)
}
