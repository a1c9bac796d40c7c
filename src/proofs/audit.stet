// The lemmas for proving that no charge is in two accounts' refunds.
part of audit

// Counts a charge in the series that belong to the first accounts of the list.
spec fn times_owned_by_first(subscriptions: [Subscription], count: Int, charge: Entry) -> Int {
  subscriptions.sum(each => if each.owner is :listed(owner) and owner < count {
    times_in(each.series.charges, charge)
  } else {
    0
  })
}

proof fn refunds_are_apart(
  findings: [Finding],
  subscriptions: [Subscription],
  decided: Decisions,
  charge: Entry,
) {
  require every at, finding in findings { refunds_its_own(finding, at, subscriptions, decided) }
  claim findings.sum(each => times_refunded(each.refund, charge))
    <= times_owned_by_first(subscriptions, findings.size, charge)
  claim findings.sum(each => times_refunded(each.refund, charge))
    <= subscriptions.sum(each => times_in(each.series.charges, charge))

  if findings.size > 0 {
    refunds_are_apart(findings[..findings.size - 1], subscriptions, decided, charge)
  }
}
