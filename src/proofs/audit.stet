// The lemmas for proving that no charge is in two accounts' refunds, that decisions are
// followed, and that a lone charge's payer waits.
part of audit

// The search puts each charge but a purchase in one series or none, and the estate shares out the
// lone ones. This draws what `conduct` claims of the ledger's charges from those two facts.
proof fn every_charge_is_placed(found: Audit, estate: Estate, grouping: Grouping, known: [Clues]) {
  spec charges = estate.book.charges
  spec decided = estate.decided

  require identical(found.decided, decided) and known.size == estate.holdings.size
  require found.subscriptions.map(each => each.series) == grouping.series
  require found.findings.map(each => each.lone_charges)
    == estate.holdings.map(each => each.lone_charges)
  require every charge: Entry {
    times_placed(grouping, charge)
      == if decided.on_charge(charge) == :no_account { 0 } else { times_in(charges, charge) }
  }

  require every each in found.subscriptions {
    every charge in each.series.charges {
      if decided.on_charge(charge) is :account(owner) { each.owner == :listed(owner) }
    }
  }

  require every at, holder in estate.holdings {
    holder.has_its_share(at, grouping.lone, known, decided)
      and spares_payers(found.findings, holder.account, holder.abridged_charges)
  }

  claim every charge: Entry {
    found.subscriptions.sum(each => times_in(each.series.charges, charge))
        + times_in(grouping.lone, charge)
      == times_placed(grouping, charge)
  }

  claim every charge: Entry {
    found.findings.sum(each => times_refunded(each.refund, charge))
      <= times_placed(grouping, charge)
  } by {
    refunds_are_apart(found.findings, found.subscriptions, grouping.lone, decided, charge)
  }

  claim every charge in charges {
    is_placed_as_decided(charge, decided.on_charge(charge), found)
  } by {
    placed_as_decided(charge, found, grouping.lone, decided)
  }

  claim every charge in charges {
    if is_undecided_and_lone(charge, found, decided) {
      spares_abridged(found.findings, estate.holdings.map(each => each.account), known, charge)
    }
  } by {
    is_lone(charge, found.subscriptions, grouping.lone)
    abridged_is_spared(charge, found.findings, estate.holdings, grouping.lone, known, decided)
  }
}

// Counts a charge in the series that belong to the first accounts of the list.
spec fn times_owned_by_first(subscriptions: [Subscription], count: Int, charge: Entry) -> Int {
  subscriptions.sum(each => if each.owner is :listed(owner) and owner < count {
    times_in(each.series.charges, charge)
  } else {
    0
  })
}

proof fn refunds_are_apart(
  findings: [Finding],
  subscriptions: [Subscription],
  lone_charges: [Entry],
  decided: Decisions,
  charge: Entry,
) {
  require every at, finding in findings { refunds_its_own(finding, at, subscriptions, decided) }
  require every each in findings {
    times_in(each.lone_charges, charge) <= times_in(lone_charges, charge)
  }

  claim findings.sum(each => times_refunded(each.refund, charge))
    <= times_owned_by_first(subscriptions, findings.size, charge)
      + if decided.on_charge(charge) is :account(owner) and owner < findings.size {
        times_in(lone_charges, charge)
      } else {
        0
      }

  claim findings.sum(each => times_refunded(each.refund, charge))
    <= subscriptions.sum(each => times_in(each.series.charges, charge))
      + times_in(lone_charges, charge)

  if findings.size > 0 {
    refunds_are_apart(findings[..findings.size - 1], subscriptions, lone_charges, decided, charge)
  }
}

proof fn placed_as_decided(charge: Entry, found: Audit, lone_charges: [Entry], decided: Decisions) {
  require (found.subscriptions.sum(each => times_in(each.series.charges, charge))
        + times_in(lone_charges, charge)
      == 0)
    == (decided.on_charge(charge) == :no_account)
  require every each in found.subscriptions {
    if each.series.charges.has(charge) and decided.on_charge(charge) is :account(owner) {
      each.owner == :listed(owner)
    }
  }

  require every at, each in found.findings {
    is_share_of(each.lone_charges, at, lone_charges, decided)
  }

  claim is_placed_as_decided(charge, decided.on_charge(charge), found)
}

proof fn is_lone(charge: Entry, subscriptions: [Subscription], lone_charges: [Entry]) {
  claim if subscriptions.sum(each => times_in(each.series.charges, charge))
        + times_in(lone_charges, charge)
      > 0 {
    lone_charges.has(charge) or any each in subscriptions { each.series.charges.has(charge) }
  }
}

proof fn abridged_is_spared(
  charge: Entry,
  findings: [Finding],
  holdings: [Holding],
  lone_charges: [Entry],
  known: [Clues],
  decided: Decisions,
) {
  require known.size == holdings.size
  require every at, holder in holdings {
    holder.has_its_share(at, lone_charges, known, decided)
      and spares_payers(findings, holder.account, holder.abridged_charges)
  }

  claim if lone_charges.has(charge) and decided.on_charge(charge) == :undecided {
    spares_abridged(findings, holdings.map(each => each.account), known, charge)
  }
}
