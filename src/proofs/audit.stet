// The lemmas for proving that no charge is in two accounts' refunds, that decisions are
// followed, and that a lone charge's payer waits.
part of audit

// Counts a charge in the series that belong to the first accounts of the list.
spec fn times_owned_by_first(subscriptions: [Subscription], count: Int, charge: Entry) -> Int {
  subscriptions.sum(each => if each.owner is :listed(owner) and owner < count {
    times_in(each.series.charges, charge)
  } else {
    0
  })
}

proof fn refunds_are_apart(
  findings: [Finding],
  subscriptions: [Subscription],
  lone: [Entry],
  decided: Decisions,
  charge: Entry,
) {
  require every at, finding in findings { refunds_its_own(finding, at, subscriptions, decided) }
  require every each in findings {
    times_in(each.lone_charges, charge) <= times_in(lone, charge)
  }

  claim findings.sum(each => times_refunded(each.refund, charge))
    <= times_owned_by_first(subscriptions, findings.size, charge)
      + if decided.on_charge(charge) is :account(owner) and owner < findings.size {
        times_in(lone, charge)
      } else {
        0
      }

  claim findings.sum(each => times_refunded(each.refund, charge))
    <= subscriptions.sum(each => times_in(each.series.charges, charge)) + times_in(lone, charge)

  if findings.size > 0 {
    refunds_are_apart(findings[..findings.size - 1], subscriptions, lone, decided, charge)
  }
}

// Of the decided charges in no series, `own` has just the account's.
spec fn is_share_of(own: [Entry], account: Size, lone: [Entry], decided: Decisions) -> Bool {
  every charge: Entry {
    if decided.on_charge(charge) != :undecided {
      own.has(charge) == (lone.has(charge) and decided.on_charge(charge) == :account(account))
    }
  }
}

proof fn placed_as_decided(charge: Entry, found: Audit, lone: [Entry], decided: Decisions) {
  require (found.subscriptions.sum(each => times_in(each.series.charges, charge))
        + times_in(lone, charge)
      == 0)
    == (decided.on_charge(charge) == :no_account)
  require every each in found.subscriptions {
    if each.series.charges.has(charge) and decided.on_charge(charge) is :account(owner) {
      each.owner == :listed(owner)
    }
  }

  require every at, each in found.findings { is_share_of(each.lone_charges, at, lone, decided) }
  claim is_placed_as_decided(charge, decided.on_charge(charge), found)
}

proof fn is_lone(charge: Entry, subscriptions: [Subscription], lone: [Entry]) {
  claim if subscriptions.sum(each => times_in(each.series.charges, charge)) + times_in(lone, charge)
      > 0 {
    lone.has(charge) or any each in subscriptions { each.series.charges.has(charge) }
  }
}

proof fn abridged_is_spared(
  charge: Entry,
  findings: [Finding],
  listed: [Account],
  known: [Clues],
  examined: [lone.LoneCharge],
  abridged: [List<Entry>],
) {
  require known.size == listed.size == abridged.size
  require every at, holder in listed {
    (holder.family_files != :unsaved or lone.has_abridged(abridged[at], known[at], known, examined))
      and spares_payers(findings, holder, abridged[at])
  }

  claim every each in examined {
    if each.charge == charge and each.verdict == :undecided {
      spares_abridged(findings, listed, known, charge)
    }
  }
}
