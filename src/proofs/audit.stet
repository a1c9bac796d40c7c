// The lemmas for proving that no charge is in two accounts' refunds, that decisions are
// followed, and that a lone charge's payer waits.
part of audit

// Counts a charge in the series that belong to the first accounts of the list.
spec fn times_owned_by_first(subscriptions: [Subscription], count: Int, charge: Entry) -> Int {
  subscriptions.sum(each => if each.owner is :listed(owner) and owner < count {
    times_in(each.series.charges, charge)
  } else {
    0
  })
}

proof fn refunds_are_apart(
  findings: [Finding],
  subscriptions: [Subscription],
  loose: [Entry],
  decided: Decisions,
  charge: Entry,
) {
  require every at, finding in findings { refunds_its_own(finding, at, subscriptions, decided) }
  require every each in findings {
    times_in(each.other_charges, charge) <= times_in(loose, charge)
  }

  claim findings.sum(each => times_refunded(each.refund, charge))
    <= times_owned_by_first(subscriptions, findings.size, charge)
      + if decided.on_charge(charge) is :account(owner) and owner < findings.size {
        times_in(loose, charge)
      } else {
        0
      }

  claim findings.sum(each => times_refunded(each.refund, charge))
    <= subscriptions.sum(each => times_in(each.series.charges, charge)) + times_in(loose, charge)

  if findings.size > 0 {
    refunds_are_apart(findings[..findings.size - 1], subscriptions, loose, decided, charge)
  }
}

// Of the decided charges in no series, `own` has just the account's.
spec fn is_share_of(own: [Entry], account: Size, loose: [Entry], decided: Decisions) -> Bool {
  every charge: Entry {
    if decided.on_charge(charge) != :undecided {
      own.has(charge) == (loose.has(charge) and decided.on_charge(charge) == :account(account))
    }
  }
}

proof fn placed_as_decided(charge: Entry, found: Audit, loose: [Entry], decided: Decisions) {
  require (found.subscriptions.sum(each => times_in(each.series.charges, charge))
        + times_in(loose, charge)
      == 0)
    == (decided.on_charge(charge) == :no_account)
  require every each in found.subscriptions {
    if each.series.charges.has(charge) and decided.on_charge(charge) is :account(owner) {
      each.owner == :listed(owner)
    }
  }

  require every at, each in found.findings { is_share_of(each.other_charges, at, loose, decided) }
  claim is_placed_as_decided(charge, decided.on_charge(charge), found)
}

proof fn is_loose(charge: Entry, subscriptions: [Subscription], loose: [Entry]) {
  claim if subscriptions.sum(each => times_in(each.series.charges, charge))
        + times_in(loose, charge)
      > 0 {
    loose.has(charge) or any each in subscriptions { each.series.charges.has(charge) }
  }
}

spec fn has_abridged(charges: [Entry], account: Clues, known: [Clues], lone: [LoneCharge]) -> Bool {
  every each in lone {
    if each.verdict == :undecided and account.is_abridged_in(each.seen, known) returns true {
      charges.has(each.charge)
    }
  }
}

proof fn abridged_is_spared(
  charge: Entry,
  findings: [Finding],
  listed: [Account],
  known: [Clues],
  lone: [LoneCharge],
  abridged: [List<Entry>],
) {
  require known.size == listed.size == abridged.size
  require every at, holder in listed {
    (holder.family_files != :unsaved or has_abridged(abridged[at], known[at], known, lone))
      and spares_payers(findings, holder, abridged[at])
  }

  claim every each in lone {
    if each.charge == charge and each.verdict == :undecided {
      spares_abridged(findings, listed, known, charge)
    }
  }
}
