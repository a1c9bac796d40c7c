// The terms in which the claims about a whole audit are stated.
part of audit

// No account is to be closed or stopped while one with unsaved files may depend on it, and an
// account only waits for one that has such files.
pub spec fn spares_unsaved_files(found: Audit) -> Bool {
  every finding in found.findings {
    match finding.advice {
      :close | :stop_billing | :check_charges => every at, holder in found.findings {
        can_spare(holder.account, at, holder.lone_charges, found.subscriptions, finding.account)
      }
      :wait_for(name) => any holder in found.findings {
        holder.account.name == name and holder.account.family_files == :unsaved
      }
      :save_files | :already_cancelled => true
    }
  }
}

// No account is to be closed or stopped while it bills or pays for one that's told to wait.
pub spec fn spares_waiting(found: Audit) -> Bool {
  every at, paid in found.findings {
    every finding in found.findings {
      if paid.advice is :wait_for(_) and finding.advice is :close | :stop_billing | :check_charges {
        is_paid_without(paid.account, at, paid.lone_charges, found.subscriptions, finding.account)
      }
    }
  }
}

// An undecided lone charge makes its payer wait for unsaved files, even under a shorter name.
pub spec fn heeds_shorter_names(
  found: Audit,
  charges: [Entry],
  listed: [Account],
  known: [Clues],
  decided: Decisions,
) -> Bool {
  every charge in charges {
    if is_undecided_and_lone(charge, found, decided) {
      spares_abridged(found.findings, listed, known, charge)
    }
  }
}

pub spec fn is_undecided_and_lone(charge: Entry, found: Audit, decided: Decisions) -> Bool {
  decided.on_charge(charge) == :undecided
    and every each in found.subscriptions { not each.series.charges.has(charge) }
}

// The charge's payer isn't to be closed or stopped if it may be for unsaved files, under a shorter
// name.
pub spec fn spares_abridged(
  findings: [Finding],
  listed: [Account],
  known: [Clues],
  charge: Entry,
) -> Bool {
  every at, holder in listed {
    if Sighting([charge], none) returns seen
        and known[at].is_abridged_in(seen, known) returns true {
      spares_payers(findings, holder, [charge])
    }
  }
}

pub spec fn spares_payers(findings: [Finding], holder: Account, charges: [Entry]) -> Bool {
  every finding in findings {
    if finding.advice is :close | :stop_billing | :check_charges {
      pays_for_no_files(finding.account, holder, charges)
    }
  }
}

// Every decision is followed, whether it's on a charge or on a credit.
pub spec fn follows_decisions(found: Audit, book: Ledger, decided: Decisions) -> Bool {
  (every charge in book.charges {
    is_placed_as_decided(charge, decided.on_charge(charge), found)
  })
    and every at, finding in found.findings {
      deducts_its_own(finding.refund, at, book.credits, decided)
    }
}

// A decided charge is its account's, in a series or alone, and no other's. A purchase is nobody's.
pub spec fn is_placed_as_decided(charge: Entry, verdict: Verdict, found: Audit) -> Bool {
  if verdict == :undecided { return true }
  (every each in found.subscriptions {
    if each.series.charges.has(charge) {
      each.owner is :listed(owner) and verdict == :account(owner)
    }
  })
    and every at, finding in found.findings {
      is_shown_for(at, finding.lone_charges, found.subscriptions, charge)
        == (verdict == :account(at))
    }
}

// Between them, the subscriptions have no charge more often than the ledger does. Nor do the
// refunds.
pub spec fn counts_no_charge_twice(found: Audit, charges: [Entry]) -> Bool {
  every charge: Entry {
    found.subscriptions.sum(each => times_in(each.series.charges, charge))
        <= times_in(charges, charge)
      and found.findings.sum(each => times_refunded(each.refund, charge))
        <= times_in(charges, charge)
  }
}

// Each undecided credit is deducted from one refund, or from none. No other is treated as one.
pub spec fn uses_no_credit_twice(found: Audit, credits: [Entry], decided: Decisions) -> Bool {
  every credit: Entry {
    found.findings.sum(each => times_matched(each.refund, credit))
        + times_in(found.unused_credits, credit)
      == if decided.on_credit(credit) == :undecided { times_in(credits, credit) } else { 0 }
  }
}

// A refund has every charge of the account's own from after its cancellation, and no other.
pub spec fn refunds_its_own(
  finding: Finding,
  account: Int,
  subscriptions: [Subscription],
  decided: Decisions,
) -> Bool {
  every charge: Entry {
    times_refunded(finding.refund, charge)
      == if finding.account.ends is some(end) and charge.date > end {
        times_owned(subscriptions, account, charge)
          + times_given(finding.lone_charges, account, decided, charge)
      } else {
        0
      }
  }
}

pub spec fn amount_owed(finding: Finding) -> Money {
  refund = finding.refund else return 0
  refund.owed.sum(debt => debt.left)
}

// The account is cancelled, no renewal of its own is expected from that day on, and it has stopped
// billing.
pub spec fn is_over(
  finding: Finding,
  account: Size,
  subscriptions: [Subscription],
  decided: Decisions,
) -> Bool {
  end = finding.account.ends else return false
  is_due_before(finding.listed_renewal, end)
    and has_stopped(account, end, finding.lone_charges, finding.refund, subscriptions, decided)
}
