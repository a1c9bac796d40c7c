// What a service owes for billing after it was cancelled.
part proofs/refunds

import time { Date }
import ./money { Money }
import ./series { times_in }
import ./statement { Entry }
import ./wording { Wording }

// `left` is what's still owed of the charge.
pub data Debt { charge: Entry, left: Money }

pub fn Debt.is_whole(self) -> Bool { @left == @charge.amount }

// The credit is the one that finished the charge. A decided one may have paid only a part of it.
pub data Repayment { charge: Entry, credit: Entry, is_decided: Bool }

// A credit that's decided to be the account's, and how much it paid off.
pub data Deduction { credit: Entry, amount: Money }

pub type Refund {
  pub readonly ended: Date,
  pub readonly owed: List<Debt>,
  pub readonly repaid: List<Repayment> = [],
  pub readonly deductions: List<Deduction> = [],
  pub readonly total: Money,
}
  // The total has only charges from after the cancellation took effect.
  claim @total == @owed.sum(debt => debt.left)
  claim every debt in @owed {
    debt.charge.date > @ended and 0 < debt.left <= debt.charge.amount
  }
  // No credit takes off more than its own amount, or pays off a later charge.
  claim every each in @repaid {
    (each.is_decided or each.credit.amount == each.charge.amount)
      and each.credit.date >= each.charge.date
  }
  claim every each in @deductions { 0 <= each.amount <= each.credit.amount }

// Counts a charge among those that are owed or were repaid.
pub spec fn times_refunded(refund: Refund?, charge: Entry) -> Int {
  found = refund else return 0
  times_among(found.owed, found.repaid, charge)
}

pub spec fn is_owed(refund: Refund?, charge: Entry) -> Bool {
  refund is some(found) and any debt in found.owed { debt.charge == charge }
}

// Counts a credit among the undecided ones that repaid a charge.
pub spec fn times_matched(refund: Refund?, credit: Entry) -> Int {
  found = refund else return 0
  times_used(found.repaid, credit)
}

// Counts a credit among the decided ones.
pub spec fn times_deducted(refund: Refund?, credit: Entry) -> Int {
  found = refund else return 0
  found.deductions.count(each => each.credit == credit)
}

// All that the credits have taken off.
spec fn Refund.credited(self) -> Money {
  matched_amount(@repaid) + @deductions.sum(each => each.amount)
}

spec fn matched_amount(repaid: [Repayment]) -> Money {
  repaid.sum(each => if each.is_decided { 0 } else { each.credit.amount })
}

// No credit has the description and amount of a charge that's all owed, on or after its date.
pub spec fn is_unrepaid(owed: [Debt], credits: [Entry]) -> Bool {
  every debt in owed {
    every credit in credits {
      not debt.is_whole()
        or credit.description != debt.charge.description
        or credit.amount != debt.charge.amount
        or credit.date < debt.charge.date
    }
  }
}

// Takes the credits that repaid a charge out of `credits`, so that each is used once. `decided` has
// the ones that are surely this account's. All three lists are in order of date.
pub fn work_out(
  ended: Date,
  charges: [Entry],
  decided: [Entry],
  edit credits: List<Entry>,
) -> Refund {
  claim result.ended == ended
  claim every debt in result.owed { charges.has(debt.charge) }

  // The estate loses nothing: all of each later charge is owed, or a credit has paid it off.
  claim result.total + result.credited()
    == charges.filter(charge => charge.date > ended).sum(charge => charge.amount)
  claim credits.size + result.repaid.count(each => not each.is_decided) == old credits.size
  claim every charge: Entry {
    times_refunded(result, charge)
      == if charge.date > ended { times_in(charges, charge) } else { 0 }
  }

  claim every credit: Entry {
    times_matched(result, credit) + times_in(credits, credit) == times_in(old credits, credit)
  }

  claim every credit: Entry { times_deducted(result, credit) == times_in(decided, credit) }

  // Not even a part of a charge is paid off by an earlier credit.
  claim every debt in result.owed {
    debt.is_whole() or any credit in decided { credit.date >= debt.charge.date }
  }

  // Nothing is claimed while a credit that could have repaid it is left over.
  claim is_unrepaid(result.owed, credits)

  owed = charges
    .filter(charge => charge.date > ended)
    .map(charge => Debt { charge, left: charge.amount })
  var refund = Refund { ended, total: owed.sum(debt => debt.left), owed }
  spec start = refund
  for done, credit in decided {
    invariant refund.follows(start) and refund.draws_on(start, old credits, credits)
    invariant every each: Entry {
      times_deducted(refund, each) == times_in(decided[..done], each)
    }

    invariant every debt in refund.owed {
      debt.is_whole() or any each in decided { each.date >= debt.charge.date }
    }

    refund.match_credits(edit credits, until: credit.date)
    refund.deduct(credit)
  }

  refund.match_credits(edit credits, until: none)
  refund
}

// Repays each charge that's all owed with the first undecided credit that matches it.
fn Refund.match_credits(edit self, edit credits: List<Entry>, until: Date?) {
  claim @follows(old self) and @draws_on(old self, old credits, credits)
  claim @deductions == old @deductions and every debt in @owed { (old @owed).has(debt) }
  claim if until is none { is_unrepaid(@owed, credits) }

  var owed = List<Debt>()
  for at, debt in @owed {
    invariant until is not none or is_unrepaid(owed, credits)
    invariant every each in owed { @owed.has(each) }
    invariant credits.size + @repaid.count(each => not each.is_decided)
      == old credits.size + (old @repaid).count(each => not each.is_decided)
    invariant owed.sum(each => each.left) + matched_amount(@repaid)
      == @owed[..at].sum(each => each.left) + matched_amount(old @repaid)
    invariant every charge: Entry {
      times_among(owed, @repaid, charge) == times_among(@owed[..at], old @repaid, charge)
    }

    invariant every credit: Entry {
      times_used(@repaid, credit) + times_in(credits, credit)
        == times_used(old @repaid, credit) + times_in(old credits, credit)
    }

    if debt.is_whole()
        and credits.find_where(credit => repays(credit, debt.charge)) is some(found)
        and not (until is some(last) and credits[found].date > last) {
      @repaid.push(Repayment {
        charge: debt.charge,
        credit: credits.remove(found),
        is_decided: false,
      })
    } else {
      owed.push(debt)
    }
  }

  @total = owed.sum(debt => debt.left)
  @owed = owed
}

// Pays off the charges from a decided credit's day or earlier, oldest first.
fn Refund.deduct(edit self, credit: Entry) {
  // It pays as much as it can, and leaves every later charge as it was.
  claim old @total - @total == min(credit.amount, owed_by(old @owed, credit.date))
  claim owed_after(@owed, credit.date) == owed_after(old @owed, credit.date)
  claim every debt in @owed { debt.charge.date <= credit.date or (old @owed).has(debt) }
  claim @follows(old self) and @draws_on(old self, [], [])
  claim @deductions.map(each => each.credit)
    == (old @deductions).map(each => each.credit) + [credit]

  var owed = List<Debt>(), unspent: Money = credit.amount
  for at, debt in @owed {
    invariant credit.amount - unspent == min(credit.amount, owed_by(@owed[..at], credit.date))
    invariant owed.sum(each => each.left) + credit.amount - unspent
      == @owed[..at].sum(each => each.left)
    invariant every charge: Entry {
      times_among(owed, @repaid, charge) == times_among(@owed[..at], old @repaid, charge)
    }

    paid: Money = if debt.charge.date <= credit.date { min(debt.left, unspent) } else { 0 }
    unspent -= paid
    if paid == debt.left {
      @repaid.push(Repayment { charge: debt.charge, credit, is_decided: true })
    } else {
      owed.push(Debt { ..debt, left: debt.left - paid })
    }
  }

  @deductions.push(Deduction { credit, amount: credit.amount - unspent })
  @total = owed.sum(debt => debt.left)
  @owed = owed
}

fn repays(credit: Entry, charge: Entry) -> Bool {
  claim if result {
    credit.amount == charge.amount and credit.date >= charge.date
  }

  credit.amount == charge.amount
    and credit.date >= charge.date
    and merchant(credit) == merchant(charge)
}

pub fn merchant(entry: Entry) -> Text { Wording(entry.description).merchant() }
