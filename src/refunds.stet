// What a service owes for billing after it was cancelled.
import time { Date }
import ./money { Money }
import ./series { times_in }
import ./statement { Entry }
import ./wording { Wording }

pub data Repayment { charge: Entry, credit: Entry }

pub type Refund {
  pub readonly ended: Date,
  pub readonly owed: List<Entry>,
  pub readonly repaid: List<Repayment>,
  pub readonly total: Money,
}
  // The total has only charges from after the cancellation took effect.
  claim @total == @owed.sum(charge => charge.amount)
  claim every charge in @owed { charge.date > @ended }
  claim every each in @repaid {
    each.credit.amount == each.charge.amount and each.credit.date >= each.charge.date
  }

// Counts a charge among those that are owed or were repaid.
pub spec fn times_refunded(refund: Refund?, charge: Entry) -> Int {
  found = refund else return 0
  times_in(found.owed, charge) + found.repaid.count(each => each.charge == charge)
}

pub spec fn is_owed(refund: Refund?, charge: Entry) -> Bool {
  refund is some(found) and found.owed.has(charge)
}

pub spec fn times_deducted(refund: Refund?, credit: Entry) -> Int {
  found = refund else return 0
  found.repaid.count(each => each.credit == credit)
}

// No credit has the description and amount of one of the charges, on or after its date.
pub spec fn is_unrepaid(charges: [Entry], credits: [Entry]) -> Bool {
  every charge in charges {
    every credit in credits {
      credit.description != charge.description
        or credit.amount != charge.amount
        or credit.date < charge.date
    }
  }
}

// Takes the credits that repaid a charge out of `credits`, so that each is used once.
pub fn work_out(ended: Date, charges: [Entry], edit credits: List<Entry>) -> Refund {
  claim result.ended == ended
  claim every charge in result.owed { charges.has(charge) }

  // The estate loses nothing: each later charge is owed, or a credit of its own has repaid it.
  claim result.total + result.repaid.sum(each => each.credit.amount)
    == charges.filter(charge => charge.date > ended).sum(charge => charge.amount)
  claim credits.size + result.repaid.size == old credits.size
  claim every charge: Entry {
    times_refunded(result, charge)
      == if charge.date > ended { times_in(charges, charge) } else { 0 }
  }

  claim every credit: Entry {
    times_deducted(result, credit) + times_in(credits, credit) == times_in(old credits, credit)
  }

  // Nothing is claimed while a credit that could have repaid it is left over.
  claim is_unrepaid(result.owed, credits)

  var owed = List<Entry>(), repaid = List<Repayment>()
  late = charges.filter(charge => charge.date > ended)
  for at, charge in late {
    invariant is_unrepaid(owed, credits)
    invariant owed.sum(each => each.amount) + repaid.sum(each => each.credit.amount)
      == late[..at].sum(each => each.amount)
    invariant every entry: Entry {
      times_in(owed, entry) + repaid.count(each => each.charge == entry)
        == times_in(late[..at], entry)
    }

    invariant every entry: Entry {
      repaid.count(each => each.credit == entry) + times_in(credits, entry)
        == times_in(old credits, entry)
    }

    if credits.find_where(credit => repays(credit, charge)) is some(found) {
      repaid.push(Repayment { charge, credit: credits.remove(found) })
    } else {
      owed.push(charge)
    }
  }

  Refund { ended, total: owed.sum(charge => charge.amount), owed, repaid }
}

fn repays(credit: Entry, charge: Entry) -> Bool {
  claim if result {
    credit.amount == charge.amount and credit.date >= charge.date
  }

  credit.amount == charge.amount
    and credit.date >= charge.date
    and merchant(credit) == merchant(charge)
}

pub fn merchant(entry: Entry) -> Text { Wording(entry.description).merchant() }
