// What a service owes for billing after it was cancelled.
import time { Date }
import ./money { Money }
import ./statement { Entry }
import ./wording { Wording }

pub data Repayment { charge: Entry, credit: Entry }

pub type Refund {
  pub readonly ended: Date,
  pub readonly owed: List<Entry>,
  pub readonly repaid: List<Repayment>,
  pub readonly total: Money,
}
  // The total has only charges from after the cancellation took effect.
  claim @total == @owed.sum(charge => charge.amount)
  claim every charge in @owed { charge.date > @ended }

// Takes the credits that repaid a charge out of `credits`, so that each is used once.
pub fn work_out(ended: Date, charges: [Entry], edit credits: List<Entry>) -> Refund {
  claim result.ended == ended
  claim every charge in result.owed { charges.has(charge) }

  // The estate loses nothing: each later charge is owed, or a credit of its own has repaid it.
  claim result.total + result.repaid.sum(each => each.credit.amount)
    == charges.filter(charge => charge.date > ended).sum(charge => charge.amount)
  claim credits.size + result.repaid.size == old credits.size

  var owed = List<Entry>(), repaid = List<Repayment>()
  late = charges.filter(charge => charge.date > ended)
  for at, charge in late {
    invariant owed.sum(each => each.amount) + repaid.sum(each => each.credit.amount)
      == late[..at].sum(each => each.amount)

    if credits.find_where(credit => repays(credit, charge)) is some(found) {
      repaid.push(Repayment { charge, credit: credits.remove(found) })
    } else {
      owed.push(charge)
    }
  }

  Refund { ended, total: owed.sum(charge => charge.amount), owed, repaid }
}

fn repays(credit: Entry, charge: Entry) -> Bool {
  claim if result { credit.amount == charge.amount }

  credit.amount == charge.amount
    and credit.date >= charge.date
    and merchant(credit) == merchant(charge)
}

pub fn merchant(entry: Entry) -> Text { Wording(entry.description).merchant() }
