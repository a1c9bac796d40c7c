// The terms for proving that taking a credit loses no charge and no money.
part of refunds

spec fn times_among(owed: [Debt], repaid: [Repayment], charge: Entry) -> Int {
  owed.count(debt => debt.charge == charge) + repaid.count(each => each.charge == charge)
}

spec fn times_used(repaid: [Repayment], credit: Entry) -> Int {
  repaid.count(each => not each.is_decided and each.credit == credit)
}

spec fn owed_by(owed: [Debt], day: Date) -> Money {
  owed.sum(debt => if debt.charge.date <= day { debt.left } else { 0 })
}

spec fn owed_after(owed: [Debt], day: Date) -> [Debt] {
  owed.filter(debt => debt.charge.date > day)
}

// It has the same charges as before, and whatever is no longer owed was credited.
spec fn Refund.follows(self, before: Refund) -> Bool {
  @ended == before.ended
    and @total + @credited() == before.total + before.credited()
    and every charge: Entry {
      times_refunded(self, charge) == times_refunded(before, charge)
    }
}

// The undecided credits that it has used since are just those that `had` has and `left` lacks.
spec fn Refund.draws_on(self, before: Refund, had: [Entry], left: [Entry]) -> Bool {
  left.size + @repaid.count(each => not each.is_decided)
      == had.size + before.repaid.count(each => not each.is_decided)
    and every credit: Entry {
      times_matched(self, credit) + times_in(left, credit)
        == times_matched(before, credit) + times_in(had, credit)
    }
}
