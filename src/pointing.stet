// Which account each charge points to, by its own description and amount.
import ./clues { Clues }
import ./statement { Entry }

// A charge points to the account with the longest name in it. Among equals, it points to the only
// one with its price.
pub fn points_to(charge: Entry, known: [Clues]) -> Size? {
  claim if result is some(account) and clues.best_named(charge.description, known) returns equals {
    equals.has(account) and (equals.size == 1 or known[account].account.price == charge.amount)
  }

  choose(clues.best_named(charge.description, known), charge, known)
}

fn choose(equals: [Size], charge: Entry, known: [Clues]) -> Size? {
  if equals is [only] { return only }
  [priced] =
    equals.filter(account => known[account].account.price == charge.amount) else return none
  priced
}

// The account that a charge points to. A charge that's bound to it never shares a series with one
// that's bound to another.
pub data Pointer { account: Size? = none, is_bound: Bool = false }

pub fn Pointer.bound_to(self) -> Size? {
  if @is_bound { @account } else { none }
}

// A name binds a charge. A price doesn't yet, since another account may have changed to that price.
pub fn pointers_of(charges: [Entry], known: [Clues]) -> List<Pointer> {
  var named = Map<Text, List<Size>>()
  charges.map(charge => {
    equals =
      named.get_or_insert_by(charge.description, () => clues.best_named(charge.description, known))
    Pointer { account: choose(equals, charge, known), is_bound: equals.size == 1 }
  })
}
