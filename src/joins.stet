// Joins runs across the breaks in a subscription's life: a missed payment, a new billing day, a new
// price, or the new wording that comes with a new card.
import ./cadence { Cadence, Step }
import ./links { Link }
import ./payment { Payment, PriceChange, price_change }
import ./runs { Run }

// What changes from the end of one piece to the start of the next.
data Break {
  step: Step,
  price: PriceChange,
  is_on_beat: Bool,
  keeps_its_day: Bool,
  is_worded_alike: Bool,
  is_new_card: Bool,
  is_anonymous: Bool,
}

// A billing day may move by this much, as when a payment fails and is tried again.
const longest_shift_days = 31

// Joins runs of one cadence to each other, and to the unplaced payments that continue them.
pub fn join(take joined: List<Run>, edit unplaced: List<Payment>, cadence: Cadence) -> List<Run> {
  claim every run in result { run.cadence == cadence or (old joined).has(run) }

  if joined.is_empty() { return joined }
  loop {
    run_count = joined.size
    pieces = joined + unplaced.map(each => Run { cadence, payments: [each] })
    bound_to = pieces.map(piece => piece.bound_to())
    candidates = possible_links(pieces, run_count, unplaced)
      .filter(link => not links.clash(bound_to[link.from], bound_to[link.to]))
    if candidates.is_empty() { return pieces[..run_count] }
    joined = links.chains(bound_to, candidates)
      .map(chain => Run { cadence, payments: chain.flat_map(at => pieces[at].payments) })
      .filter(run => run.payments.size > 1)
    runs.remove(edit unplaced, joined)
  }
}

// The pieces begin with `run_count` runs, and the rest are single payments. Two single payments
// are never linked here, since across a break they show no beat.
fn possible_links(pieces: [Run], run_count: Size, unplaced: [Payment]) -> List<Link> {
  var candidates = List<Link>()
  for from, earlier in pieces {
    for to, later in pieces[..if from < run_count { pieces.size } else { run_count }] {
      gap = break_between(earlier.last(), later.first(), earlier.cadence) else continue
      fits = if max(from, to) < run_count {
        gap.joins_runs()
      } else {
        gap.adds_payment(pieces[max(from, to)].first().lookalikes(unplaced))
      }

      if fits {
        candidates.push(Link {
          from,
          to,
          rank: (gap.step.periods, Int(gap.price), gap.step.days_off),
        })
      }
    }
  }

  candidates
}

fn break_between(earlier: Payment, later: Payment, cadence: Cadence) -> Break? {
  if later.date <= earlier.date { return none }
  step = cadence.step(earlier.date, later.date)
  if not 1 <= step.periods <= cadence.most_periods or step.days_off > longest_shift_days {
    return none
  }

  Break {
    step,
    price: price_change(earlier.amount, later.amount),
    is_on_beat: step.days_off <= cadence.slack,
    keeps_its_day: step.days_off <= cadence.slack / 2,
    is_worded_alike: earlier.wording.resembles(later.wording),
    is_new_card: earlier.card != later.card,
    is_anonymous: earlier.wording.is_anonymous,
  }
}

fn Break.is_next_beat(self) -> Bool { @is_on_beat and @step.periods == 1 }

// Across a missed payment, only the usual billing day is much of a sign.
fn Break.is_punctual(self) -> Bool { @is_next_beat() or @keeps_its_day }

// At a storefront that hides the service, what follows one subscription may well be another.
fn Break.joins_runs(self) -> Bool {
  if @price == :same and (@is_on_beat or @is_new_card) { return true }
  if @price.is_modest() and @is_punctual() { return true }
  @is_worded_alike and not @is_anonymous
}

// A single payment may be an ordinary purchase, above all if there are others like it around.
fn Break.adds_payment(self, lookalikes: Int) -> Bool {
  is_alone = lookalikes <= 1
  if @price == :same and @is_next_beat() { return @is_worded_alike or is_alone }
  if not @is_worded_alike { return false }
  match @price {
    :same => lookalikes < payment.lookalikes_in_a_crowd and (@is_punctual() or not @is_anonymous)
    :drift | :adjusted => is_alone and (@is_next_beat() or (@is_on_beat and not @is_anonymous))
    :different => is_alone and @is_next_beat() and not @is_anonymous
    :unrelated => false
  }
}
