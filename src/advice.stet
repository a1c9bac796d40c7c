// What the executor should do with an account.
import ./accounts { Account }

pub type Advice =
  | save_files
  | wait_for(Text)  // the name of another account, whose files closing this one could lose
  | close
  | stop_billing
  | check_charges
  | already_cancelled

// What the statements show of an account since its cancellation took effect.
pub type Billing = stopped | doubtful | running

// `dependent` is an account with unsaved files that shares this one's login or is billed through
// it.
pub fn advise(account: Account, dependent: Text?, billing: Billing) -> Advice {
  claim if account.family_files == :unsaved or dependent is not none {
    result is not :close | :stop_billing | :check_charges
  }

  claim (result == :close)
    == (account.family_files != :unsaved and dependent is none and account.ends is none)
  claim if result == :already_cancelled { account.ends is not none and billing == :stopped }

  if account.family_files == :unsaved { return :save_files }
  if account.ends is not none and billing == :stopped { return :already_cancelled }
  if dependent is some(name) { return :wait_for(name) }
  if account.ends is none { return :close }
  if billing == :running { :stop_billing } else { :check_charges }
}

// An account is never told to wait if it has unsaved files of its own, or is over and done with.
pub fn can_wait(account: Account, billing: Billing) -> Bool {
  advise(account, none, billing) is not :save_files | :already_cancelled
}
