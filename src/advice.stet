// What the executor should do with an account.
import ./accounts { Account }

pub type Advice =
  | save_files
  | wait_for(Text)  // the name of another account, whose files closing this one could lose
  | close
  | stop_billing
  | already_cancelled

// `dependent` is an account with unsaved files that shares this one's login or is billed through
// it.
pub fn advise(account: Account, dependent: Text?, is_still_billed: Bool) -> Advice {
  claim if account.family_files == :unsaved or dependent is not none {
    result is not :close | :stop_billing
  }

  claim (result == :close)
    == (account.family_files != :unsaved and dependent is none and account.ends is none)

  if account.family_files == :unsaved { return :save_files }
  if account.ends is not none and not is_still_billed { return :already_cancelled }
  if dependent is some(name) { return :wait_for(name) }
  if account.ends is none { :close } else { :stop_billing }
}
