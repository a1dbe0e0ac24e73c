// Passwords, which are only ever saved as salted hashes.
import codec
import error
import server/account
import ./commands { Refusal }

pub fn hash(password: Str) -> Text {
  account.hash(exact(password)) catch e { fail busy(e) }
}

// With no hash, this takes as long as with one, so that it doesn't show which seats are kept.
pub fn matches(password: Str, saved_hash: Str?) -> Bool {
  found = account.any_unthrottled_check("member", saved_hash, exact(password)) catch e {
    fail busy(e)
  }

  found is not none
}

// The library would take two spellings of an accent for the same password.
fn exact(password: Str) -> Text { codec.hex(password) }

fn busy(failure: error.Error) -> Refusal {
  Log.line("couldn't hash a password: {failure}")
  Refusal { reason: "the broker is busy, so try again later" }
}
