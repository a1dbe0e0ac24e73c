// Finds the words that may make a range a call's old time and its new one, as in "push it from 3 pm
// to 5 pm".
import ./day_words { parse_month }
import ./recurrences { skip_full_stop }
import ./tokens { Tokens }

// Whether such a word comes before this token in its sentence.
pub fn follows_reschedule_word(tokens: Tokens, start: Int) -> Bool {
  for at in reverse 0..start {
    if is_reschedule_word(tokens, at) { return true }
    if tokens.ends_sentence(at) and not ends_abbreviation(tokens, at) { return false }
  }

  false
}

const stems: [Str; 6] = ["mov", "push", "shift", "chang", "postpon", "reschedul"]

fn is_reschedule_word(tokens: Tokens, at: Int) -> Bool {
  word = tokens.text(at)
  has_prefix = tokens.text(at - 1) == "-" and tokens.text(at - 2) == "re"
  stems.any(stem => word.strip_prefix(stem) is some("" | "e" | "s" | "es" | "ed" | "ing" | "ement"))
    or (has_prefix and word.starts_with("schedul"))
}

// Whether this is the full stop of "Jan. 18", "Fri. call" or "9 a.m. call".
fn ends_abbreviation(tokens: Tokens, at: Int) -> Bool {
  word = tokens.text(at - 1)
  is_short =
    skip_full_stop(tokens, at) > at or tokens.text(at - 2) == "." or parse_month(word) is not none
  is_short and tokens.text(at) == "." and not tokens.is_capitalized(at + 1)
}
