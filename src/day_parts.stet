// Finishes a phrase that has a part of a day and no time, such as "Thursday afternoon ET".
import ./clock_words { ClockName, read_clock }
import ./day_words { SaidDay }
import ./phrases { Phrase }
import ./range_words { is_range_word }
import ./recurrences { SaidRecurrence }
import ./slots { DayPart }
import ./tokens { Found, Tokens }

pub fn read_clock_of_part(tokens: Tokens, found: Found<Phrase>) -> Found<ClockName>? {
  if found.value.slots().is_empty() and found.value.has_hours() {
    read_clock(tokens, found.next)
  } else {
    none
  }
}

// Drops the part of "Thursday morning or afternoon", which is the whole day.
pub fn without_first_of_two_parts(tokens: Tokens, take found: Found<Phrase>) -> Found<Phrase> {
  if not starts_other_part(tokens, read_clock_of_part(tokens, found)?.next else found.next) {
    return found
  }

  value: Phrase = match found.value {
    :dated(days, []) =>
      :dated(days[..days.size - 1] + [SaidDay { ..days[days.size - 1], part: none }], [])
    :recurring(days, []) => :recurring(SaidRecurrence { ..days, part: none }, [])
    else => found.value
  }

  Found { value, next: found.next }
}

fn is_joiner(tokens: Tokens, at: Int) -> Bool {
  tokens.text(at) is "or" | "and" | "&" | "+" | "/" | "into" | "then"
    or is_range_word(tokens, at, :day_parts)
}

fn starts_other_part(tokens: Tokens, at: Int) -> Bool {
  joiner_at = tokens.skip(at, [",", "("])
  joiner_end = if is_joiner(tokens, joiner_at) { joiner_at + 1 } else { joiner_at }
  article_end = tokens.skip(tokens.skip(joiner_end, ["maybe", "else"]), ["in the", "the", "at"])
  part_at = tokens.skip(article_end, ["early", "late"])

  // In "Thursday afternoon, the morning is full", a new clause starts.
  is_clause =
    joiner_end == joiner_at and tokens.is_word(part_at + 1) and not is_joiner(tokens, part_at + 1)
  DayPart.from_name(tokens.text(part_at)) is not none and not is_clause
}
