// The words that may join the two ends of a range. Which of them count depends on what's joined, so
// each kind of range has a row. Changing a cell changes the notes that members get.
import ./tokens { Tokens }

pub table RangeWords | dash: Bool | to: Bool | through: Bool | thru: Bool | until: Bool | till: Bool
    | til: Bool {
  //               -       to      through thru    until   till    til
  // "9 am to 10 am"
  times          | true  | true  | true  | false | true  | true  | true
  // "morning to afternoon"
  day_parts      | true  | true  | true  | false | true  | true  | false
  // "every Mon to Fri" or "except Jan 18 to Jan 20", which is surely a range
  days           | true  | true  | true  | true  | false | false | false
  // "Mon until Fri at 9" or "19 until 21 March", which is flagged in case it's a range
  loose_days     | true  | true  | true  | true  | true  | true  | false
  // "March 15 to 19", as a start, an end or an exception
  day_numbers    | true  | true  | true  | true  | true  | false | false
  // "Mon-Fri", which repeats even with no "every"
  schedule       | true  | false | true  | true  | false | false | false
  // "from March 1 to April 26"
  start_to_end   | true  | true  | true  | true  | true  | true  | true
  // "every Monday at 9 until April 26"
  end            | false | false | true  | true  | true  | true  | true
  // "every Monday through Monday, Feb 22", which would otherwise be a range of `days`
  end_on_weekday | false | false | true  | true  | false | false | false
  // "except March 15 until March 29", which may be either
  gap_or_end     | false | false | false | false | true  | true  | true
  // "except Jan 18 and May until August 30", where the word shows that May is no person
  after_month    | false | true  | true  | false | true  | true  | false
}

pub fn is_range_word(tokens: Tokens, at: Int, words: RangeWords) -> Bool {
  match tokens.text(at) {
    "-" => words.dash
    "to" => words.to
    "through" => words.through
    "thru" => words.thru
    "until" => words.until
    "till" => words.till
    "til" => words.til
    else => false
  }
}

// Returns the position after one of the words, if it's here.
pub fn after_range_word(tokens: Tokens, at: Int, words: RangeWords) -> Int? {
  if is_range_word(tokens, at, words) { at + 1 } else { none }
}
