// Splits a message into words, numbers and signs, which the phrase grammar reads by position.

pub type Capitals = lower | initial | upper

// `text` is in lower case. `start` and `end` count the message's characters.
pub data Token { text: Text, capitals: Capitals, start: Size, end: Size }

pub data Tokens { items: List<Token> }

// Something that was read from the tokens before position `next`.
pub data Found<T> { value: T, next: Int }

// A list of days or times ends after this many. A list is tried from each token, so with no limit,
// a message of nothing but numbers would take quadratic time.
pub const max_list_size = 12

pub fn tokenize(message: Str) -> Tokens {
  chars = message.char_list().map(c => plain_form(c))
  var items = List<Token>(), start = 0
  while start < chars.size {
    end = token_end(chars, start)
    if chars[start] != ' ' {
      text = Text.from_chars(chars[start..end]).lower_ascii()
      items.push(Token { text, capitals: capitals_of(chars[start..end]), start, end })
    }

    start = end
  }

  Tokens { items }
}

fn capitals_of(word: [Char]) -> Capitals {
  if word[0] is not 'A'..='Z' {
    :lower
  } else if word.all(c => c is 'A'..='Z') {
    :upper
  } else {
    :initial
  }
}

// Undoes what word processors and phones do to spaces, dashes and apostrophes.
fn plain_form(c: Char) -> Char {
  match Int(c) {
    0x09 | 0xa0 | 0x2000..=0x200b | 0x200e | 0x200f | 0x202a..=0x202f | 0x2066..=0x2069 => ' '
    0x2010..=0x2014 | 0x2212 => '-'
    0x2019 => '\''
    else => c
  }
}

fn token_end(chars: [Char], start: Int) -> Int {
  if chars[start] is not ('0'..='9' | 'a'..='z' | 'A'..='Z') { return start + 1 }

  // A link or an e-mail address is one token, since a note in the middle would break it.
  if address_end(chars, start) is some(end) { return end }
  if chars[start] is '0'..='9' { return run_end(chars, start, c => c is '0'..='9') }
  run_end(chars, start, c => is_latin_letter(c))
}

const address_endings: [Str; 5] = [".com", ".org", ".net", ".io", ".il"]

fn address_end(chars: [Char], start: Int) -> Int? {
  if chars[run_end(chars, start, c => c is 'a'..='z' | 'A'..='Z')..] is [':', '/', '/', ..] {
    return run_end(chars, start, c => c != ' ')
  }

  // Only the start of a name is tried, or a long one would take quadratic time.
  if start > 0 and is_in_address(chars[start - 1]) { return none }
  end = run_end(chars, start, c => is_in_address(c))
  name = Text.from_chars(chars[start..end])
  is_address = name.starts_with("www.")
    or address_endings.any(ending => name.trim_suffix(".").ends_with(ending))
  if not is_address { return none }
  if chars[end..] is ['/', ..] { run_end(chars, end, c => c != ' ') } else { end }
}

fn is_in_address(c: Char) -> Bool {
  c is '0'..='9' | 'a'..='z' | 'A'..='Z' | '.' | '-' | '_' | '@'
}

// A word may have accents after its first letter, as "Zürich" does.
fn is_latin_letter(c: Char) -> Bool {
  c is 'a'..='z' | 'A'..='Z' or Int(c) is 0xc0..=0xd6 | 0xd8..=0xf6 | 0xf8..=0x24f
}

fn run_end(chars: [Char], start: Int, continues: fn(Char) -> Bool) -> Int {
  start + (chars[start..].find_where(c => not continues(c)) else chars.size - start)
}

// Returns the token's text, which is empty outside the message.
pub fn Tokens.text(self, at: Int) -> Str {
  if 0 <= at < @items.size { @items[at].text } else { "" }
}

pub fn Tokens.is_word(self, at: Int) -> Bool { @text(at).get(0) is some('a'..='z') }

pub fn Tokens.is_number(self, at: Int) -> Bool {
  @text(at).get(0) is some('0'..='9') and not @is_address(at)
}

pub fn Tokens.is_address(self, at: Int) -> Bool {
  text = @text(at)
  text.size > 1 and (text.has('.') or text.has('/'))
}

pub fn Tokens.is_capitalized(self, at: Int) -> Bool {
  @items.get(at)?.capitals is some(:initial | :upper)
}

pub fn Tokens.is_all_capitals(self, at: Int) -> Bool { @items.get(at)?.capitals is some(:upper) }

// Whether there's no space between this token and the one before.
pub fn Tokens.is_joined(self, at: Int) -> Bool {
  0 < at < @items.size and @items[at - 1].end == @items[at].start
}

pub fn Tokens.ends_sentence(self, at: Int) -> Bool {
  @text(at) is "." | "!" | "?" | ";" and not @is_joined(at + 1)
}

// Whether this is `sign` with no space on either side, and then a number, as in the ":30" of 9:30.
pub fn Tokens.joins_number(self, at: Int, sign: Str) -> Bool {
  @text(at) == sign and @is_joined(at) and @is_joined(at + 1) and @is_number(at + 1)
}

// Returns where the word after this one would be, past a hyphen such as that of "Tel-Aviv".
pub fn Tokens.next_word(self, at: Int) -> Int {
  has_hyphen = @text(at + 1) == "-" and @is_joined(at + 1) and @is_joined(at + 2)
  if has_hyphen and @is_word(at) and @is_word(at + 2) { at + 2 } else { at + 1 }
}

// Reads a number that has from `min_digits` to `max_digits` digits.
pub fn Tokens.digits(self, at: Int, min_digits: Int, max_digits: Int) -> Int? {
  if @is_number(at) and min_digits <= @text(at).size <= max_digits {
    @text(at).to_int()
  } else {
    none
  }
}

// Returns the position after the first of `choices` that's here. A choice is a series of tokens
// with spaces between them, such as "in the morning".
pub fn Tokens.after(self, at: Int, choices: [Str]) -> Int? {
  for choice in choices {
    if not choice.starts_with(@text(at)) { continue }
    words = choice.words().list()
    if every i in 0..words.size { @text(at + i) == words[i] } { return at + words.size }
  }

  none
}

// Like `after`, for words that may be left out.
pub fn Tokens.skip(self, at: Int, choices: [Str]) -> Int { @after(at, choices) else at }

const small_numbers: [Str; 19] = [
  "one", "two", "three", "four", "five", "six", "seven", "eight", "nine", "ten", "eleven", "twelve",
  "thirteen", "fourteen", "fifteen", "sixteen", "seventeen", "eighteen", "nineteen",
]

const tens: [Str; 8] = [
  "twenty", "thirty", "forty", "fifty", "sixty", "seventy", "eighty", "ninety",
]

// Reads a number from 1 to 99 in words, such as "nine" or "forty-five".
pub fn Tokens.spelled_number(self, at: Int) -> Found<Int>? {
  if small_numbers.find(@text(at)) is some(index) {
    return Found { value: index + 1, next: at + 1 }
  }

  value = 10 * (try tens.find(@text(at)) + 2)
  units_at = @skip(at + 1, ["-"])
  index = small_numbers[..9].find(@text(units_at)) else return Found { value, next: at + 1 }
  Found { value: value + index + 1, next: units_at + 1 }
}

// Reads a number in words, or in at most three digits.
pub fn Tokens.count(self, at: Int) -> Found<Int>? {
  value = @digits(at, 1, 3) else return @spelled_number(at)
  Found { value, next: at + 1 }
}

// Whether a phrase can't start or end just before this token, because that's in the middle of
// something else, such as "B52", "$5", "5%" or "10.0.0.1:22".
pub fn Tokens.is_inside_something(self, at: Int) -> Bool {
  if not @is_joined(at) { return false }
  if (@is_word(at - 1) or @is_number(at - 1)) and (@is_word(at) or @is_number(at)) { return true }
  if @text(at - 1) is "$" | "₪" | "€" | "£" | "#" | "_" or @text(at) is "%" | "_" { return true }
  @is_within_number(at) or @is_within_number(at - 1)
}

fn Tokens.is_within_number(self, at: Int) -> Bool {
  is_separator = @text(at) is "." | ":" | "/" or (@text(at) == "," and @text(at + 1).size == 3)
  @is_number(at - 1) and is_separator and @joins_number(at, @text(at))
}
