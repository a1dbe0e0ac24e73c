// Reads a time of day, such as "3 pm", "15:00" or "half past nine".
import ./calendar { day, hour, minute }
import ./other_ways { OtherWay }
import ./tokens { Found, Tokens }

const half_day = 12 * hour

// `seconds` has every time that the words could mean, counted from the start of the day. So the
// midnight that ends the day is 24 hours. A bare time, such as "9", may well be some other number.
pub data SaidTime { seconds: List<Int>, is_bare: Bool, other_ways: List<OtherWay<List<Int>>> = [] }

// What it could mean if the minutes before it are a length of time, and aren't counted back.
pub fn SaidTime.uncounted(self) -> List<Int> {
  @other_ways.first_where(way => way.reason is :uncounted)?.value else @seconds
}

pub fn read_time(tokens: Tokens, at: Int) -> Found<SaidTime>? {
  minutes = read_minutes_from_hour(tokens, at) else return read_plain_time(tokens, at)
  Found { value: base, next } =
    read_plain_time(tokens, minutes.next) else return read_plain_time(tokens, at)

  // "Quarter to twelve" is within the day, but "quarter to midnight" may be just before it.
  is_midnight = base.seconds == midnights
  seconds = base.seconds
    .map(second => second + minutes.value)
    .map(second => if is_midnight { second } else { second.floor_mod(day) })
  may_be_length =
    tokens.after(minutes.next - 2, ["minutes to"]) is not none and tokens.text(at - 1) != "at"
  var time = SaidTime { seconds: seconds.sorted(), is_bare: false }
  if may_be_length {
    time.other_ways.push(OtherWay { reason: :uncounted, value: base.seconds })
  }

  Found { value: time, next }
}

// Reads words such as "quarter to" or "ten past", as a number of seconds.
fn read_minutes_from_hour(tokens: Tokens, at: Int) -> Found<Int>? {
  if tokens.after(at, ["half past"]) is some(next) { return Found { value: 30 * minute, next } }

  quarter = tokens.after(at, ["a quarter", "quarter"])
  count = if quarter is some(next) { Found { value: 15, next } } else { try tokens.count(at) }
  if count.value >= 60 { return none }
  direction_at = tokens.skip(count.next, ["minutes"])

  // "Ten to five" is a working day, but "at ten to five" is 4:50.
  is_surely_minutes = quarter is not none
    or direction_at > count.next
    or (tokens.text(at - 1) == "at" and tokens.text(at) is "five" | "ten" | "twenty")
  match tokens.text(direction_at) {
    "past" => Found { value: count.value * minute, next: direction_at + 1 }
    "after" if is_surely_minutes => Found { value: count.value * minute, next: direction_at + 1 }
    "to" | "before" if is_surely_minutes => Found {
      value: -count.value * minute,
      next: direction_at + 1,
    }
    else => none
  }
}

// "Friday at midnight" may be at either end of Friday.
pub const midnights: List<Int> = [0, day]

fn read_plain_time(tokens: Tokens, at: Int) -> Found<SaidTime>? {
  if tokens.after(at, ["noon", "midday", "12 noon", "twelve noon"]) is some(next) {
    return Found { value: SaidTime { seconds: [half_day], is_bare: false }, next }
  }

  if tokens.after(at, ["midnight", "12 midnight", "twelve midnight"]) is some(next) {
    return Found { value: SaidTime { seconds: midnights, is_bare: false }, next }
  }

  Found { value: face, next: face_end } = try (read_digits(tokens, at) else read_words(tokens, at))
  if face.second > day { return none }
  oclock_end = tokens.skip(face_end, ["o ' clock", "oclock"])
  half = read_half(tokens, oclock_end)
  next = half?.next else oclock_end
  is_bare = face.is_bare and next == face_end
  Found { value: SaidTime { seconds: meanings(face, half?.value), is_bare }, next }
}

// A time as it's written, before am or pm.
data Face { second: Int, is_24_hour: Bool, is_bare: Bool }

type Half = am | pm

fn meanings(face: Face, half: Half?) -> List<Int> {
  morning = face.second % half_day
  is_on_12_hour_clock = hour <= face.second < 13 * hour
  match half {
    none if face.is_24_hour or not is_on_12_hour_clock => [face.second]
    none => [morning, morning + half_day]
    some(:pm) => [morning + half_day]
    some(:am) if face.second == half_day => midnights
    some(:am) if face.second >= 13 * hour => [morning, face.second]  // "15:00 am" is a slip.
    some(:am) => [morning]
  }
}

fn read_half(tokens: Tokens, at: Int) -> Found<Half>? {
  if tokens.after(at, ["am", "a . m .", "a . m"]) is some(next) {
    return Found { value: :am, next }
  }

  Found { value: :pm, next: try tokens.after(at, ["pm", "p . m .", "p . m"]) }
}

// Reads "9", "9:30", "9:30:15", "9.30" or "0930".
fn read_digits(tokens: Tokens, at: Int) -> Found<Face>? {
  is_24_hour = tokens.text(at).starts_with("0") or follows_iso_date(tokens, at)
  if tokens.digits(at, 3, 4) is some(number) {
    if number % 100 >= 60 { return none }
    second = number / 100 * hour + number % 100 * minute
    return Found { value: Face { second, is_24_hour, is_bare: true }, next: at + 1 }
  }

  var second = try tokens.digits(at, 1, 2) * hour, next = at + 1
  has_colon = tokens.joins_number(next, ":")
  for unit in [minute, 1] {
    if not (tokens.joins_number(next, ":") or (unit == minute and tokens.joins_number(next, "."))) {
      break
    }

    number = try tokens.digits(next + 1, 2, 2)
    if number >= 60 { return none }
    second += number * unit
    next += 2
  }

  has_fraction = next == at + 5 and tokens.joins_number(next, ".")
  Found {
    value: Face { second, is_24_hour, is_bare: not has_colon },
    next: if has_fraction { next + 2 } else { next },
  }
}

// Whether this is the time of a timestamp, such as 2027-03-14T10:30.
fn follows_iso_date(tokens: Tokens, at: Int) -> Bool {
  date_at = at - if tokens.text(at - 1) == "t" { 6 } else { 5 }
  tokens.digits(date_at, 4, 4) is not none
    and tokens.joins_number(date_at + 1, "-")
    and tokens.joins_number(date_at + 3, "-")
    and tokens.joins_number(at + 1, ":")
}

// Reads "nine", "nine thirty" or "nine oh five".
fn read_words(tokens: Tokens, at: Int) -> Found<Face>? {
  Found { value: hours, next: hours_end } = try tokens.spelled_number(at)
  if hours > 12 { return none }

  var second = hours * hour, next = hours_end
  minutes_at = tokens.skip(hours_end, ["oh", "-"])
  least = match tokens.text(hours_end) {
    "oh" => 1
    "-" => 13  // "Nine-ten" may be a range.
    else => 10
  }

  if tokens.spelled_number(minutes_at) is some(minutes) and least <= minutes.value < 60 {
    second += minutes.value * minute
    next = minutes.next
  }

  Found { value: Face { second, is_24_hour: false, is_bare: true }, next }
}
