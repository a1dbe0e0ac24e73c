// The lines that a client may send.
import ./hours { parse_work_week }
import ./member { Name, Profile }

pub const max_message_size = 4000
pub const max_line_size = "SAY ".size + max_message_size
const min_password_size = 8
const max_password_size = 64

pub data Join { room: Name, name: Name, profile: Profile }

// `rest` is what follows the password. Nothing is said about that until the password has matched.
pub data Resume { room: Name, name: Name, password: Text, rest: Text }

pub type Command =
  | join(Join)
  | resume(Resume)
  | say(message: Text)
  | who
  | stay(password: Text)
  | quit
  | leave

// Why a command wasn't carried out, in words for the client.
pub data Refusal { reason: Text }

// It doesn't say which of them was wrong.
pub fn wrong_resume() -> Refusal { Refusal { reason: "wrong room, name or password" } }

pub fn parse_command(line: [u8]) -> Command {
  // What can't be undone takes a line that nobody would write as a part of a message.
  claim if succeeds and result is :stay(_) { line.starts_with("STAY") }
  claim if succeeds and result is :leave { line.starts_with("LEAVE") }
  claim if succeeds and result is :leave | :quit {
    line.utf8() is some(written) and (written.cut(' ').1 else "").is_blank()
  }

  text = line.utf8() else fail Refusal { reason: "a line has to be UTF-8" }
  (verb, rest) = text.cut(' ')
  arguments = rest else ""
  match verb.upper_ascii() {
    "JOIN" => :join(parse_join(arguments))
    "RESUME" => :resume(parse_resume(arguments) else fail wrong_resume())
    "SAY" => :say(checked_message(arguments))
    "WHO" => :who
    "STAY" if verb != "STAY" => fail Refusal {
      reason: "write STAY PASSWORD, with STAY in capitals",
    }
    "STAY" => :stay(parse_password(arguments) else fail Refusal {
      reason: "a password is one word of {min_password_size} to {max_password_size} bytes",
    })
    "QUIT" if arguments.is_blank() => :quit
    "QUIT" => fail Refusal { reason: "write QUIT, with nothing after it" }
    "LEAVE" if verb == "LEAVE" and arguments.is_blank() => :leave
    "LEAVE" => fail Refusal { reason: "write LEAVE in capitals, with nothing after it" }
    else => fail Refusal { reason: "the commands are JOIN, RESUME, SAY, WHO, STAY, QUIT and LEAVE" }
  }
}

fn parse_join(arguments: Str) -> Join {
  words = arguments.words().list()
  [room, name, zone, _, ..] = words else fail Refusal { reason: "write JOIN ROOM NAME ZONE HOURS" }
  profile = parse_profile(zone, words[3..].join(" "))
  Join { room: parse_name(room), name: parse_name(name), profile }
}

fn parse_profile(zone: Str, hours_text: Str) -> Profile {
  hours = parse_work_week(hours_text)
    else fail Refusal { reason: "write hours like Sun-Thu 09:00-18:00, Fri 09:00-13:00" }
  Profile { zone_name: zone, hours, text: "{zone} {hours_text}" }
}

fn parse_name(word: Str) -> Name {
  Name.of(word) else fail Refusal { reason: "a name has 1 to 32 of A-Z a-z 0-9 _ - ." }
}

fn parse_resume(arguments: Str) -> Resume? {
  words = arguments.words().list()
  [room, name, password, ..] = words else return none
  Resume {
    room: try Name.of(room),
    name: try Name.of(name),
    password: try parse_password(password),
    rest: words[3..].join(" "),
  }
}

// Returns none if the member keeps the zone and hours that they have.
pub fn Resume.new_profile(self) -> Profile? {
  if @rest.is_empty() { return none }
  (zone, some(hours_text)) = @rest.cut(' ')
    else fail Refusal { reason: "write RESUME ROOM NAME PASSWORD ZONE HOURS" }
  parse_profile(zone, hours_text)
}

fn parse_password(text: Str) -> Text? {
  [word] = text.words().list() else return none
  if min_password_size <= word.size <= max_password_size { word } else { none }
}

// A message is passed on exactly or not at all, so one that isn't safe to show is refused.
fn checked_message(message: Str) -> Text {
  if message.is_blank() { fail Refusal { reason: "write SAY MESSAGE" } }
  if message.chars.any(c => can_mislead(c)) {
    fail Refusal { reason: "a message can't have control characters" }
  }

  message
}

// Control characters could forge a line, and a direction override could show a note's digits in
// reverse. The other direction marks are allowed, since Hebrew needs them.
fn can_mislead(c: Char) -> Bool {
  Int(c) is 0..=8 | 0x0a..=0x1f | 0x7f..=0x9f | 0x2028 | 0x2029 | 0x202d | 0x202e
}
