// Words the broker's replies to a connection. rooms.stet words the news that a room gets, and
// advice.stet what's said about a time.
import server/listener { EndReason }
import ./attendance { next_at_work }
import ./commands { Refusal }
import ./member { Member, Name }
import ./notes { notes_in }
import ./rooms { Line }
import ./saved { Backlog, Fingerprint, Held, fingerprint }
import ./wall { stamp, wall_at }

pub const ok = "OK\n"
pub const bye = "BYE\n"
pub const replaced = "BYE you resumed elsewhere\n"
pub const too_far_behind = "BYE you fell too far behind\n"

pub fn refused(refusal: Refusal) -> Text { "ERROR {refusal.reason}\n" }

pub fn welcome(room: Name, member: Member, now: Moment) -> Text {
  "WELCOME {room} {member.name} {local_time(member, now.round_down(1m))}\n"
}

// Returns what follows the WELCOME of a member who has resumed.
pub fn catch_up(backlog: Backlog, member: Member) -> List<Line> {
  Backlog { lost, first, messages } = backlog
  current = fingerprint(member.profile, member.table)
  var lines = List<Line>()
  if lost > 0 { lines.push(Line { text: "LOST {lost}", receipt: first }) }
  for i, message in messages {
    lines.push(Line { text: "SENT {local_time(member, message.sent)}{warning(message, current)}" })
    lines.push(Line { text: message.line, receipt: first + i + 1 })
  }

  lines.push(Line { text: "OK" })
  lines
}

// Returns the end of a held message's SENT line, for a reader who now has this clock and these
// hours.
fn warning(message: Held, current: Fingerprint) -> Text {
  made_for = message.made_for else return ""
  if made_for == current or notes_in(message.line).is_empty() { return "" }
  if made_for.zone_name == current.zone_name and made_for.table_hash == current.table_hash {
    "; notes for your old hours"
  } else {
    "; notes on your old clock, {made_for.zone_name}"
  }
}

// The reply to a message, which is being held for those who are `absent`.
pub fn posted(advice: [Text], absent: [Frozen<Member>], sender: Member, now: Moment) -> Text {
  var reply = ""
  for line in advice { reply.add("{line}\n") }
  for member in absent {
    start = next_at_work(member.value, now)
    when = if start == now { "at work now" } else { "next at work {local_time(sender, start)}" }
    reply.add("HELD {member.name}: {when}\n")
  }

  reply + ok
}

// One line of the reply to WHO.
pub fn listed(member: Member, is_away: Bool, now: Moment) -> Text {
  shown = wall_at(member.zone.value, now)
  is_at_work = member.profile.hours.includes(shown.weekday(), shown.second)
  status = if is_at_work { "at work" } else { "off work" }
  time = local_time(member, now.round_down(1m))
  away = if is_away { "; away" } else { "" }
  "MEMBER {member.name} {member.profile.text}; {status} at {time}{away}\n"
}

fn local_time(member: Member, instant: Moment) -> Text {
  stamp(member.zone.value, instant).describe()
}

// Returns the last line of a connection that the listener ends, if one can be sent.
pub fn goodbye(reason: EndReason) -> Str? {
  match reason {
    :full => "BYE the broker is full\n"
    :draining => "BYE the broker is shutting down\n"
    :idle => "BYE you took too long to send a line\n"
    :too_long => "ERROR that line is too long\n"
    :stopped(_) | :closed | :aborted => none
  }
}
