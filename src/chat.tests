// What dana in Jerusalem and sam in New York are told when one of them speaks.
import ./member { Member }
import ./mentions { find_mentions }
import ./restate { Restated, restate }
import ./samples { dana, occasion, sam }

// Restates a message for dana and sam, at 11:00 UTC on Saturday 9 January 2027.
pub fn said(sender: Member, message: Str) -> Restated {
  mentions = find_mentions(message) catch _ { panic("too many mentions") }
  restate(message, mentions, occasion(sender, [dana(), sam()], "2027-01-09 11:00"))
}

fn notes_in(version: Str) -> List<Text> {
  version.split_text("⟦").list()[1..].map(part => "{part.cut_text("⟧").0}")
}

// The notes that dana gets when sam speaks.
pub fn dana_reads(message: Str) -> List<Text> { notes_in(said(sam(), message).versions[0]) }

// The start of each line of advice that sam gets, such as "OFF dana".
pub fn sam_is_told(message: Str) -> List<Text> {
  said(sam(), message).advice.map(line => "{line.cut_text(" \"").0}")
}

// The notes that sam gets when dana speaks.
pub fn sam_reads(message: Str) -> List<Text> { notes_in(said(dana(), message).versions[1]) }

// The advice that sam gets, without his own words.
pub fn advice_for(message: Str) -> List<Text> {
  said(sam(), message).advice.map(line => without_quote(line))
}

fn without_quote(line: Str) -> Text { "{line.cut('"').0}{line.cut_last('"').1 else ""}" }

// Everything that anyone is told, without the sender's own words.
pub fn all_told(message: Str) -> List<Text> {
  Restated { versions, advice } = said(sam(), message)
  versions.flat_map(version => notes_in(version)) + advice.map(line => without_quote(line))
}

// Returns a note's readings, whether or not it's flagged.
pub fn readings(note: Str) -> List<Text> {
  listed = if note.starts_with("unclear") { note.cut_text("): ").1 else return [] } else { note }
  listed.split_text("; or ").map(reading => "{reading}")
}

pub const once_or_repeating = "unclear (once or repeating?)"
pub const which_day = "unclear (which day?)"
pub const whose_clock = "unclear (whose clock?)"

// What dana reads for "Monday at 10am" and for "every Monday at 10am".
pub const monday = "Mon 11 Jan 2027 17:00 IST"
pub const every_monday = "every Mon 17:00, but Mon 16:00 from 15 Mar 2027 to 22 Mar 2027 and on 1 Nov 2027, checked to 10 Jan 2028"
