// Makes each reader's version of a message, and the advice for its sender.
import ./clocks { Occasion }
import ./meaning { Meaning, interpret }
import ./member { Member }
import ./mentions { Mention }
import ./notes { Note, annotate }
import ./views { View, doubts_text, view }

// A mention is only quoted so that the sender can tell which it is.
const max_quote_size = 100

// `versions` has the message for each reader, in the readers' order.
pub data Restated { versions: List<Text>, advice: List<Text> }

pub fn restate(message: Str, mentions: [Mention], occasion: Occasion) -> Restated {
  claim result.versions.size == occasion.readers.size
  claim every version in result.versions { notes.restores(version, message) }

  readers = occasion.readers
  var reader_notes = List.filled(readers.size, List<Note>()), advice = List<Text>()
  for mention in mentions {
    meaning = interpret(mention, occasion)
    views = readers.map(reader => meaning.readings().map(reading => view(reading, reader.value)))
    for i, reader_views in views {
      // allow(slow-guard): a note is read once more, which costs less than writing it did.
      reader_notes[i].push(Note {
        position: mention.position,
        text: note_text(meaning, reader_views),
      })
    }

    advice.append(advise(mention, meaning, occasion, views))
  }

  Restated { versions: reader_notes.map(own => annotate(message, own)), advice }
}

fn note_text(meaning: Meaning, views: [View]) -> Text {
  readings = views.map(seen => copy seen.note).join("; or ")
  match meaning {
    :certain(_) => readings
    :flagged(doubts, []) => "unclear ({doubts_text(doubts)})"
    :flagged(doubts, _) => "unclear ({doubts_text(doubts)}): {readings}"
  }
}

// `views` has a list for each reader, with a view of each of the meaning's readings.
fn advise(
  mention: Mention,
  meaning: Meaning,
  occasion: Occasion,
  views: [List<View>],
) -> List<Text> {
  Occasion { sender, readers, .. } = occasion
  quote = "\"{mention.quote.first_bytes(max_quote_size)}\""
  var lines = List<Text>()
  if meaning is :flagged(doubts, _) { lines.push("UNCLEAR {quote}: {doubts_text(doubts)}") }

  for at, reading in meaning.readings() {
    subject = if meaning is :certain(_) {
      quote
    } else {
      "{quote} if it's {view(reading, sender.value).time}"
    }

    for text, names in names_by_text(readers, i => views[i][at].absences) {
      lines.push("OFF {names.join(",")} {subject}: {text}")
    }

    for text, names in names_by_text(readers, i => views[i][at].shifts) {
      lines.push("SHIFT {names.join(",")} {subject}: {text}")
    }
  }

  lines
}

// Readers of whom the same thing is said share one line.
fn names_by_text(
  readers: [Frozen<Member>],
  texts_for: fn(Int) -> List<Text>,
) -> Map<Text, List<Text>> {
  var groups = Map<Text, List<Text>>()
  for i, reader in readers {
    for text in texts_for(i) { groups.get_or_insert(text, []).push(reader.name) }
  }

  groups
}
