// Makes each reader's version of a message, and the advice for its sender.
import ./advice { Advice, advise, is_complete }
import ./clocks { Occasion }
import ./meaning { Meaning, interpret }
import ./member { Member }
import ./mentions { Mention }
import ./notes { Note, annotate, has_note }
import ./views { View, doubts_text, view }

// `versions` has the message for each reader, in the readers' order.
pub data Restated { versions: List<Text>, advice: List<Text> }

pub fn restate(message: Str, mentions: [Mention], occasion: Occasion) -> Restated {
  claim result.versions.size == occasion.readers.size
  claim every version in result.versions { notes.restores(version, message) }

  // Each reader gets one note for each mention, made for them from the meaning that all share.
  spec size = message.char_list().size
  claim every i, reader in occasion.readers {
    every mention in mentions {
      if 1 <= mention.position <= size {
        has_note(
          result.versions[i],
          mention.position,
          note_for(interpret(mention, occasion), reader.value),
        )
      }
    }
  }

  claim every version in result.versions {
    notes.note_count(version) == mentions.count(mention => 1 <= mention.position <= size)
  }

  // The sender gets all of the advice on each mention, and no other.
  claim every mention in mentions {
    every item in tell(mention, occasion).advice { result.advice.has(item.line()) }
  }

  claim every line in result.advice {
    any mention in mentions {
      any item in tell(mention, occasion).advice { line == item.line() }
    }
  }

  // The advice may come to many megabytes, so only its lines are kept.
  var texts = List<List<Text>>(), lines = List<Text>()
  for at, mention in mentions {
    invariant texts.size == at and every j in 0..at { texts[j].size == occasion.readers.size }
    invariant every j in 0..at {
      every i, reader in occasion.readers {
        texts[j][i] == note_for(interpret(mentions[j], occasion), reader.value)
      }
    }

    invariant every j in 0..at {
      every item in tell(mentions[j], occasion).advice { lines.has(item.line()) }
    }

    told = tell(mention, occasion)
    lines.append(told.advice.map(item => item.line()))
    texts.push(told.notes)
  }

  Restated {
    versions: List.filled_by(occasion.readers.size, i => version(message, mentions, texts, i)),
    advice: lines,
  }
}

// What's said about one mention. `notes` has one for each reader.
data Told { notes: List<Text>, advice: List<Advice> }

fn tell(mention: Mention, occasion: Occasion) -> Told {
  claim result.notes.size == occasion.readers.size
  claim every i, reader in occasion.readers {
    result.notes[i] == note_for(interpret(mention, occasion), reader.value)
  }

  claim is_complete(result.advice, interpret(mention, occasion), occasion.readers)

  meaning = interpret(mention, occasion)
  views = occasion.readers.map(reader => views_of(meaning, reader.value))
  Told {
    notes: views.map(own => note_text(meaning, own)),
    advice: advise(mention.quote, meaning, occasion, views),
  }
}

// `texts` has a list for each mention, with its note for each reader.
fn version(message: Str, mentions: [Mention], texts: [List<Text>], reader: Size) -> Text {
  spec size = message.char_list().size
  claim notes.restores(result, message)
  claim notes.note_count(result) == mentions.count(mention => 1 <= mention.position <= size)
  claim every at, mention in mentions {
    if 1 <= mention.position <= size { has_note(result, mention.position, texts[at][reader]) }
  }

  var own = List<Note>()
  for at, mention in mentions {
    invariant own.size == at and every j in 0..at {
      own[j].position == mentions[j].position and own[j].text == texts[j][reader]
    }

    // allow(slow-guard): a note is read once more, which costs less than writing it did.
    own.push(Note { position: mention.position, text: texts[at][reader] })
  }

  annotate(message, own)
}

// This depends on nothing but the meaning and the reader. `tell` keeps the views for its advice.
pub fn note_for(meaning: Meaning, reader: Member) -> Text {
  claim if meaning is :flagged(_, _) { result.starts_with("unclear (") }
  claim if meaning is :certain(reading) { result == view(reading, reader).note }

  note_text(meaning, views_of(meaning, reader))
}

fn views_of(meaning: Meaning, reader: Member) -> List<View> {
  claim result.size == meaning.readings().size
  claim every at, seen in result { seen.warns_of(meaning.readings()[at], reader) }

  meaning.readings().map(reading => view(reading, reader))
}

fn note_text(meaning: Meaning, views: [View]) -> Text {
  readings = views.map(seen => copy seen.note).join("; or ")
  match meaning {
    :certain(_) => readings
    :flagged(doubts, []) => "unclear ({doubts_text(doubts)})"
    :flagged(doubts, _) => "unclear ({doubts_text(doubts)}): {readings}"
  }
}
