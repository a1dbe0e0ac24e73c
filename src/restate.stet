// Makes each reader's version of a message, and the advice for its sender.
import ./advice { Advice, advise, is_complete }
import ./clocks { Occasion }
import ./meaning { Meaning, interpret, needs_note }
import ./member { Member }
import ./mentions { Mention }
import ./notes { Note, annotate, has_note }
import ./views { View, doubts_text, view }
import ./wall { wall_at }

// `versions` has the message for each reader, in the readers' order.
pub data Restated { versions: List<Text>, advice: List<Text> }

// The most bytes of notes and advice that one message may make. Making and sending them takes
// nearly four times that much memory, which a connection's limit has to allow.
pub const max_added_size = 24 << 20

pub data TooMuchToSay {}

pub fn restate(message: Str, found: [Mention], occasion: Occasion) -> Restated {
  spec noted = to_note(found, occasion)
  claim if succeeds { result.versions.size == occasion.readers.size }
  claim if succeeds {
    every version in result.versions { notes.restores(version, message) }
  }

  // Each reader gets one note for each mention, made for them from the meaning that all share.
  spec size = message.char_list().size
  claim if succeeds {
    every i, reader in occasion.readers {
      every mention in noted {
        if 1 <= mention.position <= size {
          has_note(
            result.versions[i],
            mention.position,
            note_for(interpret(mention, occasion), reader.value),
          )
        }
      }
    }
  }

  claim if succeeds {
    every version in result.versions {
      notes.note_count(version) == noted.count(mention => 1 <= mention.position <= size)
    }
  }

  // The sender gets all of the advice on each mention, and no other.
  claim if succeeds {
    every mention in noted {
      every item in tell(mention, occasion).advice { result.advice.has(item.line()) }
    }
  }

  claim if succeeds {
    every line in result.advice {
      any mention in noted {
        any item in tell(mention, occasion).advice { line == item.line() }
      }
    }
  }

  // A message is only refused for its size.
  claim if fails {
    any count in 0..=noted.size {
      noted[..count].sum(mention => tell(mention, occasion).size()) > max_added_size
    }
  }

  mentions = to_note(found, occasion)

  // The advice may come to many megabytes, so only its lines are kept.
  var texts = List<List<Text>>(), lines = List<Text>(), added_size = 0
  for at, mention in mentions {
    invariant added_size == mentions[..at].sum(each => tell(each, occasion).size())
    invariant texts.size == at and every j in 0..at { texts[j].size == occasion.readers.size }
    invariant every j in 0..at {
      every i, reader in occasion.readers {
        texts[j][i] == note_for(interpret(mentions[j], occasion), reader.value)
      }
    }

    invariant every j in 0..at {
      every item in tell(mentions[j], occasion).advice { lines.has(item.line()) }
    }

    told = tell(mention, occasion)
    added_size += told.size()
    prove added_size == mentions[..at + 1].sum(each => tell(each, occasion).size())
    if added_size > max_added_size { fail TooMuchToSay {} }

    lines.append(told.advice.map(item => item.line()))
    texts.push(told.notes)
  }

  Restated {
    versions: List.filled_by(occasion.readers.size, i => version(message, mentions, texts, i)),
    advice: lines,
  }
}

fn to_note(mentions: [Mention], occasion: Occasion) -> List<Mention> {
  // Only a clear date that limits a recurring time goes without a note.
  spec sent = wall_at(occasion.sender.zone.value, occasion.now)
  claim every mention in mentions {
    result.has(mention) != (mention.subject is :limit(said) and said.settled(sent) is not none)
  }

  claim every mention in result { mentions.has(mention) }

  mentions.filter(mention => needs_note(mention, occasion))
}

// What's said about one mention. `notes` has one for each reader.
data Told { notes: List<Text>, advice: List<Advice> }

fn Told.size(self) -> Int {
  @notes.sum(note => note.size) + @advice.sum(item => item.line().size)
}

fn tell(mention: Mention, occasion: Occasion) -> Told {
  claim result.notes.size == occasion.readers.size
  claim every i, reader in occasion.readers {
    result.notes[i] == note_for(interpret(mention, occasion), reader.value)
  }

  claim is_complete(result.advice, interpret(mention, occasion), occasion.readers)

  meaning = interpret(mention, occasion)
  views = occasion.readers.map(reader => views_of(meaning, reader.value))
  Told {
    notes: views.map(own => note_text(meaning, own)),
    advice: advise(mention.quote, meaning, occasion, views),
  }
}

// `texts` has a list for each mention, with its note for each reader.
fn version(message: Str, mentions: [Mention], texts: [List<Text>], reader: Size) -> Text {
  spec size = message.char_list().size
  claim notes.restores(result, message)
  claim notes.note_count(result) == mentions.count(mention => 1 <= mention.position <= size)
  claim every at, mention in mentions {
    if 1 <= mention.position <= size { has_note(result, mention.position, texts[at][reader]) }
  }

  var own = List<Note>()
  for at, mention in mentions {
    invariant own.size == at and every j in 0..at {
      own[j].position == mentions[j].position and own[j].text == texts[j][reader]
    }

    // allow(slow-guard): a note is read once more, which costs less than writing it did.
    own.push(Note { position: mention.position, text: texts[at][reader] })
  }

  annotate(message, own)
}

// This depends on nothing but the meaning and the reader. `tell` keeps the views for its advice.
pub fn note_for(meaning: Meaning, reader: Member) -> Text {
  claim if meaning is :flagged(_, _) { result.starts_with("unclear (") }
  claim if meaning is :certain(reading) { result == view(reading, reader).note }

  note_text(meaning, views_of(meaning, reader))
}

fn views_of(meaning: Meaning, reader: Member) -> List<View> {
  claim result.size == meaning.readings().size
  claim every at, seen in result { seen.warns_of(meaning.readings()[at], reader) }

  meaning.readings().map(reading => view(reading, reader))
}

fn note_text(meaning: Meaning, views: [View]) -> Text {
  readings = views.map(seen => copy seen.note).join("; or ")
  match meaning {
    :certain(_) => readings
    :flagged(doubts, []) => "unclear ({doubts_text(doubts)})"
    :flagged(doubts, _) => "unclear ({doubts_text(doubts)}): {readings}"
  }
}
