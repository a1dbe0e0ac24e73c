// Adds notes to a message, so that they can always be removed again. A note is a space and then
// text in double brackets, as in "3 pm ⟦08:00 EST⟧". If the sender wrote a ⟦, it's doubled.

const opener = '⟦'
const closer = '⟧'

pub type NoteText = Text where it.char_list().all(c => c != opener and c != closer)

// `position` is how many of the message's characters come before the note.
pub data Note { position: Size, text: NoteText }

pub fn annotate(message: Str, notes: [Note]) -> Text {
  claim restores(result, message)

  chars = message.char_list()
  var out = List<Char>()
  for at, c in chars {
    invariant holds(out, chars[..at])

    add_char(edit out, c)
    for note in notes {
      if note.position == at + 1 { add_note(edit out, note.text) }
    }
  }

  Text.from_chars(out)
}

fn add_char(edit out: List<Char>, c: Char) {
  claim if holds(old out, read_back(old out).kept) { holds(out, read_back(old out).kept + [c]) }

  if c == opener { out.push(c) }
  out.push(c)
}

fn add_note(edit out: List<Char>, text: NoteText) {
  proved require read_back(out).place is :message
  claim holds(out, read_back(old out).kept)

  spec kept = read_back(out).kept
  out.push(' ')
  out.push(opener)
  for c in text.char_list() {
    invariant (read_back(out).place is :after_opener and read_back(out).kept == kept + [' '])
      or (read_back(out).place is :note and read_back(out).kept == kept)

    out.push(c)
  }

  out.push(closer)
}

// What follows says how a client removes the notes, reading one character at a time.

// Whether removing the notes from `annotated` leaves exactly `message`.
pub spec fn restores(annotated: Str, message: Str) -> Bool {
  holds(annotated.char_list(), message.char_list())
}

spec type Place = message | after_opener | note
spec data Reader { kept: List<Char>, place: Place }

spec fn read_back(annotated: [Char]) -> Reader {
  c = annotated.last() else return Reader { kept: [], place: :message }
  reader = read_back(annotated[..annotated.size - 1])
  match reader.place {
    :message if c == opener => Reader { ..reader, place: :after_opener }
    :message => Reader { ..reader, kept: reader.kept + [c] }
    :after_opener if c == opener => Reader { kept: reader.kept + [c], place: :message }
    :after_opener => Reader { kept: without_space(reader.kept), place: place_in_note(c) }
    :note => Reader { ..reader, place: place_in_note(c) }
  }
}

spec fn place_in_note(c: Char) -> Place {
  if c == closer { :message } else { :note }
}

spec fn without_space(kept: [Char]) -> [Char] {
  if kept.last() == ' ' { kept[..kept.size - 1] } else { kept }
}

// Whether `annotated` is `message` with some whole notes.
spec fn holds(annotated: [Char], message: [Char]) -> Bool {
  read_back(annotated).place is :message and read_back(annotated).kept == message
}
