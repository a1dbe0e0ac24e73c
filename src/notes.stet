// Adds notes to a message, so that they can always be removed again. A note is a space and then
// text in double brackets, as in "3 pm ⟦08:00 EST⟧". If the sender wrote a ⟦, it's doubled.

const opener = '⟦'
const closer = '⟧'

pub type NoteText = Text where it.char_list().all(c => c != opener and c != closer)

// `position` is how many of the message's characters come before the note.
pub data Note { position: Size, text: NoteText }

pub fn annotate(message: Str, notes: [Note]) -> Text {
  claim restores(result, message)

  // Each note is shown where it belongs, and there are no others.
  spec size = message.char_list().size
  claim every note in notes {
    if 1 <= note.position <= size { has_note(result, note.position, note.text) }
  }

  claim note_count(result) == notes.count(note => 1 <= note.position <= size)

  chars = message.char_list()
  var out = List<Char>()
  for at, c in chars {
    invariant holds(out, chars[..at])
    invariant every note in notes {
      if 1 <= note.position <= at { is_shown(out, note) }
    }

    invariant read_back(out).notes.size == notes.count(note => 1 <= note.position <= at)

    add_char(edit out, c)
    add_notes(edit out, notes, at + 1)
  }

  Text.from_chars(out)
}

fn add_char(edit out: List<Char>, c: Char) {
  proved require read_back(out).place is :message
  claim holds(out, read_back(old out).kept + [c])
  claim read_back(out).notes == read_back(old out).notes

  if c == opener { out.push(c) }
  out.push(c)
}

fn add_notes(edit out: List<Char>, notes: [Note], position: Size) {
  proved require read_back(out).place is :message and read_back(out).kept.size == position
  claim holds(out, read_back(old out).kept)
  claim every shown in read_back(old out).notes { read_back(out).notes.has(shown) }
  claim every note in notes {
    if note.position == position { is_shown(out, note) }
  }

  claim read_back(out).notes.size
    == read_back(old out).notes.size + notes.count(note => note.position == position)

  for note in notes {
    invariant holds(out, read_back(old out).kept)

    if note.position == position { add_note(edit out, note.text) }
  }
}

fn add_note(edit out: List<Char>, text: NoteText) {
  proved require read_back(out).place is :message
  spec was = read_back(old out)
  claim holds(out, was.kept)
  claim read_back(out).notes
    == was.notes + [ShownNote { position: was.kept.size, text: text.char_list() }]

  out.push(' ')
  out.push(opener)
  chars = text.char_list()
  for at, c in chars {
    invariant (at == 0
        and read_back(out).place is :after_opener
        and read_back(out).kept == was.kept + [' '])
      or (read_back(out).place is :note and read_back(out).kept == was.kept)
    invariant read_back(out).notes == was.notes and read_back(out).open_note == chars[..at]

    out.push(c)
  }

  out.push(closer)
}

// Returns the text of each note in a version.
pub fn notes_in(annotated: Str) -> List<Text> {
  starts = annotated.split_text(" {opener}").list()
  starts[1..]
    .filter(start => not start.starts_with("{opener}"))
    .map(start => "{start.cut_text("{closer}").0}")
}

// What follows says how a client finds and removes the notes, reading one character at a time.

// Whether removing the notes from `annotated` leaves exactly `message`.
pub spec fn restores(annotated: Str, message: Str) -> Bool {
  holds(annotated.char_list(), message.char_list())
}

// Whether `annotated` has a note with this text, after `position` of the message's characters.
pub spec fn has_note(annotated: Str, position: Int, text: Str) -> Bool {
  read_back(annotated.char_list()).notes.has(ShownNote { position, text: text.char_list() })
}

pub spec fn note_count(annotated: Str) -> Int { read_back(annotated.char_list()).notes.size }

spec fn is_shown(annotated: [Char], note: Note) -> Bool {
  read_back(annotated).notes.has(ShownNote { position: note.position, text: note.text.char_list() })
}

spec type Place = message | after_opener | note
spec data ShownNote { position: Int, text: List<Char> }
spec data Reader { kept: List<Char>, place: Place, notes: List<ShownNote>, open_note: List<Char> }

spec fn read_back(annotated: [Char]) -> Reader {
  c = annotated.last() else return Reader { kept: [], place: :message, notes: [], open_note: [] }
  reader = read_back(annotated[..annotated.size - 1])
  match reader.place {
    :message if c == opener => Reader { ..reader, place: :after_opener, open_note: [] }
    :message => Reader { ..reader, kept: reader.kept + [c] }
    :after_opener if c == opener => Reader { ..reader, kept: reader.kept + [c], place: :message }
    :after_opener => read_in_note(Reader { ..reader, kept: without_space(reader.kept) }, c)
    :note => read_in_note(reader, c)
  }
}

spec fn read_in_note(reader: Reader, c: Char) -> Reader {
  if c != closer {
    return Reader { ..reader, place: :note, open_note: reader.open_note + [c] }
  }

  shown = ShownNote { position: reader.kept.size, text: reader.open_note }
  Reader { ..reader, place: :message, notes: reader.notes + [shown] }
}

spec fn without_space(kept: [Char]) -> [Char] {
  if kept.last() == ' ' { kept[..kept.size - 1] } else { kept }
}

// Whether `annotated` is `message` with some whole notes.
spec fn holds(annotated: [Char], message: [Char]) -> Bool {
  read_back(annotated).place is :message and read_back(annotated).kept == message
}
