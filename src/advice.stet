// What the sender is told about one of their times.
import ./clocks { Occasion }
import ./meaning { Meaning, Reading }
import ./member { Member }
import ./views { View, doubts_text, is_absent, is_shifted, view }

// A mention is only quoted so that the sender can tell which it is.
const max_quote_size = 100

pub type Topic = unclear | off | shift

// One line for the sender. `subject` says which time it's about.
pub data Advice { topic: Topic, names: List<Text>, subject: Text, text: Text }

pub fn Advice.line(self) -> Text {
  match @topic {
    :unclear => "UNCLEAR {@subject}: {@text}"
    :off => "OFF {@names.join(",")} {@subject}: {@text}"
    :shift => "SHIFT {@names.join(",")} {@subject}: {@text}"
  }
}

// The sender hears that a time is unclear if it's flagged, of everyone who would be off and nobody
// else, and of everyone on whose clock it shifts.
pub spec fn is_complete(advice: [Advice], meaning: Meaning, readers: [Frozen<Member>]) -> Bool {
  (any item in advice { item.topic is :unclear }) == (meaning is :flagged(_, _))
    and (every reading in meaning.readings() { misses_nobody(advice, reading, readers) })
    and every item in advice {
      item.topic is :unclear
        or any reading in meaning.readings() { is_fair(item, reading, readers) }
    }
}

spec fn misses_nobody(advice: [Advice], reading: Reading, readers: [Frozen<Member>]) -> Bool {
  every reader in readers {
    (if is_absent(reader.value, reading) { mentions(advice, :off, reader.name) })
      and if is_shifted(reader.value, reading) { mentions(advice, :shift, reader.name) }
  }
}

spec fn mentions(advice: [Advice], topic: Topic, name: Text) -> Bool {
  any item in advice { item.topic == topic and item.names.has(name) }
}

// Whether all who are named as off would be.
spec fn is_fair(item: Advice, reading: Reading, readers: [Frozen<Member>]) -> Bool {
  if item.topic is :off {
    every name in item.names {
      any reader in readers { reader.name == name and is_absent(reader.value, reading) }
    }
  }
}

// `views` has a list for each reader, with a view of each of the meaning's readings.
pub fn advise(
  words: Str,
  meaning: Meaning,
  occasion: Occasion,
  views: [List<View>],
) -> List<Advice> {
  proved require views.size == occasion.readers.size
  proved require every i, own in views {
    own.size == meaning.readings().size and every at, seen in own {
      seen.warns_of(meaning.readings()[at], occasion.readers[i].value)
    }
  }

  claim is_complete(result, meaning, occasion.readers)

  Occasion { sender, readers, .. } = occasion
  quote = "\"{words.first_bytes(max_quote_size)}\""
  var advice = List<Advice>()
  if meaning is :flagged(doubts, _) {
    advice.push(Advice { topic: :unclear, names: [], subject: quote, text: doubts_text(doubts) })
  }

  readings = meaning.readings()
  for at, reading in readings {
    invariant (any item in advice { item.topic is :unclear }) == (meaning is :flagged(_, _))
    invariant every j in 0..at { misses_nobody(advice, readings[j], readers) }

    subject = if meaning is :certain(_) {
      quote
    } else {
      "{quote} if it's {view(reading, sender.value).time}"
    }

    advice.append(warnings(subject, reading, readers, views, at))
  }

  advice
}

fn warnings(
  subject: Str,
  reading: Reading,
  readers: [Frozen<Member>],
  views: [List<View>],
  at: Size,
) -> List<Advice> {
  proved require views.size == readers.size
  proved require every i, own in views {
    at < own.size and own[at].warns_of(reading, readers[i].value)
  }

  claim misses_nobody(result, reading, readers)
  claim every item in result {
    item.topic is not :unclear and is_fair(item, reading, readers)
  }

  var off = List<Advice>(), shifts = List<Advice>()
  for i, reader in readers {
    invariant every item in off { item.topic is :off and is_fair(item, reading, readers) }

    add_name(edit off, :off, subject, views[i][at].absences, reader.name)
    add_name(edit shifts, :shift, subject, views[i][at].shifts, reader.name)
  }

  off + shifts
}

// Readers of whom the same thing is said share one line.
fn add_name(edit advice: List<Advice>, topic: Topic, subject: Str, texts: [Text], name: Text) {
  proved require every item in advice { item.topic == topic }
  claim every item in advice { item.topic == topic }
  claim every other: Text {
    mentions(advice, topic, other)
      == (mentions(old advice, topic, other) or (other == name and not texts.is_empty()))
  }

  for text in texts {
    if advice.find_where(item => item.text == text) is some(index) {
      advice[index].names.push(name)
    } else {
      advice.push(Advice { topic, names: [name], subject, text })
    }
  }
}
