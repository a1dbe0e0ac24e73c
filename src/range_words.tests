// Which words join the two ends of a range.
import ./chat { all_told, dana_reads, which_day }

test "\"til\" joins two times" {
  expect dana_reads("Tuesday 9am til 10am") == ["Tue 12 Jan 2027 16:00-17:00 IST"]
}

test "\"thru\" and \"til\" end a recurring time" {
  expect dana_reads("Every Monday at 10am {each("thru", "til")} Feb 28")
    == ["every Mon 17:00, checked to 22 Feb 2027"]
}

test "\"thru\" makes a range of two dates, but \"until\" leaves a time on the second" {
  first = "the day from Mon 18 Jan 2027 07:00 IST to Tue 19 Jan 2027 07:00 IST"
  expect dana_reads("Jan 18 thru Jan 20 at 10am") == [first, which_day]
  expect dana_reads("Jan 18 until Jan 20 at 10am") == [first, "Wed 20 Jan 2027 17:00 IST"]
}

// Lists the words that are read just as `like` is, in place of the message's underscore.
fn words_like(like: Str, message: Str) -> Text {
  ["-", "to", "through", "thru", "until", "till", "til"]
    .filter(word => all_told(joined_by(word, message)) == all_told(joined_by(like, message)))
    .join(" ")
}

fn joined_by(word: Str, message: Str) -> Text {
  message.replace(" _ ", if word == "-" { "-" } else { " {word} " })
}

test words_like {
  "to", "Tuesday 9am _ 10am"                            => "- to through until till til"
  "to", "Thursday morning _ afternoon"                  => "- to through until till"
  "to", "every Mon _ Wed at 10am"                       => "- to through thru"
  "to", "Jan 18 _ Jan 20 at 10am"                       => "- to through thru"
  "to", "daily at 10am except Fri _ Sun"                => "- to through thru"
  "to", "Mondays at 10am except Jan 18 _ Feb 1"         => "- to through thru"
  "to", "Mondays at 10am except June _ August"          => "- to through thru"
  "to", "19 _ 21 March at 10am"                         => "- to through thru until till"
  "to", "Mon _ Wed at 10am every week"                  => "- to through thru until till"
  "to", "Mondays at 10am except March 15 _ 22"          => "- to through thru until"
  "-", "Mon _ Wed at 10am"                              => "- through thru"
  "to", "Mondays at 10am from March 1 _ April 26"       => "- to through thru until till til"
  "until", "Mondays at 10am _ Feb 28"                   => "through thru until till til"
  "until", "every Monday _ Monday, Feb 22 at 10am"      => "through thru until till til"
  "until", "Mondays at 10am except March 15 _ March 29" => "until till til"
  "until", "Mondays at 10am except Jan 18 and May _ further notice" => "- to through until till"
}
