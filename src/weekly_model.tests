// A plain model of what's said about sam's weekly call at 10 am, on a day that dana works.
import time { Date }
import ./calendar { Weekday, date_text, weekday_of }
import ./wordings { from_today }

pub type CallDay = Weekday where it is :monday | :tuesday | :wednesday | :thursday

// New York changes its clocks on 14 March and 7 November, and Israel on 26 March and 31 October.
fn time_in_israel(date: Date) -> Str {
  if (date.month, date.day) is (3, 14..=25) | (11, 1..=6) { "16:00" } else { "17:00" }
}

// Words each unbroken run of the dates that are `among` them.
pub fn runs_text(dates: [Date], among: [Date]) -> Text {
  dates
    .split_where(date => not among.has(date))
    .filter(run => not run.is_empty())
    .map(run => {
      (first, last) = (date_text(run[0]), date_text(run[run.size - 1]))
      if run.size == 1 { "on {first}" } else { "from {first} to {last}" }
    })
    .join(" and ")
}

// Returns dana's note and sam's advice, as `chat.advice_for` has it.
pub fn weekly_call(
  weekday: CallDay,
  left_out: [Date],
  start: Date? = none,
  end: Date? = none,
) -> (Text, List<Text>) {
  due = from_today(0).through(from_today(366)).filter(date => {
    weekday_of(date) == weekday and (start else date) <= date <= (end else date)
  })

  kept = due.filter(date => not left_out.has(date))
  commonest = kept.max_by(
    date => kept.count(other => time_in_israel(other) == time_in_israel(date))
  ) else return ("unclear (which day?)", ["UNCLEAR : which day?"])

  usual = "{weekday.short} {time_in_israel(commonest)}"
  shifted = kept.filter(date => time_in_israel(date) != time_in_israel(commonest))
  var note = "every {usual}", advice = List<Text>()
  if shifted.first() is some(date) {
    other = "{weekday.short} {time_in_israel(date)}"
    note.add(", but {other} {runs_text(kept, shifted)}")
    advice.push("SHIFT dana : {other} instead of {usual} {runs_text(due, shifted)}")
  }

  if kept.size < due.size { note.add(", not {runs_text(due, left_out)}") }
  from = if start is none { "" } else { " from {date_text(kept[0])}" }
  ("{note}, checked{from} to {date_text(kept[kept.size - 1])}", advice)
}
