import ./samples { dana }
import ./tokens { tokenize }

// Lists the days that `text` could mean if an Israeli says it.
fn means(text: Str) -> Text {
  found = read_recurrence(tokenize(text), 0) else return "nothing"
  found.value.choices
    .map(choice => choice.weekdays(dana().profile.hours).map(day => day.short).join(" "))
    .join(" or ")
}

expect means(each("every Monday", "each mon", "Mondays", "weekly on Monday")) == "Mon"

expect means(each("every Monday, Wednesday and Friday", "Mondays & Wednesdays & Fridays"))
  == "Mon Wed Fri"

expect means(each("Sun-Thu", "every Sunday to Thursday", "every working day"))
  == "Mon Tue Wed Thu Sun"

expect means(each("daily", "every day", "every morning")) == "Mon Tue Wed Thu Fri Sat Sun"
expect means(each("weekdays", "every weekday")) == "Mon Tue Wed Thu Sun or Mon Tue Wed Thu Fri"

expect means(each("Monday", "Monday and Tuesday", "every other Monday", "every month", "day"))
  == "nothing"

expect read_recurrence(tokenize("every Friday evening"), 0)?.value.part == :evening
