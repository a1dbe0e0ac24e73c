// Some words can be taken in more than one way. A time, a slot and a mention each hold the plain
// way to take them, and list the others in this form.

// A flag gives its reasons in this order.
pub type Reason =
  | uncounted    // "by 30 minutes to 4 pm" may be 4 pm, with the minutes not counted back
  | rescheduled  // "move it from 3 pm to 5 pm" may be 5 pm, and not a range

pub data OtherWay<T> { reason: Reason, value: T }
