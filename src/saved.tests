import ./samples { dana }

const id = SeatId(7)

fn kept_seat() -> Saved {
  var state = Saved {}
  expect state.keep(id, row(), "hash")
  state
}

fn row() -> SavedMember {
  SavedMember {
    room: "support",
    name: "dana",
    zone_name: "TZ=UTC0",
    table: [],
    hours: dana().profile.hours,
    profile_text: "",
  }
}

fn of_size(size: Size) -> Held { Held { sent: Moment.epoch(), line: "x".repeat(size) } }

test "a seat holds 1 MiB, and not a byte more" {
  var state = kept_seat()
  for size in [1, 1_048_575] { _ = state.hold_for(id, of_size(size)) }
  expect state.backlog(id, 0).lost == 0
  _ = state.hold_for(id, of_size(1))
  expect state.backlog(id, 0).lost == 1
  _ = state.hold_for(id, of_size(1_048_577))
  expect state.backlog(id, 0) == Backlog { lost: 4, first: 4, messages: [] }
}

test "a message that's dropped while it's being written isn't lost" {
  var state = kept_seat()
  for _ in 0..1003 { _ = state.hold_for(id, of_size(1)) }
  state.receive(id, 2)
  expect state.backlog(id, 2).lost == 1 and state.backlog(id, 2).messages.size == 1000
}

test "1,000 seats are kept, and those can still change their passwords" {
  var state = Saved {}
  for number in 0..1000 { expect state.keep(SeatId(number), row(), "hash") }
  expect not state.keep(SeatId(1000), row(), "hash") and state.keep(id, row(), "another")
  _ = state.hold_for(id, of_size(1))
  state.remove(id)
  expect state.held.size() == 0 and state.keep(SeatId(1000), row(), "hash")
}

test "a message that an earlier broker marked as on an old clock still is" {
  upgraded = Held.upgrade(HeldV1 { sent: Moment.epoch(), line: "x", old_zone: "TZ=UTC0" })
  expect upgraded.made_for?.zone_name == "TZ=UTC0"
  expect upgraded.made_for?.table_hash != row().fingerprint().table_hash
  expect Held.upgrade(HeldV1 { sent: Moment.epoch(), line: "x" }) == of_size(1)
}
