// Compares kept seats with a plain model, which is written from the rules and not the code.
import server/scenarios { close, day, kill, move_clock, start, wait }
import ./scenes { receive, send, with_broker, without_times }

type Client = ann | bo | cy
type Password = one | two

type Action =
  | enter(Client)
  | stay(Client, Password)
  | resume(Client, Password)
  | resume_in(Client, Password, Place)
  | speak(Client)
  | quit(Client)
  | drop(Client)
  | leave(Client)
  | restart(is_crash: Bool)
  | let_31_days_pass

type Actions = List<Action> where it.size <= 24

// They're at work all afternoon, so that no line depends on the time. `noon` is 12:00 UTC on that
// clock.
table Place | profile: Str                         | noon: Str {
  home      | "UTC Mon-Sun 00:00-24:00"            | "12:00 UTC"
  respelled | "UTC Sun-Sat 00:00-24:00"            | "12:00 UTC"
  daytime   | "UTC Mon-Sun 06:00-22:00"            | "12:00 UTC"
  abroad    | "Asia/Jerusalem Mon-Sun 00:00-24:00" | "14:00 IST"
  nowhere   | "Mars/Base Mon-Sun 00:00-24:00"      | ""
}

// How the SENT line ends, if a note that was made for one place is read at another.
fn warning(made_for: Place, now: Place) -> Text {
  zone = made_for.profile.cut(' ').0
  if zone != now.profile.cut(' ').0 { return "notes on your old clock, {zone}" }
  if (made_for == :daytime) != (now == :daytime) { "notes for your old hours" } else { "" }
}

// `connection` is none while they're away.
data Seated {
  client: Client,
  connection: Text?,
  password: Password? = none,
  place: Place = :home,
  days_away: Int = 0,
  held: List<Text> = [],
}

// The seats are in the order of joining.
data Model { seats: List<Seated> = [], connections: Int = 0 }

fn Model.new_connection(edit self) -> Text {
  @connections += 1
  "connection-{@connections}"
}

fn Model.expect_news(self, line: Str, except: Client) {
  for seat in @seats {
    if seat.client != except and seat.connection is some(connection) {
      expect receive(connection) == "{line}\n"
    }
  }
}

fn Model.enter(edit self, client: Client) {
  connection = @new_connection()
  profile = Place.home.profile
  reply = send(connection, "JOIN support {client.name} {profile}\n")
  if @seats.any(seat => seat.client == client) {
    expect reply == "ERROR that name is taken in this room\n"
    return
  }

  expect without_times(reply) == ["WELCOME"]
  @expect_news("JOINED {client.name} {profile}", except: client)
  @seats.push(Seated { client, connection })
}

fn Model.resume(edit self, client: Client, password: Password, wanted: Place? = none) {
  connection = @new_connection()
  rest = if wanted is some(new) { " {new.profile}" } else { "" }
  reply = send(connection, "RESUME support {client.name} password-{password.name}{rest}\n")
  at = @seats.find_where(seat => seat.client == client and seat.password == password) else {
    expect reply == "ERROR wrong room, name or password\n"
    return
  }

  if wanted == :nowhere {
    expect reply.starts_with("ERROR write a zone ") and reply.lines().size == 1
    return
  }

  held = @seats[at].held.map(line => "SENT\n{line}\n").join("")
  expect without_times(reply).join("\n") == "WELCOME\n{held}OK"
  var news = List<Text>()
  if @seats[at].connection is some(earlier) {
    expect receive(earlier) == "BYE you resumed elsewhere\n"
  } else {
    news.push("BACK {client.name}")
  }

  place = wanted else @seats[at].place
  for line in reply.lines() {
    if line.starts_with("SENT ") {
      expect (line.cut_text("; ").1 else "") == warning(@seats[at].place, place)
    }
  }

  if place != @seats[at].place { news.push("MOVED {client.name} {place.profile}") }
  if not news.is_empty() { @expect_news(news.join("\n"), except: client) }
  @seats[at] = Seated { client, connection, password, place }
}

// Returns the client's place in the room and their connection, if they're connected.
fn Model.find(self, client: Client) -> (Size, Text)? {
  at = try @seats.find_where(seat => seat.client == client)
  (at, try @seats[at].connection)
}

fn Model.speak(edit self, client: Client, number: Int) {
  (at, connection) = @find(client) else return
  words = "n{number}. 2035-01-10 at 12:00 pm UTC"
  var reply = "{version(client, words, @seats[at])}\n"
  for edit seat in @seats {
    if seat.connection is none {
      seat.held.push(version(client, words, seat))
      reply.add("HELD {seat.client.name}: at work now\n")
    }
  }

  expect send(connection, "SAY {words}\n") == "{reply}OK\n"
  for seat in @seats {
    if seat.client != client and seat.connection is some(other) {
      expect receive(other) == "{version(client, words, seat)}\n"
    }
  }
}

fn version(sender: Client, words: Str, reader: Seated) -> Text {
  "MSG {sender.name} {words} ⟦Wed 10 Jan 2035 {reader.place.noon}⟧"
}

// `command` is none if the connection drops.
fn Model.go(edit self, client: Client, command: Str?) {
  (at, connection) = @find(client) else return
  if command is some(line) { expect send(connection, "{line}\n") == "BYE\n" }
  close(connection)
  if @seats[at].password is none or command == "LEAVE" {
    _ = @seats.remove(at)
    @expect_news("LEFT {client.name}", except: client)
  } else {
    @seats[at].connection = none
    @expect_news("AWAY {client.name}", except: client)
  }
}

fn Model.let_31_days_pass(edit self) {
  move_clock(day * 31)
  wait(2s)
  for edit seat in @seats {
    if seat.connection is none { seat.days_away += 31 }
  }

  news = @seats.filter(seat => seat.days_away >= 60).map(seat => "LEFT {seat.client.name}")
  @seats.retain(seat => seat.days_away < 60)
  if not news.is_empty() {
    for seat in @seats {
      if seat.connection is some(connection) { expect receive(connection) == "{news.join("\n")}\n" }
    }
  }
}

fn Model.act(edit self, action: Action, number: Int) {
  match action {
    :enter(client) => @enter(client)
    :stay(client, password) => if @find(client) is some((at, connection)) {
      expect send(connection, "STAY password-{password.name}\n") == "OK\n"
      @seats[at].password = password
    }
    :resume(client, password) => @resume(client, password)
    :resume_in(client, password, place) => @resume(client, password, place)
    :speak(client) => @speak(client, number)
    :quit(client) => @go(client, "QUIT")
    :drop(client) => @go(client, none)
    :leave(client) => @go(client, "LEAVE")
    :restart(is_crash) => {
      if is_crash { kill() }
      start([])
      @seats.retain(seat => seat.password is not none)
      for edit seat in @seats { seat.connection = none }
    }
    :let_31_days_pass => @let_31_days_pass()
  }
}

test "kept seats agree with a plain list of who is away, and what they've missed" (actions: Actions)
    with scenarios {
  set_time_limit(120s)
  with_broker(() => {
    opening: List<Action> = [
      :enter(:ann),
      :enter(:bo),
      :enter(:cy),
      :stay(:ann, :one),
      :stay(:bo, :one),
      :quit(:ann),
    ]
    closing =
      Client.all.flat_map(client => Password.all.map(password => Action.resume(client, password)))
    last_words = Client.all.map(client => Action.speak(client))
    var model = Model {}
    for number, action in opening + actions + closing + last_words { model.act(action, number) }
    for seat in model.seats {
      if seat.connection is some(connection) { expect receive(connection) == "" }
    }
  })
}
