// Kept seats when members act at once, and when the machine fails.
import net { Net }
import tasks
import server/scenarios { close, power_loss, send_sigterm, set_disk_fault, start, wait }
import ./scenes {
  catch_up, dana_quits, join, new_york, receive, restart, resume, sam_says, send, with_dana_staying,
  without_times,
}

fn messages_in(text: Str) -> List<Text> {
  text.lines().filter(line => line.starts_with("MSG ")).map(line => "{line}")
}

test "whoever speaks or resumes at once, a kept seat gets each message once, in order"
    with scenarios {
  with_dana_staying(() => {
    _ = join("kim", "support", "kim")
    sam_says("early")
    before = receive("dana") + if each(true, false) { send("dana", "QUIT\n") } else { "" }
    sam_says("later")
    replies = simulate(only: [], () => tasks.map_index(4, i => match i {
      0 => send("sam", "SAY a\nSAY b\n")
      1 => send("kim", "SAY c\nSAY d\n")
      else => resume("new-{i}")
    }))

    wait(1s)
    order = messages_in(replies[1] + receive("kim"))
    var heard = [replies[2] + receive("new-2"), replies[3] + receive("new-3")]
    if heard[1].ends_with("BYE you resumed elsewhere\n") { heard.reverse() }
    expect heard[0].ends_with("BYE you resumed elsewhere\n") and not heard[1].contains("BYE")
    first = if before.ends_with("BYE\n") { before } else { before + receive("dana") }
    expect order.size == 6 and messages_in(first + heard[0] + heard[1]) == order
  })
}

test "a message that's sent during a STAY is either written first or held" with scenarios {
  with_dana_staying(() => {
    _ = join("kim", "support", "kim")
    (before, _) = simulate(
      only: [],
      () => tasks.all(
        () => send("kim", "STAY cedar-tree-8\nQUIT\n"),
        () => send("sam", "SAY a\nSAY b\n"),
      ),
    )

    after = send("back", "RESUME support kim cedar-tree-8\n")
    expect messages_in(before + after) == ["MSG sam a", "MSG sam b"]
  })
}

test "a shutdown at any point repeats no message, and loses none" with scenarios {
  with_dana_staying(() => {
    (replies, _) =
      simulate(only: [], () => tasks.all(() => send("sam", "SAY a\nSAY b\n"), send_sigterm))
    before = receive("dana")
    start([])
    expect messages_in(before + catch_up("back")) == messages_in(replies)
  })
}

// A message is received once it's written, and a reset hides from a client what was. Sam's own copy
// is written with his reply, so a write that ends in a message is to Dana.
fn written_to_dana() -> List<Text> {
  var written = List<Text>()
  for call in Net.write.calls {
    lines = call.args.bytes.utf8_lossy().lines().map(line => "{line}")
    if call.result is some(:sent) and lines.last() is some(line) and line.starts_with("MSG ") {
      written.push(line)
    }
  }

  written
}

test "whatever fails, a message that got OK is written to a kept seat, in order" with scenarios {
  set_time_limit(120s)
  with_dana_staying(() => {
    dana_quits()
    sam_says("a")
    replies = simulate(() => {
      reply = send("sam", "SAY b\n")
      _ = resume("first")
      reply + send("sam", "SAY c\n")
    })

    power_loss()
    start([])
    expect not catch_up("second").contains("LOST")
    written = Set.of(written_to_dana()).keys()
    expect written.is_sorted() and written.has("MSG sam a")

    // Sam's copy of a message comes in one write with its OK, though a slow broker's may be late.
    for accepted in messages_in(replies) { expect written.has(accepted) }
  })
}

test "whatever fails during a STAY or a LEAVE, the seat is either kept or gone" with scenarios {
  set_time_limit(120s)
  with_dana_staying(() => {
    _ = join("kim", "support", "kim")
    (name, command) = each(("kim", "STAY olive-tree-7"), ("dana", "LEAVE"))
    _ = send("lee", "JOIN sales lee {new_york}\nSTAY maple-tree-9\n")

    // The other room keeps the disk busy, so that the change has to wait for it.
    set_disk_fault(:slow(50ms))
    (_, reply) = simulate(
      () => tasks.all(() => send("lee", "SAY a\nSAY b\nSAY c\n"), () => send(name, "{command}\n"))
    )
    set_disk_fault(:ok)
    close(name)
    wait(1m)

    is_taken = not join("other", "support", name).starts_with("WELCOME")
    expect send("back", "RESUME support {name} olive-tree-7\n").starts_with("WELCOME") == is_taken
    if reply.ends_with("OK\n") { expect is_taken }
    if reply.ends_with("BYE\n") { expect not is_taken }
    restart()
    expect send("again", "RESUME support {name} olive-tree-7\n").starts_with("WELCOME") == is_taken
  })
}

test "whatever fails, a STAY or a LEAVE that's refused leaves my seat and my password"
    with scenarios {
  set_time_limit(120s)
  with_dana_staying(() => {
    command = each("STAY cedar-tree-8", "LEAVE")
    reply = simulate(() => send("dana", "{command}\n"))
    wait(1m)
    if not (reply + receive("dana")).starts_with("ERROR ") { return }
    if each(false, true) { restart() }
    expect resume("back").starts_with("WELCOME ")
  })
}

test "what can't be saved is refused, and other rooms go on" with scenarios {
  with_dana_staying(() => {
    _ = join("lee", "sales", "lee")
    set_disk_fault(each(:full, :error))
    expect send("sam", "SAY unsaved\n").starts_with("ERROR ") and receive("dana") == ""
    expect send("sam", "STAY cedar-tree-8\n").starts_with("ERROR ")
    expect send("lee", "SAY Hello\n") == "MSG lee Hello\nOK\n"
    expect send("dana", "QUIT\n") == "BYE\n" and receive("sam") == "AWAY dana\n"

    set_disk_fault(:ok)
    wait(1m)
    sam_says("saved")
    expect without_times(resume("back")) == ["WELCOME", "SENT", "MSG sam saved", "OK"]
    expect send("sam", "QUIT\n").ends_with("BYE\n") and receive("back") == "LEFT sam\n"
  })
}
