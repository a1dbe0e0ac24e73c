// A line that wasn't meant as a command never costs its sender their seat or their password.
import sim
import server/scenarios
import ./scenes { receive, restart, resume, send, with_dana_staying }

fn is_one_error(reply: Str) -> Bool { reply.starts_with("ERROR ") and reply.lines().size == 1 }

test "a pasted line that starts like a command is refused, and changes nothing" with scenarios {
  with_dana_staying(() => {
    for line in [
      "Leave the Friday call with me, Sam",
      "LEAVE sales",
      "leave",
      "Stay connected!",
      "Quit worrying",
    ] {
      expect (line, is_one_error(send("dana", "{line}\n"))) == (line, true)
    }

    expect receive("sam") == ""
    expect send("dana", "who\n").count("MEMBER ") == 2 and send("dana", "quit\n") == "BYE\n"
    expect resume("back").starts_with("WELCOME ") and receive("sam") == "AWAY dana\nBACK dana\n"
    expect send("back", "LEAVE\n") == "BYE\n" and receive("sam") == "LEFT dana\n"
  })
}

type Verb = join | resume | stay | quit | leave | wait

// Returns a line that starts with the verb, and isn't how README.md writes any command.
fn stray_line(verb: Verb) -> Text {
  capitals = verb.name.upper_ascii()
  spelled = sim.one_of([capitals, "{verb.name}", capitals[..1] + verb.name[1..]])
  rest = sim.one_of(["", " ", " .", " sales", " connected!", "  it with me, Sam", " בשקט"])
  is_command = match verb {
    :stay => spelled == "STAY" and rest is " connected!" | " בשקט"
    :quit => rest.is_blank()
    :leave => spelled == "LEAVE" and rest.is_blank()
    :join | :resume | :wait => false
  }

  if is_command { "{spelled}{rest} with me" } else { spelled + rest }
}

test "whatever is pasted, I keep my connection, my seat and my password" (verbs: [Verb; 6])
    with scenarios {
  with_dana_staying(() => {
    for verb in verbs {
      line = stray_line(verb)
      expect (line, is_one_error(send("dana", "{line}\n"))) == (line, true)
    }

    expect receive("sam") == "" and send("dana", "SAY Hello\n") == "MSG dana Hello\nOK\n"
    restart()
    expect resume("back").starts_with("WELCOME ")
  })
}

test "the refusal says how to write the command, and spaces after one are no words" with scenarios {
  with_dana_staying(() => {
    expect send("dana", "Stay connected!\nleave\nQUIT now\n") == """
      ERROR write STAY PASSWORD, with STAY in capitals
      ERROR write LEAVE in capitals, with nothing after it
      ERROR write QUIT, with nothing after it

      """
    expect send("dana", "{each("LEAVE", "Quit")}  \r\n") == "BYE\n"
  })
}
