// A line that wasn't meant as a command never costs its sender their seat or their password.
import server/scenarios
import ./away { resume, with_dana_staying }
import ./scenes { receive, send }

fn is_one_error(reply: Str) -> Bool { reply.starts_with("ERROR ") and reply.lines().size == 1 }

test "a pasted line that starts like a command is refused, and changes nothing" with scenarios {
  with_dana_staying(() => {
    for line in [
      "Leave the Friday call with me, Sam",
      "LEAVE sales",
      "leave",
      "Stay connected!",
      "Quit worrying",
    ] {
      expect (line, is_one_error(send("dana", "{line}\n"))) == (line, true)
    }

    expect receive("sam") == ""
    expect send("dana", "who\n").count("MEMBER ") == 2 and send("dana", "quit\n") == "BYE\n"
    expect resume("back").starts_with("WELCOME ") and receive("sam") == "AWAY dana\nBACK dana\n"
    expect send("back", "LEAVE\n") == "BYE\n" and receive("sam") == "LEFT dana\n"
  })
}
