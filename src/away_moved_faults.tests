// Moves when members act at once, and when the machine fails.
import tasks
import server/scenarios { kill, power_loss, set_disk_fault, start, wait, write_bytes }
import ./away { restart, with_dana_staying }
import ./away_moved { los_angeles, resume_in, with_dana_away }
import ./scenes { israel, join, new_york, receive, send }

test "a message that arrives while a move is being saved is for the new clock" with scenarios {
  with_dana_away(() => {
    set_disk_fault(:slow(2s))
    expect resume_in("back", los_angeles) == ""
    expect send("sam", "SAY Every Monday at 2pm your time\n") == ""
    set_disk_fault(:ok)
    wait(5s)
    expect receive("sam") == """
      BACK dana
      MOVED dana {los_angeles}
      MSG sam Every Monday at 2pm your time ⟦every Mon 17:00 (outside your hours), checked to 10 Jan 2028⟧
      OFF sam "Every Monday at 2pm your time": off work: Mon 17:00 every week
      OK

      """
    expect receive("back").ends_with("⟦every Mon 14:00, checked to 10 Jan 2028⟧\n")
  })
}

test "whoever moves or speaks at once, each message is for the zone that was last announced"
    with scenarios {
  with_dana_staying(() => {
    _ = join("kim", "support", "kim")
    _ = receive("sam")
    message = "SAY Jan 20 at 10am Dana's time\n"
    replies = simulate(only: [], () => tasks.map_index(4, i => match i {
      0 => send("sam", message.repeat(2))
      1 => send("kim", message.repeat(2))
      2 => resume_in("west", los_angeles)
      else => resume_in("east", new_york)
    }))

    wait(1s)
    var profile = "{israel}", moves = 0, messages = 0
    for line in (replies[0] + receive("sam")).lines() {
      if line.strip_prefix("MOVED dana ") is some(new) {
        profile = "{new}"
        moves += 1
      } else if line.starts_with("MSG ") {
        time = if profile == israel {
          "03:00"
        } else if profile == new_york {
          "10:00"
        } else {
          "13:00"
        }

        expect line.contains("⟦Wed 20 Jan 2027 {time} EST")
        messages += 1
      }
    }

    expect moves == 2 and messages == 4
    restart()
    _ = join("ann", "support", "ann")
    expect send("ann", "WHO\n").starts_with("MEMBER dana {profile};")
  })
}
