// Changes of zone and hours when members act at once, and when the machine fails.
import tasks
import server/scenarios { power_loss, set_disk_fault, start, wait }
import ./scenes {
  israel, join, los_angeles, new_york, receive, restart, resume, resume_in, send, welcome_in_israel,
  welcome_in_los_angeles, with_dana_away, with_dana_staying, wrong_password,
}

test "a message that arrives while a relocation is being saved is for the new clock"
    with scenarios {
  with_dana_away(() => {
    set_disk_fault(:slow(2s))
    expect resume_in("back", los_angeles) == ""
    expect send("sam", "SAY Every Monday at 2pm your time\n") == ""
    set_disk_fault(:ok)
    wait(5s)
    expect receive("sam") == """
      BACK dana
      MOVED dana {los_angeles}
      MSG sam Every Monday at 2pm your time ⟦every Mon 17:00 (outside your hours), checked to 10 Jan 2028⟧
      OFF sam "Every Monday at 2pm your time": off work: Mon 17:00 every week
      OK

      """
    expect receive("back").ends_with("⟦every Mon 14:00, checked to 10 Jan 2028⟧\n")
  })
}

test "whoever relocates or speaks at once, each message is for the zone that was last announced"
    with scenarios {
  with_dana_staying(() => {
    _ = join("kim", "support", "kim")
    _ = receive("sam")
    message = "SAY Jan 20 at 10am Dana's time\n"
    replies = simulate(only: [], () => tasks.map_index(4, i => match i {
      0 => send("sam", message.repeat(2))
      1 => send("kim", message.repeat(2))
      2 => resume_in("west", los_angeles)
      else => resume_in("east", new_york)
    }))

    wait(1s)
    var profile = "{israel}", relocations = 0, messages = 0
    for line in (replies[0] + receive("sam")).lines() {
      if line.strip_prefix("MOVED dana ") is some(new) {
        profile = "{new}"
        relocations += 1
      } else if line.starts_with("MSG ") {
        time = if profile == israel {
          "03:00"
        } else if profile == new_york {
          "10:00"
        } else {
          "13:00"
        }

        expect line.contains("⟦Wed 20 Jan 2027 {time} EST")
        messages += 1
      }
    }

    expect relocations == 2 and messages == 4
    restart()
    _ = join("ann", "support", "ann")
    expect send("ann", "WHO\n").starts_with("MEMBER dana {profile};")
  })
}

test "a relocation with a password that's being replaced either comes first or changes nothing"
    with scenarios {
  with_dana_staying(() => {
    (first, second) = simulate(
      only: [],
      () => tasks.all(
        () => send("dana", "STAY cedar-tree-8\n"),
        () => resume_in("new", los_angeles),
      ),
    )
    if first == "OK\n" {
      expect second == wrong_password and receive("sam") == ""
      expect resume("again", "cedar-tree-8") == "{welcome_in_israel}OK\n"
    } else {
      expect first == "BYE you resumed elsewhere\n" and second == "{welcome_in_los_angeles}OK\n"
      expect receive("sam") == "MOVED dana {los_angeles}\n"
    }
  })
}

test "a relocation that can't be saved is refused, and changes nothing" with scenarios {
  with_dana_staying(() => {
    set_disk_fault(each(:full, :error))
    expect resume_in("new", los_angeles).starts_with("ERROR ") and receive("sam") == ""
    expect send("dana", "WHO\n").starts_with("MEMBER dana {israel};")
    set_disk_fault(:ok)
    if each(false, true) { restart() } else { wait(1m) }
    expect resume("again").lines()[0].ends_with(" IST")
  })
}

// `reply` is what Dana got for a relocation to Los Angeles.
fn expect_all_to_agree(reply: Str) {
  wait(1m)
  _ = join("kim", "support", "kim")
  has_relocated = send("kim", "WHO\n").starts_with("MEMBER dana {los_angeles};")
  if reply.starts_with("WELCOME") { expect has_relocated }
  if reply.starts_with("ERROR") { expect not has_relocated }

  if each(false, true) {
    power_loss()
    start([])
  }

  expect resume("again").lines()[0].ends_with(if has_relocated { " PST" } else { " IST" })
}

test "whatever fails during a relocation, the room, the member and the disk agree on it"
    with scenarios {
  set_time_limit(120s)
  with_dana_away(() => expect_all_to_agree(simulate(() => resume_in("back", los_angeles))))
}

test "a relocation that's stopped as it's saved is undone, even if that fails at first"
    with scenarios {
  with_dana_away(() => {
    faults = "task_panic(Disk.sync_yielding, 1), error(Disk.write_at, 3, failed(other))"
    expect_all_to_agree(simulate(replay: faults, () => resume_in("back", los_angeles)))
  })
}
