// If a held note was made for a clock or hours that I no longer have, I'm told so.
import server/scenarios { close, wait, write_file }
import ./samples { zone_file }
import ./scenes {
  catch_up, israel, los_angeles, receive, restart, resume, resume_in, resume_without_reading,
  sam_says, sam_says_long, send, welcome_in_israel, welcome_in_los_angeles, with_dana_away,
}

// Dana takes this zone and these hours, and is away again.
fn dana_relocates(profile: Str) {
  expect send("visitor", "RESUME support dana olive-tree-7 {profile}\nQUIT\n")
    .ends_with("OK\nBYE\n")
  _ = receive("sam")
}

test "a held note says that it's for my old hours, or on my old clock" with scenarios {
  with_dana_away(() => {
    dana_relocates("Asia/Jerusalem Mon-Fri 09:00-18:00")
    sam_says("Friday at 9am")
    sam_says("Hello")
    (profile, now, warning) = each(
      (israel, "15:00 IST", "; notes for your old hours"),
      (los_angeles, "05:00 PST", "; notes on your old clock, Asia/Jerusalem"),
      ("Asia/Jerusalem Mon-Fri 09:00-18:00", "15:00 IST", ""),
    )

    expect resume_in("back", profile) == """
      WELCOME support dana Sat 9 Jan 2027 {now}
      SENT Sat 9 Jan 2027 {now}{warning}
      MSG sam Friday at 9am ⟦Fri 15 Jan 2027 16:00 IST⟧
      SENT Sat 9 Jan 2027 {now}
      MSG sam Hello
      OK

      """
  })
}

test "a held note in Havana's CDT isn't taken for one in Chicago's" with scenarios {
  with_dana_away(() => {
    for name in ["America/Havana", "America/Chicago"] {
      write_file("zones/{name}", zone_file(name))
    }

    dana_relocates("America/Havana Mon-Fri 09:00-17:00")
    sam_says("July 6 at 10am")
    expect resume_in("back", "America/Chicago Mon-Fri 09:00-17:00").lines()[1..3] == [
      "SENT Sat 9 Jan 2027 07:00 CST; notes on your old clock, America/Havana",
      "MSG sam July 6 at 10am ⟦Tue 6 Jul 2027 10:00 CDT⟧",
    ]
  })
}

test "another name for my zone counts as another clock" with scenarios {
  with_dana_away(() => {
    write_file("zones/Asia/Tel_Aviv", zone_file("Asia/Jerusalem"))
    sam_says("Tuesday at 10am")
    expect resume_in("back", "Asia/Tel_Aviv Sun-Thu 09:00-18:00") == welcome_in_israel + """
      SENT Sat 9 Jan 2027 15:00 IST; notes on your old clock, Asia/Jerusalem
      MSG sam Tuesday at 10am ⟦Tue 12 Jan 2027 17:00 IST⟧
      OK

      """
    expect receive("sam") == "BACK dana\nMOVED dana Asia/Tel_Aviv Sun-Thu 09:00-18:00\n"
  })
}

const weekly = "MSG sam every Monday at 10 am ⟦every Mon 17:00, but Mon 16:00 from 15 Mar 2027 to 22 Mar 2027 and on 1 Nov 2027, checked to 10 Jan 2028⟧"
const single = "MSG sam Friday at 9 am ⟦Fri 15 Jan 2027 16:00 IST, outside your hours⟧"

fn with_messages_held(scene: fn()) {
  with_dana_away(() => {
    for message in ["every Monday at 10 am", "Friday at 9 am", "every one of us"] {
      sam_says(message)
    }

    scene()
  })
}

test "held messages keep their notes, which are said to be on the old clock" with scenarios {
  with_messages_held(() => {
    if each(false, true) { restart() }
    expect resume_in("back", los_angeles) == welcome_in_los_angeles + """
      SENT Sat 9 Jan 2027 05:00 PST; notes on your old clock, Asia/Jerusalem
      {weekly}
      SENT Sat 9 Jan 2027 05:00 PST; notes on your old clock, Asia/Jerusalem
      {single}
      SENT Sat 9 Jan 2027 05:00 PST
      MSG sam every one of us
      OK

      """
  })
}

test "a held note with the new clock's abbreviation is said to be on the old one" with scenarios {
  with_messages_held(() => {
    expect resume_in("back", "TZ=IST-5:30 Mon-Fri 09:00-17:00").contains(
      "SENT Sat 9 Jan 2027 18:30 IST; notes on your old clock, Asia/Jerusalem\n{single}\n"
    )
  })
}

test "new hours alone aren't another clock, but a newer table is" with scenarios {
  with_messages_held(() => {
    is_newer = each(false, true)
    if is_newer { write_file("zones/Asia/Jerusalem", zone_file("UTC")) }
    expect resume_in("back", "Asia/Jerusalem Mon 09:00-17:00").lines()[1]
      == if is_newer {
        "SENT Sat 9 Jan 2027 13:00 UTC; notes on your old clock, Asia/Jerusalem"
      } else {
        "SENT Sat 9 Jan 2027 15:00 IST; notes for your old hours"
      }
  })
}

test "a message that's held through several relocations names the zone that it was made for"
    with scenarios {
  with_dana_away(() => {
    sam_says_long(40)  // These fill two connections that aren't read, so the rest stay held.
    for profile in [los_angeles, "UTC Mon 09:00-17:00"] {
      sam_says("every Monday at 10 am")
      resume_without_reading("stalled", profile)
      close("stalled")
    }

    sam_says("every Monday at 10 am")
    restart()
    expect catch_up("back")
        .lines()
        .filter(line => line.starts_with("SENT "))
        .last_items(3)
        .join("\n")
      == """
        SENT Sat 9 Jan 2027 13:00 UTC; notes on your old clock, Asia/Jerusalem
        SENT Sat 9 Jan 2027 13:00 UTC; notes on your old clock, America/Los_Angeles
        SENT Sat 9 Jan 2027 13:00 UTC
        """
  })
}

// Those with the same `hours` are at work at the same times, however that's written.
table Profile | zone: Str             | written: Str          | hours: Int {
  joined      | "Asia/Jerusalem"      | "Sun-Thu 09:00-18:00" | 1
  respelled   | "Asia/Jerusalem"      | "mon-thu 09:00-18:00, Sun 09:00-13:00, Sun 12:00-18:00" | 1
  fridays     | "Asia/Jerusalem"      | "Sun-Fri 09:00-18:00" | 2
  inside_out  | "Asia/Jerusalem"      | "Sun-Wed 18:00-09:00, Thu-Sat 18:00-18:30, Thu-Sat 18:30-09:00, Fri-Sat 09:00-18:00" | 3
  west        | "America/Los_Angeles" | "Sun-Thu 09:00-18:00" | 1
  india       | "TZ=IST-5:30"         | "Sun-Fri 09:00-18:00" | 2
}

test "through any relocations, a held note warns me just if I no longer have what it was made for" (
  profiles: [Profile; 3],
  restarts: Bool,
) with scenarios {
  set_time_limit(120s)
  with_dana_away(() => {
    sam_says_long(50)  // These fill three connections that aren't read, so the rest stay held.
    for profile in profiles {
      sam_says("July 6 at 10am")
      sam_says("⟦no note⟧")
      resume_without_reading("stalled", "{profile.zone} {profile.written}")
      close("stalled")
    }

    if restarts { restart() }
    now = profiles[2]
    expected = [Profile.joined, profiles[0], profiles[1]].flat_map(made_for => {
      warning = if made_for.zone != now.zone {
        "notes on your old clock, {made_for.zone}"
      } else if made_for.hours != now.hours {
        "notes for your old hours"
      } else {
        ""
      }

      List<Text>() + [warning, ""]
    })

    sent = catch_up("back").lines().filter(line => line.starts_with("SENT ")).last_items(6)
    expect sent.map(line => "{line.cut_text("; ").1 else ""}") == expected
  })
}

test "a relocation that's undone leaves no warning on a held note" with scenarios {
  with_dana_away(() => {
    sam_says("every Monday at 10 am")
    _ = simulate(replay: "task_panic(Disk.sync_yielding, 1)", () => resume_in("back", los_angeles))
    wait(1m)
    expect resume("again").lines()[1] == "SENT Sat 9 Jan 2027 15:00 IST"
  })
}
