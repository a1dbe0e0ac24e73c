// If a held note was made for a clock or hours that I no longer have, I'm told so.
import server/scenarios { close, wait, write_bytes, write_file }
import ./away { catch_up, restart, sam_says, sam_says_long }
import ./away_moved { los_angeles, resume_in, welcome_in_israel, with_dana_away }
import ./samples { zone_file }
import ./scenes { israel, receive, send }

// Dana takes this zone and these hours, and is away again.
fn dana_moves(profile: Str) {
  expect send("mover", "RESUME support dana olive-tree-7 {profile}\nQUIT\n").ends_with("OK\nBYE\n")
  _ = receive("sam")
}

test "a held note says that it's for my old hours, or on my old clock" with scenarios {
  with_dana_away(() => {
    dana_moves("Asia/Jerusalem Mon-Fri 09:00-18:00")
    sam_says("Friday at 9am")
    sam_says("Hello")
    (profile, now, warning) = each(
      (israel, "15:00 IST", "; notes for your old hours"),
      (los_angeles, "05:00 PST", "; notes on your old clock, Asia/Jerusalem"),
      ("Asia/Jerusalem Mon-Fri 09:00-18:00", "15:00 IST", ""),
    )

    expect resume_in("back", profile) == """
      WELCOME support dana Sat 9 Jan 2027 {now}
      SENT Sat 9 Jan 2027 {now}{warning}
      MSG sam Friday at 9am ⟦Fri 15 Jan 2027 16:00 IST⟧
      SENT Sat 9 Jan 2027 {now}
      MSG sam Hello
      OK

      """
  })
}

test "Havana's summer time isn't taken for Chicago's" with scenarios {
  with_dana_away(() => {
    for name in ["America/Havana", "America/Chicago"] {
      write_file("zones/{name}", zone_file(name))
    }

    dana_moves("America/Havana Mon-Fri 09:00-17:00")
    sam_says("July 6 at 10am")
    expect resume_in("back", "America/Chicago Mon-Fri 09:00-17:00").lines()[1..3] == [
      "SENT Sat 9 Jan 2027 07:00 CST; notes on your old clock, America/Havana",
      "MSG sam July 6 at 10am ⟦Tue 6 Jul 2027 10:00 CDT⟧",
    ]
  })
}

test "another name for my zone counts as another clock" with scenarios {
  with_dana_away(() => {
    write_file("zones/Asia/Tel_Aviv", zone_file("Asia/Jerusalem"))
    sam_says("Tuesday at 10am")
    expect resume_in("back", "Asia/Tel_Aviv Sun-Thu 09:00-18:00") == welcome_in_israel + """
      SENT Sat 9 Jan 2027 15:00 IST; notes on your old clock, Asia/Jerusalem
      MSG sam Tuesday at 10am ⟦Tue 12 Jan 2027 17:00 IST⟧
      OK

      """
    expect receive("sam") == "BACK dana\nMOVED dana Asia/Tel_Aviv Sun-Thu 09:00-18:00\n"
  })
}

// Those with the same `hours` are at work at the same times, however that's written.
table Profile | zone: Str             | written: Str          | hours: Int {
  joined      | "Asia/Jerusalem"      | "Sun-Thu 09:00-18:00" | 1
  respelled   | "Asia/Jerusalem"      | "mon-thu 09:00-18:00, Sun 09:00-13:00, Sun 12:00-18:00" | 1
  fridays     | "Asia/Jerusalem"      | "Sun-Fri 09:00-18:00" | 2
  inside_out  | "Asia/Jerusalem"      | "Sun-Wed 18:00-09:00, Thu-Sat 18:00-18:30, Thu-Sat 18:30-09:00, Fri-Sat 09:00-18:00" | 3
  west        | "America/Los_Angeles" | "Sun-Thu 09:00-18:00" | 1
  india       | "TZ=IST-5:30"         | "Sun-Fri 09:00-18:00" | 2
}

test "through any moves, a held note warns me just if I no longer have what it was made for" (
  moves: [Profile; 3],
  restarts: Bool,
) with scenarios {
  set_time_limit(120s)
  with_dana_away(() => {
    sam_says_long(50)  // These fill three connections that aren't read, so the rest stay held.
    for profile in moves {
      sam_says("July 6 at 10am")
      sam_says("⟦no note⟧")
      _ = write_bytes(
        "stalled",
        "RESUME support dana olive-tree-7 {profile.zone} {profile.written}\n",
        0s,
      )
      wait(1s)
      close("stalled")
    }

    if restarts { restart() }
    now = moves[2]
    expected = [Profile.joined, moves[0], moves[1]].flat_map(made_for => {
      warning = if made_for.zone != now.zone {
        "notes on your old clock, {made_for.zone}"
      } else if made_for.hours != now.hours {
        "notes for your old hours"
      } else {
        ""
      }

      List<Text>() + [warning, ""]
    })

    sent = catch_up("back").lines().filter(line => line.starts_with("SENT ")).last_items(6)
    expect sent.map(line => "{line.cut_text("; ").1 else ""}") == expected
  })
}
