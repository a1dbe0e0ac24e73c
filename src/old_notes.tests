// If a held note was made for a clock or hours that I no longer have, I'm told so.
import server/scenarios { write_file }
import ./away { sam_says }
import ./away_moved { los_angeles, resume_in, welcome_in_israel, with_dana_away }
import ./scenes { israel, receive, send, zone_file }

// Dana takes this zone and these hours, and is away again.
fn dana_moves(profile: Str) {
  expect send("mover", "RESUME support dana olive-tree-7 {profile}\nQUIT\n").ends_with("OK\nBYE\n")
  _ = receive("sam")
}

test "a held note says that it's for my old hours, or on my old clock" with scenarios {
  with_dana_away(() => {
    dana_moves("Asia/Jerusalem Mon-Fri 09:00-18:00")
    sam_says("Friday at 9am")
    sam_says("Hello")
    (profile, now, warning) = each(
      (israel, "15:00 IST", "; notes for your old hours"),
      (los_angeles, "05:00 PST", "; notes on your old clock, Asia/Jerusalem"),
      ("Asia/Jerusalem Mon-Fri 09:00-18:00", "15:00 IST", ""),
    )

    expect resume_in("back", profile) == """
      WELCOME support dana Sat 9 Jan 2027 {now}
      SENT Sat 9 Jan 2027 {now}{warning}
      MSG sam Friday at 9am ⟦Fri 15 Jan 2027 16:00 IST⟧
      SENT Sat 9 Jan 2027 {now}
      MSG sam Hello
      OK

      """
  })
}

test "Havana's summer time isn't taken for Chicago's" with scenarios {
  with_dana_away(() => {
    for name in ["America/Havana", "America/Chicago"] {
      write_file("zones/{name}", zone_file(name))
    }

    dana_moves("America/Havana Mon-Fri 09:00-17:00")
    sam_says("July 6 at 10am")
    expect resume_in("back", "America/Chicago Mon-Fri 09:00-17:00").lines()[1..3] == [
      "SENT Sat 9 Jan 2027 07:00 CST; notes on your old clock, America/Havana",
      "MSG sam July 6 at 10am ⟦Tue 6 Jul 2027 10:00 CDT⟧",
    ]
  })
}
