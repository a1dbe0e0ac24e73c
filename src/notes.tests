expect annotate("ב 3 pm?", [Note { position: 6, text: "08:00" }]) == "ב 3 pm ⟦08:00⟧?"
expect annotate("3 pm ⟦09:00⟧", [Note { position: 4, text: "08:00" }]) == "3 pm ⟦08:00⟧ ⟦⟦09:00⟧"

expect annotate("ab", [Note { position: 2, text: "y" }, Note { position: 1, text: "x" }])
  == "a ⟦x⟧b ⟦y⟧"

test "a version's notes are read back, and nothing that the sender wrote" {
  message = "a ⟦every⟧ ⟦"
  notes: List<Note> = [Note { position: 1, text: "one" }, Note { position: 11, text: "two" }]
  expect notes_in(annotate(message, notes)) == ["one", "two"]
  expect notes_in(annotate(message, [])).is_empty()
}
