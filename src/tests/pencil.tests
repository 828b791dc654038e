// Pencil marks, and the hints that ink over them.
import /src/game { Game }
import /src/samples { small_puzzle }
import ./helpers { last_line, play }

test "a hint names what's new, and corrects the pencil until it's erased" {
  expect last_line("hint") == "Your reports force no new arrows."
  expect last_line("cork D2; hint; cork D4; hint") == "Now certain: D3, D4."
  expect last_line("pencil D2 n; cork D2; hint") == "You penciled ↑ at D2, but it's certainly →."
  expect last_line("pencil D2 n; cork D2; erase {each("D2", "all")}; hint") == "Now certain: D2."
}

test "a wrong mark on an inked patch is corrected once" {
  expect last_line("cork D2; hint; pencil D2 n") == "You penciled ↑ at D2, but it's certainly →."
  expect last_line("cork D2; hint; pencil D2 n; pencil A1 s").starts_with("5 corks left")
}

test "a trail that crosses an inked patch twice is corrected once" {
  var game = Game(small_puzzle())
  reply = play(edit game, "cork D2; hint; pencil D2 w e w")
  expect reply.ends_with("no plan yet\nYou penciled ← at D2, but it's certainly →.")
}
