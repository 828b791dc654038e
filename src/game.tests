import ./geometry { patches }
import ./puzzle { deal, survey }
import ./samples { arrows_picture, at, beach, small_puzzle }
import ./voyage { Stroke }

test "corks run out, and a repeated one is free" {
  var game = Game(small_puzzle())
  fate = Fate.lands(beach("B4", :south), 3)
  expect game.try_cork(at("A3")) == Report { source: :released, fate }
  expect game.try_cork(at("A3")) == Report { source: :repeated, fate }
  expect game.chart.corks_left() == 5

  for name in ["A1", "B1", "C1", "D1", "D4"] { expect game.try_cork(at(name)).source == :released }
  expect game.try_cork(at("A4")) fails :no_corks_left
  expect game.try_cork(at("A2")).source == :foretold
}

test "the right corks make a win certain, even if some of them are foretold" {
  puzzle = deal(each(Level.all), u64(each(0..10)))
  legs = sail(puzzle.sea, puzzle.solution).legs
  var game = Game(puzzle)
  corks = survey(puzzle.sea, legs, puzzle.level.corks) else panic("no survey")
  for patch in corks { expect game.try_cork(patch).source is :released | :foretold }
  game.hint()
  expect rehearsal_lines(game.chart, puzzle.solution).has(all_certain)
}

test "a plan has to keep to the level's rules" {
  var game = Game(small_puzzle())
  stroke = Stroke { patch: at("B4"), direction: :east }
  expect game.set_plan(Plan { start: at(each("B1", "A5")), strokes: [] }) fails :not_a_launch_point
  expect game.set_plan(Plan { start: at("A1"), strokes: [stroke, stroke] }) fails :too_many_strokes
  expect plan_refusal(:bay, Plan { start: at("A1"), strokes: [stroke, stroke] })
    == :two_strokes_at(at("B4"))
  expect game.launch() fails :no_plan
}

test "only the harbor wins" {
  var game = Game(small_puzzle())
  game.set_plan(Plan { start: at("A3"), strokes: [] })
  expect not game.launch().is_won()
  game.set_plan(small_puzzle().solution)
  expect game.launch().is_won()
}

test "pencil marks change no report, hint or voyage" (marks: [Direction?; 16]) {
  var game = Game(small_puzzle())
  for i, patch in patches(4) {
    if marks[i] is some(arrow) { game.pencil([Mark { patch, arrow }]) } else { game.erase([patch]) }
  }

  expect game.try_cork(at("D4"))
    == Report { source: :released, fate: :lands(beach("D2", :east), 3) }
  game.hint()
  expect arrows_picture(game.chart.ink, 4) == ".... ...> ...^ ...^"
  game.set_plan(small_puzzle().solution)
  expect game.launch().is_won()
}

test "undo takes back each change in turn, and passes over a command that made none" {
  var game = Game(small_puzzle())
  blank = game.chart.markings()
  game.pencil([Mark { patch: at("A1"), arrow: :east }])
  penciled = game.chart.markings()
  game.hint()
  game.set_plan(small_puzzle().solution)

  expect game.undo() == :plan and game.chart.markings() == penciled
  expect game.undo() == :pencil and game.chart.markings() == blank
  expect game.undo() fails :nothing_to_undo
}

test "undo never gives back a cork, even by way of an earlier move" {
  var game = Game(small_puzzle())
  game.pencil([Mark { patch: at("A1"), arrow: :east }])
  expect game.try_cork(at("A3")).source == :released

  for _ in 0..2 { expect game.undo() fails :cork_is_final }
  expect game.chart.corks_left() == 5 and game.chart.pencil.at(at("A1")) == :east
}
