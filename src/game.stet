// A game in progress. Only this module sees the hidden sea, until the duck is launched.
import ./advice { cannot_win, check_lines, sure_to_win }
import ./chart { Chart, Mark, Markings }
import ./fates { Fates, fits }
import ./foretelling { foretells, foretold_fate, is_foretold }
import ./geometry { Direction, Patch }
import ./hints { certain_arrows, is_forced }
import ./puzzle { Level, Puzzle }
import ./rehearsal { all_certain, forecast, rehearsal_lines }
import ./sea { Fate, has_fate }
import ./voyage { Plan, Voyage, has_one_voyage, is_true_voyage, sail }

// The commands whose moves can be taken back.
pub type MoveKind = pencil | erase | hint | plan

pub data PastMove { kind: MoveKind, before: Markings }

pub type Game {
  puzzle: Puzzle,
  pub readonly chart: Chart,
  pub readonly past: List<PastMove> = [],  // the moves since the last cork, oldest first
}
  // Nothing that the player does changes the sea.
  claim every method { identical(@puzzle, old @puzzle) }
  claim @chart.level == @puzzle.level and @chart.harbor == @puzzle.harbor

  // Every report is true, and each one took a cork from the supply.
  claim fits(@puzzle.sea, @chart.level.width, @chart.reports)
  claim every patch: Patch {
    (@chart.reports.at(patch) is not none) == @chart.corks.has(patch)
  }
  claim @chart.corks.size <= @chart.level.corks

  // A hint never misleads.
  claim every patch: Patch {
    if @chart.ink.at(patch) is some(arrow) { arrow == @puzzle.sea.currents.at(patch) }
  }

  // The chart keeps to the rules, and so does each one that undo could bring back.
  claim are_lawful(@chart.level, @chart.reports, @chart.markings())
  claim every move in @past { are_lawful(@chart.level, @chart.reports, move.before) }

  // A cork that's spent stays spent, and its report stays on the chart.
  claim every method { @chart.corks.size >= (old @chart).corks.size }
  claim every method {
    every patch: Patch {
      if (old @chart).reports.at(patch) is some(fate) { @chart.reports.at(patch) == fate }
    }
  }

// The markings have no ink but what the reports force, and no plan that the level forbids.
spec fn are_lawful(level: Level, reports: Fates, markings: Markings) -> Bool {
  (if markings.plan is some(plan) { level.allows(plan) }) and every patch: Patch {
    if markings.ink.at(patch) is some(arrow) { is_forced(level.width, reports, patch, arrow) }
  }
}

// Where a cork's report comes from. Only a released cork is spent.
pub type Source = released | repeated | foretold

pub data Report { source: Source, fate: Fate }

pub type Refusal =
  | no_corks_left
  | not_a_launch_point
  | too_many_strokes
  | two_strokes_at(Patch)
  | no_plan
  | nothing_to_undo
  | cork_is_final

pub data Outcome { puzzle: Puzzle, voyage: Voyage }

pub fn Outcome.is_won(self) -> Bool { @voyage.ending == :ashore(@puzzle.harbor) }

// Lets other modules' claims speak of the puzzle, which their code can't read.
pub spec fn Game.hidden(self) -> Puzzle { @puzzle }

pub fn Game.new(puzzle: Puzzle) -> Game {
  require puzzle.sea.width == puzzle.level.width
  claim identical(result.puzzle, puzzle)

  // The chart starts blank.
  claim result.chart.corks.is_empty() and result.chart.plan is none and result.past.is_empty()
  claim every patch: Patch { result.chart.arrow_at(patch) is none }

  Game { puzzle, chart: Chart { level: puzzle.level, harbor: puzzle.harbor } }
}

// Reports on a cork from this patch, and releases one only if the reports don't already settle it.
pub fn Game.try_cork(edit self, patch: Patch) -> Report {
  require patch.is_within(@chart.level.width)

  // A report that's already settled is told for free, even with no corks left.
  spec is_free = is_foretold((old @chart).level.width, (old @chart).reports, patch)
  claim fails == (not is_free and (old @chart).corks.size == @chart.level.corks)
  claim if fails or is_free { identical(self, old self) }
  claim if succeeds {
    has_fate(@puzzle.sea, patch, result.fate)
      and (result.source is :released) == not is_free
      and (result.source is :repeated) == (old @chart).corks.has(patch)
  }

  claim if succeeds and is_free {
    foretells(@chart.level.width, @chart.reports, patch, result.fate)
  }

  claim if succeeds and result.source is not :foretold { @chart.reports.at(patch) == result.fate }
  claim if succeeds and not is_free {
    @chart.corks == old @chart.corks + [patch] and @past.is_empty()
  }

  // The other reports, the ink, the pencil marks and the plan stay as they were.
  claim identical(@chart, Chart { ..old @chart, corks: @chart.corks, reports: @chart.reports })
  claim every other: Patch {
    other == patch or @chart.reports.at(other) == (old @chart).reports.at(other)
  }

  if @chart.reports.at(patch) is some(fate) { return Report { source: :repeated, fate } }
  if foretold_fate(@chart.level.width, @chart.reports, patch) is some(fate) {
    return Report { source: :foretold, fate }
  }

  if @chart.corks_left() == 0 { fail Refusal.no_corks_left }

  fate = @puzzle.sea.drift(patch)
  @chart.reports.set(patch, fate)
  @chart.corks.push(patch)

  // A report can't be unread, so going back past here would be a way to get more corks.
  @past.clear()
  Report { source: :released, fate }
}

// The past has gained this one move, unless the chart is unchanged.
pub spec fn remembers(before: Game, kind: MoveKind, after: Game) -> Bool {
  if after.chart == before.chart { return identical(after.past, before.past) }
  identical(after.past, before.past + [PastMove { kind, before: before.chart.markings() }])
}

// Every move that can be taken back is made here, so that undo knows of it.
fn Game.make_move(edit self, kind: MoveKind, take after: Markings) {
  proved require are_lawful(@chart.level, @chart.reports, after)
  claim remembers(old self, kind, self)

  before = @chart.markings()
  if after == before { return }
  @past.push(PastMove { kind, before })
  @chart.set_markings(after)
}

// Inks in the arrows that the reports force, whatever has been penciled.
pub fn Game.hint(edit self) {
  // It misses none.
  claim every patch: Patch {
    if patch.is_within(@chart.level.width) and @chart.ink.at(patch) is none {
      not is_forced(@chart.level.width, @chart.reports, patch, @puzzle.sea.currents.at(patch))
    }
  }

  claim identical(@chart, Chart { ..old @chart, ink: @chart.ink })
  claim remembers(old self, :hint, self)

  ink = certain_arrows(@chart.level.width, @chart.reports)
  @make_move(:hint, Markings { ..@chart.markings(), ink })
}

// If a trail crosses itself, the later arrow stays.
pub spec fn penciled_at(chart: Chart, marks: [Mark], patch: Patch) -> Direction? {
  last = marks.last() else return chart.pencil.at(patch)
  if last.patch == patch { last.arrow } else { penciled_at(chart, marks[..marks.size - 1], patch) }
}

pub fn Game.pencil(edit self, marks: [Mark]) {
  claim identical(@chart, Chart { ..old @chart, pencil: @chart.pencil })
  claim every patch: Patch {
    @chart.pencil.at(patch) == penciled_at(old @chart, marks, patch)
  }

  claim remembers(old self, :pencil, self)

  var after = @chart.markings()
  for mark in marks { after.pencil.set(mark.patch, mark.arrow) }
  @make_move(:pencil, after)
}

pub spec fn erased_at(chart: Chart, places: [Patch], patch: Patch) -> Direction? {
  if places.has(patch) { none } else { chart.pencil.at(patch) }
}

pub fn Game.erase(edit self, places: [Patch]) {
  claim identical(@chart, Chart { ..old @chart, pencil: @chart.pencil })
  claim every patch: Patch {
    @chart.pencil.at(patch) == erased_at(old @chart, places, patch)
  }

  claim remembers(old self, :erase, self)

  var after = @chart.markings()
  for patch in places { after.pencil.set(patch, none) }
  @make_move(:erase, after)
}

pub fn Game.set_plan(edit self, plan: Plan) {
  claim succeeds == @chart.level.allows(plan)
  claim if fails { identical(self, old self) }
  claim if succeeds { identical(@chart, Chart { ..old @chart, plan }) }
  claim remembers(old self, :plan, self)

  if plan_refusal(@chart.level, plan) is some(reason) { fail reason }
  @make_move(:plan, Markings { ink: @chart.ink, pencil: @chart.pencil, plan })
}

fn plan_refusal(level: Level, plan: Plan) -> Refusal? {
  claim (result is none) == level.allows(plan)

  // The reason that it gives is a real fault of the plan.
  claim match result {
    none => true
    some(:not_a_launch_point) => plan.start.column != 0 or plan.start.row >= level.width
    some(:too_many_strokes) => plan.strokes.size > level.strokes
    some(:two_strokes_at(patch)) => plan.strokes.count(stroke => stroke.patch == patch) > 1
    some(_) => false
  }

  if not level.is_launch_point(plan.start) { return :not_a_launch_point }
  if plan.strokes.size > level.strokes { return :too_many_strokes }
  for stroke in plan.strokes {
    if plan.strokes.count(other => other.patch == stroke.patch) > 1 {
      return :two_strokes_at(stroke.patch)
    }
  }

  none
}

pub fn Game.undo(edit self) -> MoveKind {
  claim fails == (old @past).is_empty()
  claim if fails { identical(self, old self) }

  latest = @past.pop() else {
    fail if @chart.corks.is_empty() { Refusal.nothing_to_undo } else { Refusal.cork_is_final }
  }

  @chart.set_markings(take latest.before)
  latest.kind
}

pub fn Game.launch(self) -> Outcome {
  claim fails == (@chart.plan is none)
  claim if succeeds and @chart.plan is some(plan) {
    identical(result.puzzle, @puzzle) and is_true_voyage(@puzzle.sea, plan, result.voyage)
  }

  plan = @chart.plan else fail Refusal.no_plan
  Outcome { puzzle: @puzzle, voyage: sail(@puzzle.sea, plan) }
}

// Once a plan has been called certain, its launch goes just as it was rehearsed, day by day,
// whatever else the player does in between.
pub proof fn certain_plan_comes_true(planned: Game, launched: Game, plan: Plan) {
  require identical(launched.puzzle, planned.puzzle), launched.chart.plan == plan
  claim if rehearsal_lines(planned.chart, plan) returns lines
      and lines.has(all_certain)
      and launched.launch() returns outcome {
    forecast(planned.chart, plan) is :whole(rehearsed, _)
      and outcome.voyage == rehearsed
      and outcome.is_won() == (rehearsed.ending == :ashore(planned.chart.harbor))
  }

  if forecast(planned.chart, plan) returns told
      and told is :whole(rehearsed, guesses)
      and guesses.is_empty()
      and launched.launch() returns outcome {
    has_one_voyage(planned.puzzle.sea, plan, rehearsed, outcome.voyage)
  }
}

// A plan that's called sure to win does win, and one that's said to have no chance doesn't,
// whatever else the player does before launching it.
pub proof fn verdict_comes_true(checked: Game, launched: Game, plan: Plan) {
  require identical(launched.puzzle, checked.puzzle)
  require checked.chart.plan == plan, launched.chart.plan == plan
  claim if check_lines(checked.chart, plan) returns lines and launched.launch() returns outcome {
    lines[1] != if outcome.is_won() { cannot_win } else { sure_to_win }
  }
}
