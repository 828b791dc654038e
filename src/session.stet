// Carries out each line that the player types, and chooses its answer.
import ./advice { check_lines }
import ./chart { Chart }
import ./command { Command, Mistake, parse }
import ./foretelling { is_foretold }
import ./game { Game, MoveKind, Refusal, erased_at, penciled_at, remembers }
import ./geometry { Direction, Patch, grids_are_identical }
import ./help { help, welcome }
import ./hints { certain_arrows }
import ./notation { plan_command }
import ./puzzle { Puzzle }
import ./rehearsal { rehearse }
import ./replay { replay }
import ./sea { Fate, has_fate }
import ./voyage { is_true_voyage }
import ./wording {
  corrections, describe_hint, describe_refusal, ends_with, inked, overview, plan_reminder, predicts,
  describe_cork, tells, undo_answer,
}

part proofs/secrecy, proofs/undo

pub data Reply { text: Text, is_last: Bool = false }

// The reports already settle what a cork from this patch would do. They always do if it has one.
spec fn is_free(chart: Chart, patch: Patch) -> Bool {
  is_foretold(chart.level.width, chart.reports, patch)
}

// The rules don't allow the command just now.
spec fn is_refused(game: Game, command: Command) -> Bool {
  chart = game.chart
  match command {
    :cork(patch) => chart.corks.size == chart.level.corks and not is_free(chart, patch)
    :plan(plan) => not chart.level.allows(plan)
    :check | :launch => chart.plan is none
    :undo => game.past.is_empty()
    :pencil(_) | :erase(_) | :hint | :chart | :help | :quit => false
  }
}

// The command changed no part of the chart but its own, and nothing at all if it was refused.
spec fn keeps_to_its_part(game: Game, command: Command, after: Chart) -> Bool {
  before = game.chart
  if is_refused(game, command) { return identical(after, before) }
  match command {
    :cork(patch) if is_free(before, patch) => identical(after, before)
    :cork(patch) => after.corks == before.corks + [patch]
      and identical(after, Chart { ..before, corks: after.corks, reports: after.reports })
      and every other: Patch {
        other == patch or after.reports.at(other) == before.reports.at(other)
      }
    :pencil(marks) => identical(after, Chart { ..before, pencil: after.pencil })
      and every patch: Patch { after.pencil.at(patch) == penciled_at(before, marks, patch) }
    :erase(places) => identical(after, Chart { ..before, pencil: after.pencil })
      and every patch: Patch { after.pencil.at(patch) == erased_at(before, places, patch) }
    :hint => identical(after, Chart { ..before, ink: after.ink })
    :plan(plan) => identical(after, Chart { ..before, plan })
    :undo =>
      identical(after, Chart { ..before, ink: after.ink, pencil: after.pencil, plan: after.plan })
    :check | :launch | :chart | :help | :quit => identical(after, before)
  }
}

// A move adds to the past, and undo takes from it. A cork that's released leaves none to go back
// to.
spec fn keeps_history(before: Game, command: Command, after: Game) -> Bool {
  if is_refused(before, command) { return identical(after.past, before.past) }
  match command {
    :cork(patch) if is_free(before.chart, patch) => identical(after.past, before.past)
    :cork(_) => after.past.is_empty()
    :pencil(_) => remembers(before, :pencil, after)
    :erase(_) => remembers(before, :erase, after)
    :hint => remembers(before, :hint, after)
    :plan(_) => remembers(before, :plan, after)
    :undo => identical(after.past, before.past[..before.past.size - 1])
      and identical(after.chart.markings(), before.past[before.past.size - 1].before)
    :check | :launch | :chart | :help | :quit => identical(after.past, before.past)
  }
}

pub fn respond(edit game: Game, line: Str) -> Reply? {
  // No line changes the sea, and one that's refused or isn't a command costs nothing.
  claim identical(game.hidden(), (old game).hidden())
  claim if parse(line, game.chart.level.width) returns some(command) {
    keeps_to_its_part(old game, command, game.chart)
  } else {
    identical(game.chart, old game.chart)
  }

  claim if parse(line, game.chart.level.width) returns some(command) {
    keeps_history(old game, command, game)
  } else {
    identical(game.past, old game.past)
  }

  // Undo shows the chart as it now stands, and names the move that it took back.
  claim if parse(line, game.chart.level.width) returns some(:undo)
      and (old game.past).last() is some(latest) {
    result?.text == undo_answer(game.chart, latest.kind)
  }

  // A hint is worked out from the reports alone.
  claim if parse(line, game.chart.level.width) returns some(:hint) {
    game.chart.ink == certain_arrows(game.chart.level.width, game.chart.reports)
  }

  // The launch reveals the sea, so no move may follow it. Nothing else ends the game but quitting.
  claim if parse(line, game.chart.level.width) returns some(command) {
    result is some(reply)
      and reply.is_last
        == (command is :quit or (command is :launch and game.chart.plan is not none))
  } else {
    result?.is_last != true
  }

  // A cork's true fate is told when it's released, and again if the player asks for it again.
  claim if parse(line, game.chart.level.width) returns some(:cork(patch))
      and not is_refused(old game, :cork(patch))
      and ((old game.chart).corks.has(patch) or not is_free(old game.chart, patch)) {
    game.chart.reports.at(patch) is some(fate)
      and has_fate(game.hidden().sea, patch, fate)
      and result is some(reply)
      and tells(reply.text, fate, game.chart.level.width)
  }

  // A foretold cork's answer ends with the true fate too.
  claim if parse(line, game.chart.level.width) returns some(:cork(patch))
      and not (old game.chart).corks.has(patch)
      and is_foretold(game.chart.level.width, (old game.chart).reports, patch) {
    result is some(reply) and any fate: Fate {
      has_fate(game.hidden().sea, patch, fate)
        and predicts(reply.text, fate, game.chart.level.width)
    }
  }

  // The answer to a line that's refused or isn't understood ends with the plan that stands.
  spec is_turned_down = if parse(line, (old game).chart.level.width) returns parsed {
    parsed is some(command) and is_refused(old game, command)
  } else {
    true
  }

  claim if is_turned_down and game.chart.plan is some(plan) {
    result is some(reply) and ends_with(reply.text, "\nYour plan is still: " + plan_command(plan))
  }

  // It's the plan that stands that's checked, and by the chart alone.
  claim if parse(line, game.chart.level.width) returns some(:check)
      and game.chart.plan is some(plan) {
    result?.text == check_lines(game.chart, plan).join("\n")
  }

  // The launch replays a voyage on that very plan.
  claim if parse(line, game.chart.level.width) returns some(:launch)
      and (old game.chart).plan is some(plan) {
    result?.text == replay(game.launch())
      and is_true_voyage(game.hidden().sea, plan, game.launch().voyage)
  }

  command = parse(line, game.chart.level.width) catch Mistake(mistake) {
    return Reply { text: mistake.message + plan_reminder(game.chart) }
  }

  perform(edit game, try command) catch reason {
    Reply { text: describe_refusal(game.chart, reason) + plan_reminder(game.chart) }
  }
}

fn perform(edit game: Game, command: Command) -> Reply {
  claim identical(game.hidden(), (old game).hidden())
  claim fails == is_refused(old game, command)
  claim keeps_to_its_part(old game, command, game.chart)
  claim keeps_history(old game, command, game)

  // The plan that's rehearsed is the one that was set.
  claim if succeeds and command is :plan(plan) {
    result.text.starts_with(rehearse(game.chart, plan))
  }

  match command {
    :cork(patch) => {
      report = game.try_cork(patch)
      Reply { text: describe_cork(game.chart, patch, report) }
    }
    :pencil(marks) => {
      game.pencil(marks)
      Reply { text: overview(game.chart) + corrections(game.chart, marks.map(mark => mark.patch)) }
    }
    :erase(places) => {
      game.erase(places)
      Reply { text: overview(game.chart) }
    }
    :hint => {
      before = inked(game.chart)
      game.hint()
      news = inked(game.chart).filter(patch => not before.has(patch))
      Reply { text: "{overview(game.chart)}\n{describe_hint(news)}{corrections(game.chart, news)}" }
    }
    :plan(plan) => {
      game.set_plan(plan)
      Reply { text: "{rehearse(game.chart, plan)}\nType launch to commit to this plan." }
    }
    :check => {
      plan = game.chart.plan else fail Refusal.no_plan
      Reply { text: check_lines(game.chart, plan).join("\n") }
    }
    :launch => Reply { text: replay(game.launch()), is_last: true }
    :undo => {
      kind = game.undo()
      Reply { text: undo_answer(game.chart, kind) }
    }
    :chart => Reply { text: overview(game.chart) }
    :help => Reply { text: help(game.chart) }
    :quit => Reply { text: "The duck stays in the bath, and dreams on.", is_last: true }
  }
}
