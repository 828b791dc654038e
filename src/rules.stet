// The rules for each command, which `respond` in src/session.stet is proved to keep. None of this
// runs, and it's kept apart from the code so that one slip can't change both.
import ./advice { check_lines }
import ./chart { Chart }
import ./command { Command }
import ./foretelling { is_foretold }
import ./game { Game, erased_at, penciled_at, remembers }
import ./geometry { Patch }
import ./hints { certain_arrows }
import ./notation { plan_command }
import ./rehearsal { rehearse }
import ./replay { replay }
import ./sea { Fate, has_fate }
import ./voyage { is_true_voyage }
import ./wording { Reply, ends_with, predicts, tells, undo_answer }

// The command took the game from `before` to `after` by the rules, and got the reply that's due.
pub spec fn obeys(before: Game, command: Command, after: Game, reply: Reply) -> Bool {
  if is_refused(before, command) { return turns_down(before, after, reply) }
  keeps_to_its_part(before.chart, command, after.chart)
    and keeps_history(before, command, after)
    and answers_truly(before, command, after, reply.text)
    and reply.is_last == ends_the_game(command)
}

// The rules don't allow the command just now.
pub spec fn is_refused(game: Game, command: Command) -> Bool {
  chart = game.chart
  match command {
    :cork(patch) => chart.corks.size == chart.level.corks and not is_free(chart, patch)
    :plan(plan) => not chart.level.allows(plan)
    :check | :launch => chart.plan is none
    :undo => game.past.is_empty()
    :pencil(_) | :erase(_) | :hint | :chart | :help | :quit => false
  }
}

// A cork is free if its patch is foretold, as every patch with a report is.
spec fn is_free(chart: Chart, patch: Patch) -> Bool {
  is_foretold(chart.level.width, chart.reports, patch)
}

// A line that's refused or isn't understood costs nothing, and its answer ends with the plan that
// stands.
pub spec fn turns_down(before: Game, after: Game, reply: Reply) -> Bool {
  identical(after, before)
    and not reply.is_last
    and if after.chart.plan is some(plan) {
      ends_with(reply.text, "\nYour plan is still: " + plan_command(plan))
    }
}

// The command changed no part of the chart but its own.
pub spec fn keeps_to_its_part(before: Chart, command: Command, after: Chart) -> Bool {
  match command {
    :cork(patch) if is_free(before, patch) => identical(after, before)
    :cork(patch) => after.corks == before.corks + [patch]
      and identical(after, Chart { ..before, corks: after.corks, reports: after.reports })
      and every other: Patch {
        other == patch or after.reports.at(other) == before.reports.at(other)
      }
    :pencil(marks) => identical(after, Chart { ..before, pencil: after.pencil })
      and every patch: Patch { after.pencil.at(patch) == penciled_at(before, marks, patch) }
    :erase(places) => identical(after, Chart { ..before, pencil: after.pencil })
      and every patch: Patch { after.pencil.at(patch) == erased_at(before, places, patch) }

    // A hint is worked out from the reports alone.
    :hint => identical(after, Chart { ..before, ink: after.ink })
      and after.ink == certain_arrows(after.level.width, after.reports)
    :plan(plan) => identical(after, Chart { ..before, plan })
    :undo =>
      identical(after, Chart { ..before, ink: after.ink, pencil: after.pencil, plan: after.plan })
    :check | :launch | :chart | :help | :quit => identical(after, before)
  }
}

// A move adds to the past, and undo takes from it. A cork that's spent leaves none to go back to.
pub spec fn keeps_history(before: Game, command: Command, after: Game) -> Bool {
  match command {
    :cork(patch) if is_free(before.chart, patch) => identical(after.past, before.past)
    :cork(_) => after.past.is_empty()
    :pencil(_) => remembers(before, :pencil, after)
    :erase(_) => remembers(before, :erase, after)
    :hint => remembers(before, :hint, after)
    :plan(_) => remembers(before, :plan, after)
    :undo => before.past.last() is some(latest)
      and identical(after.past, before.past[..before.past.size - 1])
      and identical(after.chart.markings(), latest.before)
    :check | :launch | :chart | :help | :quit => identical(after.past, before.past)
  }
}

pub spec fn answers_truly(before: Game, command: Command, after: Game, text: [u8]) -> Bool {
  (sea, width) = (after.hidden().sea, after.chart.level.width)
  match command {
    // A cork's answer ends with its true fate, which is the one on the chart unless it's foretold.
    :cork(patch)
      if is_free(before.chart, patch) and not before.chart.corks.has(patch) => any fate: Fate {
        has_fate(sea, patch, fate) and predicts(text, fate, width)
      }
    :cork(patch) => after.chart.reports.at(patch) is some(fate)
      and has_fate(sea, patch, fate)
      and tells(text, fate, width)

    // The plan that's rehearsed is the one that was set.
    :plan(plan) => appears_at(text, rehearse(after.chart, plan), 0)

    // It's the plan that stands that's checked, and by the chart alone.
    :check => after.chart.plan is some(plan) and text == check_lines(after.chart, plan).join("\n")

    // The launch replays a voyage on that very plan.
    :launch => before.chart.plan is some(plan)
      and after.launch() returns outcome
      and text == replay(outcome)
      and is_true_voyage(sea, plan, outcome.voyage)

    // Undo shows the chart as it now stands, and names the move that it took back.
    :undo => before.past.last() is some(latest) and text == undo_answer(after.chart, latest.kind)
    :pencil(_) | :erase(_) | :hint | :chart | :help | :quit => true
  }
}

// The launch reveals the sea, so no move may follow it. Nothing else ends the game but quitting.
pub spec fn ends_the_game(command: Command) -> Bool { command is :launch | :quit }
