// Carries out each line that the player types, and chooses its answer.
import ./advice { check_lines }
import ./command { Command, Mistake, parse }
import ./game { Game, Refusal }
import ./geometry { grids_are_identical }
import ./help { help, welcome }
import ./puzzle { Puzzle }
import ./rehearsal { rehearse }
import ./replay { replay }
import ./rules {
  answers_truly, ends_the_game, is_refused, keeps_history, keeps_to_its_part, obeys, turns_down,
}
import ./wording {
  Reply, corrections, describe_cork, describe_hint, describe_refusal, inked, overview,
  plan_reminder, undo_answer,
}

part proofs/secrecy, proofs/undo

// Returns none for a blank line. src/rules.stet has the rules that it keeps.
pub fn respond(edit game: Game, line: Str) -> Reply? {
  // No line changes the sea.
  claim identical(game.hidden(), (old game).hidden())

  claim if parse(line, game.chart.level.width) returns typed {
    match typed {
      some(command) => result is some(reply) and obeys(old game, command, game, reply)
      none => result is none and identical(game, old game)
    }
  } else {
    result is some(reply) and turns_down(old game, game, reply)
  }

  command = parse(line, game.chart.level.width) catch Mistake(mistake) {
    return Reply { text: mistake.message + plan_reminder(game.chart) }
  }

  perform(edit game, try command) catch reason {
    Reply { text: describe_refusal(game.chart, reason) + plan_reminder(game.chart) }
  }
}

fn perform(edit game: Game, command: Command) -> Reply {
  claim identical(game.hidden(), (old game).hidden())
  claim fails == is_refused(old game, command)
  claim if fails { identical(game, old game) }
  claim if succeeds { keeps_to_its_part(old game.chart, command, game.chart) }
  claim if succeeds { keeps_history(old game, command, game) }
  claim if succeeds { answers_truly(old game, command, game, result.text) }
  claim if succeeds { result.is_last == ends_the_game(command) }

  match command {
    :cork(patch) => {
      report = game.try_cork(patch)
      Reply { text: describe_cork(game.chart, patch, report) }
    }
    :pencil(marks) => {
      game.pencil(marks)
      Reply { text: overview(game.chart) + corrections(game.chart, marks.map(mark => mark.patch)) }
    }
    :erase(places) => {
      game.erase(places)
      Reply { text: overview(game.chart) }
    }
    :hint => {
      before = inked(game.chart)
      game.hint()
      news = inked(game.chart).filter(patch => not before.has(patch))
      Reply { text: "{overview(game.chart)}\n{describe_hint(news)}{corrections(game.chart, news)}" }
    }
    :plan(plan) => {
      game.set_plan(plan)
      Reply { text: "{rehearse(game.chart, plan)}\nType launch to commit to this plan." }
    }
    :check => {
      plan = game.chart.plan else fail Refusal.no_plan
      Reply { text: check_lines(game.chart, plan).join("\n") }
    }
    :launch => Reply { text: replay(game.launch()), is_last: true }
    :undo => {
      kind = game.undo()
      Reply { text: undo_answer(game.chart, kind) }
    }
    :chart => Reply { text: overview(game.chart) }
    :help => Reply { text: help(game.chart) }
    :quit => Reply { text: "The duck stays in the bath, and dreams on.", is_last: true }
  }
}
