import ./command { parse }
import ./geometry { Direction, patches }
import ./plain { Place, TinyPlan, stories, tiny_patch, tiny_width }
import ./puzzle { deal }
import ./samples { all_at, beach, reports_of, sea_of }
import ./voyage { Stroke }

// The harbor is east of C2.
fn verdict_on(picture: Str, corks: Str, line: Str) -> Verdict {
  some(:plan(plan)) = parse(line, 3) else panic("it's a plan")
  judge(3, reports_of(sea_of(picture), all_at(corks)), beach("C2", :east), plan)
}

test "a plan can be sure to win by a route that isn't known" {
  expect verdict_on(">v^ <>> ^^^", "A1", each("plan A1", "plan A1 C1 s B2 e", "plan A1 A3 w"))
    == :sure_win
  expect verdict_on(">v^ <>> ^^^", "A1", each("plan A1 B1 n", "plan A1 B1 s A2 e")) == :gamble
  expect verdict_on(">v^ <>> ^^^", "A1", "plan A1 B1 n A2 w") == :no_win
}

test "a duck that comes back to a spent stroke follows the current" {
  expect verdict_on("^^^ >>> ^^^", "A2", "plan A2 C2 w") == :sure_win
  expect verdict_on("^^^ ><> ^^^", "A2", "plan A2 C2 w") == :no_win
}

test "agrees with trying every tiny sea" (
  currents: Grid<Direction>,
  corks: List<Place>,
  tiny: TinyPlan,
) {
  reports = reports_of(Sea { width: tiny_width, currents }, corks.map(tiny_patch))
  possible = stories(tiny_width, reports, tiny.plan())
  for patch in patches(tiny_width) {
    for side in Direction.all.filter(each => patch.neighbor(each, tiny_width) is none) {
      harbor = Beach { patch, side }
      won = possible.count(story => story.fate is :lands(shore, _) and shore == harbor)
      expected: Verdict = if won == 0 {
        :no_win
      } else if won == possible.size {
        :sure_win
      } else {
        :gamble
      }

      expect judge(tiny_width, reports, harbor, tiny.plan()) == expected
    }
  }
}

test "on a dealt sea, a verdict is never belied by the launch" (
  seed: u64,
  corks: List<Patch>,
  kept: u8,
  others: [Stroke; 3],
) {
  puzzle = deal(:ocean, seed)
  split = Int(kept) % 4
  plan = Plan { ..puzzle.solution, strokes: puzzle.solution.strokes[..split] + others[split..] }
  is_won = sail(puzzle.sea, plan).ending == :ashore(puzzle.harbor)
  truth: Verdict = if is_won { :sure_win } else { :no_win }
  expect [truth, :gamble].has(judge(6, reports_of(puzzle.sea, corks), puzzle.harbor, plan))
  expect judge(6, reports_of(puzzle.sea, all_patches), puzzle.harbor, plan)
    != if is_won { :no_win } else { :sure_win }
}
