import ./geometry { Beach, Direction, Grid, all_patches }
import ./plain { Place, TinyPlan, only_fate, stories, tiny_patch, tiny_width }
import ./samples { reports_of }

test "the first doubt agrees with trying every tiny sea" (
  currents: Grid<Direction>,
  corks: List<Place>,
  tiny: TinyPlan,
) {
  reports = reports_of(Sea { width: tiny_width, currents }, corks.map(tiny_patch))
  possible = stories(tiny_width, reports, tiny.plan()).keys()

  // A plan with two endings is a gamble for some harbor.
  var endings = Set<Beach?>()
  for story in possible {
    endings.add(if story.fate is :lands(beach, _) { beach } else { none })
  }

  if endings.size == 1 { return }

  var here = tiny.plan().start
  for i, stroke in possible[0].strokes {
    if possible.any(story => story.strokes.get(i) != stroke) { break }
    here = stroke.patch.neighbor(stroke.direction, tiny_width) else panic("it has two endings")
  }

  while certain_arrows(tiny_width, reports).at(here) is some(current) {
    here = here.neighbor(current, tiny_width) else panic("it has two endings")
  }

  expect first_doubt(tiny_width, reports, tiny.plan()) == here
}

test "the advised cork agrees with trying every tiny sea" (
  currents: Grid<Direction>,
  corks: List<Place>,
  place: Place,
) {
  reports = reports_of(Sea { width: tiny_width, currents }, corks.map(tiny_patch))
  doubt = tiny_patch(place)
  expected = patches(tiny_width)
    .filter(patch => only_fate(tiny_width, reports, patch) is none)
    .min_by(patch => (patch.row - doubt.row).abs() + (patch.column - doubt.column).abs())
  expect nearest_unsettled(tiny_width, reports, doubt) == expected
}

test "no cork is advised once every patch is foretold" (currents: Grid<Direction>, doubt: Patch) {
  expect nearest_unsettled(6, reports_of(Sea { width: 6, currents }, all_patches), doubt) is none
}
