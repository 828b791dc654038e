// Works out which arrows the corks' reports force. It's given the reports, and never the real sea.
import ./fates { Fates, fits }
import ./geometry { Direction, Grid, Patch, Width, patches }
import ./sea { Sea }
import ./search { Search }

// Every sea that would give these reports has this current on this patch.
pub spec fn is_forced(width: Width, reports: Fates, patch: Patch, current: Direction) -> Bool {
  every sea: Sea {
    if fits(sea, width, reports) { sea.currents.at(patch) == current }
  }
}

// Returns the arrows that the reports force.
pub fn certain_arrows(width: Width, reports: Fates) -> Grid<Direction?> {
  proved require any sea: Sea { fits(sea, width, reports) }
  claim every patch: Patch {
    if result.at(patch) is some(current) { is_forced(width, reports, patch, current) }
  }

  // It misses none.
  claim every sea: Sea, patch: Patch {
    if fits(sea, width, reports) and patch.is_within(width) and result.at(patch) is none {
      not is_forced(width, reports, patch, sea.currents.at(patch))
    }
  }

  claim terminates

  var certain = Grid.filled<Direction?>(none)
  example = Search { width }.find_sea(reports) else panic("a real sea gave the reports")
  all = patches(width)
  for done, patch in all {
    invariant every blank in all[..done] {
      if certain.at(blank) is none {
        not is_forced(width, reports, blank, example.currents.at(blank))
      }
    }

    current = example.currents.at(patch)
    otherwise = Search { width, banned: (patch, current) }
    if otherwise.find_sea(reports) is none { certain.set(patch, current) }
  }

  certain
}
