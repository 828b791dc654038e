// What the reports say of the sea. Every search begins with these, and never with the real sea.
import ./geometry { Grid, Patch, Width, all_patches }
import ./sea { Fate, Sea, has_fate }

// For some patches, what becomes of a cork that starts there.
pub type Fates = Grid<Fate?>

// The sea gives each of these corks its fate.
pub spec fn fits(sea: Sea, width: Width, fates: Fates) -> Bool {
  sea.width == width and every patch: Patch {
    if fates.at(patch) is some(fate) { has_fate(sea, patch, fate) }
  }
}

pub fn gives_reports(sea: Sea, width: Width, reports: Fates) -> Bool {
  claim if result { fits(sea, width, reports) }

  sea.width == width
    and all_patches.all(patch => reports.at(patch) is none or reports.at(patch) == sea.drift(patch))
}
