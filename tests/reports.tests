// Puts what a panel reports into words, for tests that compare it exactly.

import credence { Panel }

// Returns how many items the judge has been credited with, and their accuracy.
pub fn record_of(panel: Panel, judge: Str) -> Text {
  found = panel.reliability(judge) else return "no reliability"
  "{found.items} at {found.accuracy.to_fixed(3)}"
}
