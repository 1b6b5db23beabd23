// Scores a panel's verdicts on simulated items. Items and classes are named by their positions.

import credence { Verdict }

pub data Score {
  // The share of the items that closed as confident, and the share of those that were right.
  confident: F64,
  right: F64,

  // The average confidence of those verdicts, and how many labels an item took on average.
  promised: F64,
  labels: F64,

  // These leave out the first class: the share of the confident verdicts for the others that were
  // right, and the share of their items that got one.
  rare_right: F64,
  rare_found: F64,
}

// `truths` has each item's true class. The items before `first` aren't scored.
pub fn score_of(verdicts: [Verdict], truths: [Int], first: Size = 0) -> Score {
  var confident = 0, right = 0, promised = 0.0, labels = 0, rare = 0, rare_right = 0
  for verdict in verdicts {
    item = position_of(verdict.item)
    if item < first { continue }
    labels += verdict.estimate.judges
    :confident(name) = verdict.outcome else continue
    class = position_of(name)
    confident += 1
    promised += verdict.estimate.confidence
    if class == truths[item] { right += 1 }
    if class != 0 { rare += 1 }
    if class != 0 and class == truths[item] { rare_right += 1 }
  }

  Score {
    confident: F64(confident) / F64(truths.size - first),
    right: F64(right) / F64(confident),
    promised: promised / F64(confident),
    labels: F64(labels) / F64(truths.size - first),
    rare_right: F64(rare_right) / F64(rare),
    rare_found: F64(rare_right) / F64(truths[first..].count(truth => truth != 0)),
  }
}

pub fn position_of(name: Str) -> Int { name.to_int() else panic("it's a position") }
