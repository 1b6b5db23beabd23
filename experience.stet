// What closed items have taught: each judge's confusions, and how common each class is.
//
// This is Dawid and Skene's model, fitted as the items go by. `weigh` is the expectation step for
// one item, and `credit` and `count_class` are its share of the maximization step.

import ./confusion { Class, Prior, Table }
import ./options { Options }

// Each judge's latest label for one item, in the order that the judges first spoke.
pub type Labels = Map<Text, Class>

pub type Experience {
  prior: Prior,
  pub readonly tables: Map<Text, Table>,

  // The table of every judge who has no credit yet.
  newcomer: Table,

  // How many items of each class there have been, counting the made-up ones that it starts with.
  class_counts: List<F64>,
}
  claim @newcomer.items == 0

pub fn Experience.new(class_count: Size, options: Options) -> Experience {
  require class_count >= 2

  Experience {
    prior: Prior.new(class_count, options),
    tables: Map(),
    newcomer: Table.new(class_count),
    class_counts: List.filled(class_count, F64(options.starting_weight)),
  }
}

// Returns the chance that an item with these labels is of each class.
pub fn Experience.weigh(self, labels: Labels) -> List<F64> {
  var scores = @class_counts.map(count => count.ln())
  for judge, label in labels {
    confusions = @tables.get(judge) else @newcomer
    confusions.add_evidence(label, @prior, edit scores)
  }

  // Scores are taken relative to the best, so that at least one of them doesn't underflow.
  best = scores.max() else panic("there are at least two classes")
  for edit score in scores { score = (score - best).exp() }
  total = scores.sum()
  for edit score in scores { score /= total }
  scores
}

// Credits each of an item's judges, given the chance that it's of each class.
pub fn Experience.credit(edit self, labels: Labels, chances: [F64]) {
  claim credits_once(old self, self, labels)

  for judge, label in labels {
    invariant every other: Text {
      if labels.has(other) and not _rest.has(other) {
        @items_of(other) == (old self).items_of(other) + 1
      } else {
        identical(@tables.get(other), (old @tables).get(other))
      }
    }

    @tables.get_or_insert(judge, @newcomer).record(label, chances)
  }
}

// Counts an item toward how common each class is.
pub fn Experience.count_class(edit self, chances: [F64]) {
  for class, chance in chances { @class_counts[class] += chance }
}

// Each of these judges has one more item in their table, and nobody else's table has changed.
pub spec fn credits_once(before: Experience, after: Experience, labels: Labels) -> Bool {
  every judge: Text {
    if labels.has(judge) {
      after.items_of(judge) == before.items_of(judge) + 1
    } else {
      identical(after.tables.get(judge), before.tables.get(judge))
    }
  }
}

pub spec fn Experience.items_of(self, judge: Text) -> Int {
  if @tables.get(judge) is some(confusions) { confusions.items } else { 0 }
}
