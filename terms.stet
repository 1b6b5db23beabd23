// The terms that credence.stet's claims are written in, grouped by what they describe. The running
// code doesn't use them, so that one slip can't change both it and its claims.

part of credence

// Terms for the options.

spec fn has_most_under_fewest(options: Options) -> Bool {
  options.max_judges is some(most) and most < options.min_judges
}

spec fn has_enough_confidence(estimate: Estimate, options: Options) -> Bool {
  estimate.confidence >= options.confidence and estimate.judges >= options.min_judges
}

spec fn reaches_limit(judges: Int, options: Options) -> Bool {
  options.max_judges is some(most) and judges >= most
}

// A label may close its item with this verdict.
spec fn is_due(verdict: Verdict, options: Options) -> Bool {
  verdict.outcome is :confident(_) or reaches_limit(verdict.estimate.judges, options)
}

// Terms for the counts, after any calls.

// What the items that closed before the save had added to this count. It's taken as given to be all
// that the save's open items don't account for.
spec fn inherited(origin: Contents?, tally: Tally, limit: F64) -> Int {
  saved = origin else return 0
  saved.experience.value(tally) - saved.items.values().sum(item => item.entry().gain(tally, limit))
}

// The judge labeled it, and either its answer is known or somebody else labeled it too. A test item
// waits until it closes, when its answer counts as known.
spec fn may_credit(entry: Entry, judge: Text) -> Bool {
  entry.labels.has(judge) and (entry.is_known or (entry.labels.size >= 2 and not entry.is_test))
}

// Terms for a call on one item.

spec fn keeps_other_items(before: Panel, after: Panel, item: Str) -> Bool {
  every other: Text {
    other == item or identical(after.items.get(other), before.items.get(other))
  }
}

// The item is forgotten, and its verdict is marked honestly, whichever call closed it.
spec fn closes(after: Panel, item: Str, judges: Int, known: Class?, verdict: Verdict) -> Bool {
  spec is_sure = has_enough_confidence(verdict.estimate, after.options)
  spec is_marked_honestly = match verdict.outcome {
    :known(class) => known is some(truth) and after.classes.get(truth) == class
    :confident(class) => known is none and is_sure and class == verdict.estimate.class
    :unresolved => known is none and not is_sure
  }

  not after.items.has(item)
    and verdict.item == item
    and verdict.estimate.judges == judges
    and is_marked_honestly
}

// The closed items gain just this one.
spec fn records_closed(
  before: Panel,
  after: Panel,
  labels: Labels,
  known: Class?,
  is_test: Bool,
) -> Bool {
  entry = after.closed.last() else return false
  identical(after.closed, before.closed + [entry])
    and identical(entry.labels, labels)
    and entry.is_known == (known is not none)
    and entry.is_test == is_test
}

// The item closes with the labels that it had, and credits its judges only if it may.
spec fn concludes(before: Panel, after: Panel, item: Str, known: Class?, verdict: Verdict) -> Bool {
  was = before.items.get(item) else return false
  spec counts = was.labels.size >= 2 or known is not none
  closes(after, item, was.labels.size, known, verdict)
    and identical(verdict.estimate, before.estimate_of(was))
    and revises(before.experience, after.experience, was, was.labels, counts)
    and records_closed(before, after, was.labels, known, was.answer is not none)
    and after.closed.last() is some(entry)
    and entry.is_settled_by(known, was.chances(before.experience))
}

// Terms for a call that closes several items.

// Each verdict is marked honestly, and closes a different open item, none of them a test item.
spec fn closes_each(before: Panel, after: Panel, verdicts: [Verdict]) -> Bool {
  spec are_honest = every verdict in verdicts {
    before.items.get(verdict.item) is some(was)
      and was.answer is none
      and closes(after, verdict.item, verdict.estimate.judges, none, verdict)
  }

  spec are_distinct = every at, verdict in verdicts {
    every earlier in 0..at { verdicts[earlier].item != verdict.item }
  }

  are_honest and are_distinct
}

// Terms for `close_confident`.

// The item is a test item, or its labels don't give enough confidence as things stand.
spec fn has_to_wait(panel: Panel, item: Str) -> Bool {
  entry = panel.items.get(item) else return false
  if entry.answer is not none { return true }
  if panel.estimate_of(entry) returns estimate {
    not has_enough_confidence(estimate, panel.options)
  }
}

// The verdicts' items close with the labels that they had, and the rest are untouched.
spec fn closes_just(before: Panel, after: Panel, verdicts: [Verdict]) -> Bool {
  spec keeps_the_rest = every item: Text {
    verdicts.any(verdict => verdict.item == item)
      or identical(after.items.get(item), before.items.get(item))
  }

  spec are_recorded = after.closed.size == before.closed.size + verdicts.size
    and (every at, entry in before.closed { identical(after.closed[at], entry) })
    and every at, verdict in verdicts {
      spec entry = after.closed[before.closed.size + at]
      before.items.get(verdict.item) is some(was)
        and identical(entry.labels, was.labels)
        and verdict.estimate.judges == was.labels.size
        and not entry.is_known
        and not entry.is_test
    }

  closes_each(before, after, verdicts) and keeps_the_rest and are_recorded
}

// Nobody gains or loses an item of credit, and a judge's table only changes if they shared an item
// that has closed with another judge.
spec fn keeps_credit(before: Panel, after: Panel) -> Bool {
  every judge: Text {
    spec is_involved = any item, was in before.items {
      not after.items.has(item) and was.labels.has(judge) and was.labels.size >= 2
    }

    after.experience.items_of(judge) == before.experience.items_of(judge)
      and (is_involved
        or identical(after.experience.records.get(judge), before.experience.records.get(judge)))
  }
}

// Terms for `label_all`.

// An open item takes one label, and either stays open or closes with this verdict, which was due.
spec fn takes_label(
  before: Panel,
  after: Panel,
  item: Str,
  judge: Str,
  class: Class,
  closing: Verdict?,
) -> Bool {
  was = before.items.get(item) else return false
  keeps_other_items(before, after, item)
    and if closing is some(verdict) {
      after.closed.last() is some(entry)
        and identical(after.closed, before.closed + [entry])
        and is_relabeled(was.labels, entry.labels, judge, class)
        and was.answer is none
        and closes(after, item, entry.labels.size, none, verdict)
        and is_due(verdict, after.options)
    } else {
      after.items.get(item) is some(now)
        and is_relabeled(was.labels, now.labels, judge, class)
        and now.answer == was.answer
        and identical(after.closed, before.closed)
    }
}

spec fn is_relabeled(was: Labels, now: Labels, judge: Str, class: Class) -> Bool {
  now.get(judge) == class
    and every other: Text { other == judge or now.get(other) == was.get(other) }
}

// No item has been opened, and each that has closed has one verdict, which was due.
spec fn accounts_for(before: Panel, after: Panel, verdicts: [Verdict]) -> Bool {
  spec are_due = every verdict in verdicts { is_due(verdict, after.options) }

  spec none_is_lost = every item, _ in before.items {
    after.items.has(item) or verdicts.any(verdict => verdict.item == item)
  }

  spec none_is_new = every item, now in after.items {
    before.items.get(item) is some(was) and was.answer == now.answer
  }

  closes_each(before, after, verdicts) and are_due and none_is_lost and none_is_new
}

// If its item is open, this is the judge's label for it.
spec fn has_taken(panel: Panel, label: Label) -> Bool {
  if panel.items.get(label.item) is some(now) {
    now.labels.get(label.judge) is some(class) and panel.positions.get(label.class) == class
  }
}

// Each label that an item has, or closed with, is one that it had before or its judge's last in the
// list. A verdict's count of judges is the number of those.
spec fn takes_only_last(before: Panel, after: Panel, labels: [Label], verdicts: [Verdict]) -> Bool {
  (every item, now in after.items { comes_from(before, labels, item, now.labels) })
    and after.closed.size == before.closed.size + verdicts.size
    and every at, verdict in verdicts {
      spec held = after.closed[before.closed.size + at].labels
      comes_from(before, labels, verdict.item, held) and verdict.estimate.judges == held.size
    }
}

spec fn comes_from(before: Panel, labels: [Label], item: Str, held: Labels) -> Bool {
  every judge, class in held {
    (before.items.get(item) is some(was) and was.labels.get(judge) == class)
      or any at, label in labels {
        mixing.is_last(labels, at)
          and label.item == item
          and label.judge == judge
          and before.positions.get(label.class) == class
      }
  }
}

// Each of these labels is its judge's last word on the item, if the list has one.
spec fn is_up_to_date(panel: Panel, labels: [Label], item: Str, held: Labels) -> Bool {
  every at, label in labels {
    if mixing.is_last(labels, at) and label.item == item and held.get(label.judge) is some(class) {
      panel.positions.get(label.class) == class
    }
  }
}

// Terms for saves.

spec fn Panel.contents(self) -> Contents {
  setup = Setup { classes: @classes, options: @options }
  Contents { setup, items: @items, experience: @experience }
}

spec fn is_save_of(save: [u8], saved: Contents) -> Bool {
  any encoded: List<u8> {
    envelope.is_wrapping(save, encoded) and contents.spells(encoded, saved)
  }
}
