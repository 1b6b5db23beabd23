// What known answers have shown about the crowd, class by class. They're the only evidence that
// doesn't rest on the panel's own guess at an item's class. An item is counted as it closes, so
// nothing here is ever withdrawn.

import bytes { Bytes }
import ./confusion { Class }
import ./experience { Labels }

// The labels that were given to items known to be of one class.
pub data Evidence {
  labels: Int = 0,

  // How many of those were on test items, and how many of that sample were right. Any other item
  // may have got its answer just because of its labels, however few it had.
  sampled: Int = 0,
  sampled_right: Int = 0,
}

pub Evidence is Bytes { sampled_right as "right" }

pub type Answers {
  pub readonly by_class: List<Evidence>,

  // How many labels each judge has added for each class, and the most that they may. With no
  // limit, one busy judge would speak for everybody.
  added: Map<(Text, Class), Int>,
  limit: F64,
}

pub Answers is Bytes

pub fn Answers.new(class_count: Size, limit: F64) -> Answers {
  Answers { by_class: List.filled(class_count, Evidence {}), added: Map(), limit }
}

// Counts the labels of an item that's closing with a known answer.
pub fn Answers.count(edit self, labels: Labels, truth: Class, is_test: Bool) {
  edit evidence = @by_class[truth]
  for judge, label in labels {
    edit added = @added.get_or_insert((judge, truth), 0)
    if F64(added) >= @limit { continue }
    added += 1
    evidence.labels += 1
    if is_test { evidence.sampled += 1 }
    if is_test and label == truth { evidence.sampled_right += 1 }
  }
}

// Most labels on test items were wrong, so those were probably picked for being hard.
pub fn Answers.are_tests_tricky(self) -> Bool {
  @by_class.sum(evidence => evidence.sampled - 2 * evidence.sampled_right) > 0
}
