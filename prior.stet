// The made-up items that every judge starts with, so that a few real ones can't make a judge seem
// perfect or worthless. They're labeled as the crowd would label them, and stand in for whatever a
// judge's own table doesn't show yet, which in a large crowd is nearly everything.
//
// An item's class is only inferred, so one plain table for everybody could explain the labels in
// many ways: that a rare class is usually mistaken for a common one, say, or that only one of two
// lookalikes is ever mistaken. It would settle on whichever the first items suggest. So each
// class's accuracy is held near that of all classes, and only where the mistakes go is learned
// freely. Known answers leave no such room, so they loosen that hold.
//
// But people choose which items to answer, and may choose just those that the crowd gets wrong.
// Two classes fit the labels equally well if they're swapped, so a crowd that once counted as worse
// than guessing would have its verdicts reversed for good. So its accuracy has two floors.

import ./confusion { Class, in_items, unseen_share }
import ./crowd { Crowd, Marks, Others }

// These were chosen by simulation. Each `_weight` is in items of each class, as a multiple of
// `starting_weight`.

// What a very large crowd is worth in each judge's table. With less, luck passes for skill.
const crowd_weight = 8.0

// A crowd of this many judges counts for half of that, and its accuracy is believed halfway. A few
// judges say little about each other, and their own tables soon say more.
const halfway_judges = 100.0

// What the accuracy over all classes is worth in that of one. It's also worth a share of an average
// class's labels, or else the labels that a common class loses would swamp a rare one. That
// share shrinks once the class has more labels with known answers than the weight.
const overall_weight = 16.0
const overall_share = 0.25

// What it's worth to assume that there's no favorite mistake. It's divided by the number of wrong
// labels, since the more there are, the further out that assumption can be.
const evenness_weight = 4.0

// The floors are never over these accuracies. The items with no known answer flatter judges who
// are fooled together, so they aren't trusted any further.
const most_given_back = 0.7
const most_borne_out = 0.65

pub type Prior {
  // How many made-up items there are of each class.
  pub readonly items: F64,
  others: read Others,
  rows: List<Row>,

  // The crowd is taken to have made each mistake this many more times than it has.
  each_mistake: F64,
}

// How many of a class's made-up items get the right label, and how many get a wrong one for each
// time that the crowd has made that mistake. No wrong label gets fewer than `least`.
data Row { right: F64, per_mistake: F64, least: F64, settled: F64 }

// What the crowd's labels show about one class. `settled` says how far known answers have settled
// its accuracy, from 0 to 1.
data Finding { marks: Marks, accuracy: Split, settled: F64 }

pub fn Prior.new(others: Others) -> Prior {
  crowd = others.crowd
  all = others.all_marks()
  var findings = learn_classes(others, all), excused = 0.0
  if crowd.answers.by_class.any(evidence => evidence.labels != 0) {
    believe_sample(crowd, edit findings)
    excused = excused_share(crowd, findings, all)
  }

  judges = F64(others.judges())
  belief = judges / (judges + halfway_judges)
  items = crowd.starting_weight * (1.0 + belief * (crowd_weight - 1.0))
  wrong_labels = F64(findings.size) - 1.0
  even_mistakes = evenness_weight * crowd.starting_weight / wrong_labels
  rows = findings.map(finding => {
    split = starting_split(crowd).toward(finding.accuracy.toward(perfect, excused), belief)
    mistakes = in_items(finding.marks.seen - finding.marks.right)
    Row {
      right: items * split.right,
      per_mistake: items * split.wrong / (mistakes + even_mistakes),
      least: items * split.wrong * unseen_share(mistakes, findings.size),
      settled: finding.settled,
    }
  })

  Prior { items, others, rows, each_mistake: even_mistakes / wrong_labels }
}

// Sets `counts` to how many of the made-up items of each class get this label.
pub fn Prior.count(self, label: Class, edit counts: [F64]) {
  @others.visit_labeled(label, (truth, shares) => {
    row = @rows[truth]
    counts[truth] = max(row.per_mistake * (in_items(shares) + @each_mistake), row.least)
  })

  counts[label] = @rows[label].right
}

// Returns how many of the made-up items of this class may get this label, on the guess that a
// mistake goes both ways. It's as many as the label's own class gets wrong, unless known answers
// show that this class is easier.
pub fn Prior.most_mirrored(self, truth: Class, label: Class) -> F64 {
  @mistakes(label) - @rows[truth].settled * max(@mistakes(label) - @mistakes(truth), 0.0)
}

// Returns how many of the made-up items of this class get a wrong label.
fn Prior.mistakes(self, truth: Class) -> F64 { @items - @rows[truth].right }

// Learns the crowd's accuracy on each class, and holds it near its accuracy on all of them.
fn learn_classes(others: Others, all: Marks) -> List<Finding> {
  crowd = others.crowd
  overall = accuracy_from(crowd, in_items(all.right), in_items(all.seen))
  least_pull = overall_pull(crowd)
  more_pull = overall_share * in_items(all.seen) / F64(crowd.class_count())
  List.filled_by(crowd.class_count(), truth => {
    marks = others.marks(truth)
    known = F64(crowd.answers.by_class[truth].labels)
    settled = if known > least_pull { 1.0 - least_pull / known } else { 0.0 }
    pull = least_pull + (1.0 - settled) * more_pull
    accuracy = overall.updated(pull, in_items(marks.right), in_items(marks.seen))
    Finding { marks, accuracy, settled }
  })
}

// A sample that shows a class to be harder is believed. One that shows it to be easier isn't, since
// people tend to pick clear examples for their tests.
fn believe_sample(crowd: Crowd, edit findings: [Finding]) {
  if crowd.answers.are_tests_tricky() { return }
  for truth, edit finding in findings {
    evidence = crowd.answers.by_class[truth]
    (right, seen) = (F64(evidence.sampled_right), F64(evidence.sampled))
    if right < finding.accuracy.right * seen {
      finding.accuracy = finding.accuracy.updated(overall_pull(crowd), right, seen)
    }
  }
}

// Returns the share of each class's mistakes to leave out, so that known answers don't make the
// whole crowd seem far worse than it is on the other items. It's the least that meets both floors.
fn excused_share(crowd: Crowd, findings: [Finding], all: Marks) -> F64 {
  // The crowd's accuracy on the average class, and on the average label.
  classes = F64(findings.size)
  var by_class = 0.0, by_label = 0.0
  for finding in findings {
    by_class += finding.accuracy.right / classes
    by_label += finding.accuracy.right * (in_items(finding.marks.seen) + 1.0)
      / (in_items(all.seen) + classes)
  }

  // The labels on items with no known answer.
  right = in_items(all.right) - F64(crowd.known_right)
  seen = in_items(all.seen) - F64(crowd.known_labels)
  max(
    share_to_reach(given_back(crowd, by_class, right, seen), by_class),
    share_to_reach(borne_out(crowd, right, seen), by_label),
  )
}

// The floor for the average class. Known answers may take half of its lead over guessing. The
// further they go past that, the less typical they must be, and the more is given back. Tricky test
// items take nothing, or else they could teach that each class is usually called its lookalike.
fn given_back(crowd: Crowd, by_class: F64, right: F64, seen: F64) -> F64 {
  guessing = 1.0 / F64(crowd.class_count())
  kept = if crowd.answers.are_tests_tricky() { 0.0 } else { max(by_class - guessing, 0.0) }
  accuracy_from(crowd, right, seen).right.clamp(guessing, most_given_back) - kept
}

// The floor for the average label. Known answers can't take what the other items have borne out.
// If the crowd were held to less than that, its agreement would be put down to shared mistakes, and
// classes would trade places.
fn borne_out(crowd: Crowd, right: F64, seen: F64) -> F64 {
  min(right / (seen + overall_pull(crowd)), most_borne_out)
}

// Returns the share of the mistakes that has to be left out for an accuracy to reach its floor.
fn share_to_reach(floor: F64, accuracy: F64) -> F64 {
  if accuracy < floor { (floor - accuracy) / (1.0 - accuracy) } else { 0.0 }
}

fn overall_pull(crowd: Crowd) -> F64 { overall_weight * crowd.starting_weight }

fn starting_split(crowd: Crowd) -> Split {
  Split { right: crowd.starting_accuracy, wrong: 1.0 - crowd.starting_accuracy }
}

// The accuracy over all classes that these labels show, on top of the starting assumption.
fn accuracy_from(crowd: Crowd, right: F64, seen: F64) -> Split {
  starting_split(crowd).updated(crowd.starting_weight * F64(crowd.class_count()), right, seen)
}

// The chances of a right label and of a wrong one. Both are kept, since 1 - right could round to 0.
data Split { right: F64, wrong: F64 }

const perfect = Split { right: 1.0, wrong: 0.0 }

// Takes this split to be worth `weight` items, and adds items that were really seen.
fn Split.updated(self, weight: F64, right: F64, seen: F64) -> Split {
  per_item = 1.0 / (seen + weight)
  Split {
    right: (right + weight * @right) * per_item,
    wrong: (seen - right + weight * @wrong) * per_item,
  }
}

fn Split.toward(self, other: Split, share: F64) -> Split {
  Split {
    right: @right + share * (other.right - @right),
    wrong: @wrong + share * (other.wrong - @wrong),
  }
}
