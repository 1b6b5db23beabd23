// What the judges are like as a whole. It stands in for whatever a judge's own table doesn't show
// yet, which in a large crowd is nearly everything.
//
// An item's class is only inferred, so one plain table for everybody could explain the labels in
// many ways: that a rare class is usually mistaken for a common one, say, or that only one of two
// lookalikes is ever mistaken. It would settle on whichever the first items suggest. So each
// class's accuracy is held near that of all classes, and only where the mistakes go is learned
// freely. Known answers leave no such room, so they loosen that hold.
//
// But people choose which items to answer, and may choose just those that the crowd gets wrong.
// Two classes fit the labels equally well if they're swapped, so a crowd that once counted as worse
// than guessing would have its verdicts reversed for good.

import bytes { Bytes }
import ./answers { Answers }
import ./confusion { Cell, Change, Class, Table, in_items, share_of, unseen_share }
import ./experience { Labels, Lesson }
import ./options { Options }

// These were chosen by simulation. Each `_weight` is in items of each class, as a multiple of
// `starting_weight`.

// What a very large crowd is worth in each judge's table. With less, luck passes for skill.
const crowd_weight = 8.0

// A crowd of this many judges counts for half of that, and its accuracy is believed halfway. A few
// judges say little about each other, and their own tables soon say more.
const halfway_judges = 100.0

// Only this much of a judge's work counts toward the crowd, or else a few busy experts would make
// every stranger seem expert.
const newcomer_weight = 2.0

// What the accuracy over all classes is worth in that of one. It's also worth a share of an average
// class's labels, or else the labels that a common class loses would swamp a rare one. That
// share shrinks once the class has more labels with known answers than the weight.
const overall_weight = 16.0
const overall_share = 0.25

// What it's worth to assume that there's no favorite mistake. It's divided by the number of wrong
// labels, since the more there are, the further out that assumption can be.
const evenness_weight = 4.0

// The crowd is never lifted over these accuracies against what known answers show. The other items
// flatter judges who are fooled together, so they aren't trusted any further.
const most_given_back = 0.7
const most_borne_out = 0.65

pub type Crowd {
  starting_accuracy: F64,
  starting_weight: F64,

  // A judge is a newcomer until they have this many items.
  pub readonly newcomer_limit: F64,

  judges: Int,

  // The labels that they gave as newcomers.
  table: Table,

  // The shares of each class that got the right label. The table has them too, but scattered.
  right: List<Int>,

  // How many of the table's labels are on items with known answers, and how many of those are
  // right.
  known_labels: Int = 0,
  known_right: Int = 0,

  answers: Answers,
}

pub Crowd is Bytes

pub fn Crowd.new(class_count: Size, options: Options) -> Crowd {
  claim every cell: CrowdCell { result.value(cell) == 0 }

  Crowd {
    starting_accuracy: options.starting_accuracy,
    starting_weight: F64(options.starting_weight),
    newcomer_limit: newcomer_weight * F64(options.starting_weight) * F64(class_count),
    judges: 0,
    table: Table.new(class_count),
    right: List.filled(class_count, 0),
    answers: Answers.new(class_count, newcomer_weight * F64(options.starting_weight)),
  }
}

// Counts the labels that an item has from newcomers, or withdraws them.
pub fn Crowd.count(edit self, change: Change, labels: Labels, lesson: Lesson) {
  claim every cell: CrowdCell {
    @value(cell)
      == (old self).value(cell) + change.sign * cell.gain(labels, lesson, @newcomer_limit)
  }

  for at, earlier_items in lesson.earlier_items {
    if not @is_newcomer(earlier_items) { continue }
    label = labels.value_at(at)
    @table.count(change, label, lesson.shares)
    @right[label] += change.sign * lesson.shares[label]
    if earlier_items == 0 { @judges += change.sign }
  }
}

// Counts the labels of an item that's closing with a known answer, as `Answers.count` does.
pub fn Crowd.count_answer(edit self, labels: Labels, lesson: Lesson, truth: Class, is_test: Bool) {
  for at, earlier_items in lesson.earlier_items {
    if not @is_newcomer(earlier_items) { continue }
    @known_labels += 1
    if labels.value_at(at) == truth { @known_right += 1 }
  }

  @answers.count(labels, truth, is_test)
}

fn Crowd.is_newcomer(self, items: Int) -> Bool { F64(items) < @newcomer_limit }

// What one item has added to the crowd: some judges, and its shares once for each of some labels.
data Own { judges: Int = 0, shares: [Int] = [], labels: Int = 0, by_label: List<Int> = [] }

fn Crowd.own(self, labels: Labels, lesson: Lesson) -> Own {
  from lesson

  var by_label = List.filled(@right.size, 0)
  for at, earlier_items in lesson.earlier_items {
    if @is_newcomer(earlier_items) { by_label[labels.value_at(at)] += 1 }
  }

  judges = lesson.earlier_items.count(items => items == 0)
  Own { judges, shares: lesson.shares, labels: by_label.sum(), by_label }
}

fn Own.seen(self, truth: Class) -> Int {
  if @labels == 0 { 0 } else { @labels * @shares[truth] }
}

fn Own.count(self, truth: Class, label: Class) -> Int {
  if @labels == 0 { 0 } else { @by_label[label] * @shares[truth] }
}

// The made-up items of each class that every judge starts with, so that a few real ones can't make
// a judge seem perfect or worthless. They're labeled as the crowd would label them.
pub type Prior {
  pub readonly items: F64,
  table: read Table,
  own: Own,
  rows: List<Row>,

  // The crowd is taken to have made each mistake this many more times than it has.
  each_mistake: F64,
}

// How many of a class's made-up items get the right label, and how many get a wrong one for each
// time that the crowd has made that mistake. No wrong label gets fewer than `least`. `known` says
// how far known answers have settled the class's accuracy, from 0 to 1.
data Row { right: F64, per_mistake: F64, least: F64, known: F64 }

// Returns the prior for weighing an item with these labels, as if its lesson hadn't been counted.
pub fn Crowd.prior(self, labels: Labels, leaving_out: Lesson?) -> Prior {
  own = if leaving_out is some(lesson) { @own(labels, lesson) } else { Own {} }
  classes = F64(@right.size)
  var all_right = 0, all_seen = 0
  for truth, right in @right {
    all_right += right - own.count(truth, truth)
    all_seen += @table.seen[truth] - own.seen(truth)
  }

  start = Split { right: @starting_accuracy, wrong: 1.0 - @starting_accuracy }
  overall = start.updated(@starting_weight * classes, in_items(all_right), in_items(all_seen))
  least_pull = overall_weight * @starting_weight
  more_pull = overall_share * in_items(all_seen) / classes
  judges = F64(@judges - own.judges)
  belief = judges / (judges + halfway_judges)
  items = @starting_weight * (1.0 + belief * (crowd_weight - 1.0))
  even_mistakes = evenness_weight * @starting_weight / (classes - 1.0)

  is_sample_fair = not @answers.are_tests_tricky()
  shown = List.filled_by(@right.size, truth => {
    right = @right[truth] - own.count(truth, truth)
    seen = @table.seen[truth] - own.seen(truth)
    pull = least_pull + (1.0 - @settled(truth)) * more_pull
    learned = overall.updated(pull, in_items(right), in_items(seen))

    // A sample that shows the class to be harder is believed. One that shows it to be easier
    // isn't, since people tend to pick clear examples for their tests.
    evidence = @answers.by_class[truth]
    if is_sample_fair and F64(evidence.right) < learned.right * F64(evidence.sampled) {
      learned.updated(least_pull, F64(evidence.right), F64(evidence.sampled))
    } else {
      learned
    }
  })

  lift = @lift(shown, own, start, in_items(all_right), in_items(all_seen))
  rows = List.filled_by(@right.size, truth => {
    right = @right[truth] - own.count(truth, truth)
    seen = @table.seen[truth] - own.seen(truth)
    split = start.toward(shown[truth].toward(Split { right: 1.0, wrong: 0.0 }, lift), belief)
    mistakes = in_items(seen - right)
    Row {
      right: items * split.right,
      per_mistake: items * split.wrong / (mistakes + even_mistakes),
      least: items * split.wrong * unseen_share(mistakes, @right.size),
      known: @settled(truth),
    }
  })

  Prior { items, table: @table, own, rows, each_mistake: even_mistakes / (classes - 1.0) }
}

// How far known answers have settled the crowd's accuracy on this class, from 0 to 1.
fn Crowd.settled(self, truth: Class) -> F64 {
  (labels, enough) = (F64(@answers.by_class[truth].labels), overall_weight * @starting_weight)
  if labels > enough { 1.0 - enough / labels } else { 0.0 }
}

// Returns the share of each class's mistakes to leave out, so that known answers don't make the
// whole crowd seem far worse than it is on the other items. `shown` is its accuracy on each class,
// and `right` and `seen` count its labels.
fn Crowd.lift(self, shown: [Split], own: Own, start: Split, right: F64, seen: F64) -> F64 {
  if @answers.by_class.all(evidence => evidence.labels == 0) { return 0.0 }
  (other_right, other_seen) = (right - F64(@known_right), seen - F64(@known_labels))
  classes = F64(shown.size)
  var by_class = 0.0, by_label = 0.0
  for truth, split in shown {
    by_class += split.right / classes
    by_label += split.right * (in_items(@table.seen[truth] - own.seen(truth)) + 1.0)
      / (seen + classes)
  }

  // Known answers may take half of the average class's lead over guessing. The further they go past
  // that, the less typical they must be, and the more is given back. Tricky test items take
  // nothing, or else they could teach that each class is usually called its lookalike.
  guessing = 1.0 / classes
  expected = start.updated(@starting_weight * classes, other_right, other_seen).right
  kept = if @answers.are_tests_tricky() { 0.0 } else { max(by_class - guessing, 0.0) }
  given_back = expected.clamp(guessing, most_given_back) - kept

  // They can't take what the other items have borne out. If the crowd were held to less than that,
  // its agreement would be put down to shared mistakes, and classes would trade places.
  borne_out = min(other_right / (other_seen + overall_weight * @starting_weight), most_borne_out)
  max(lift_to(given_back, by_class), lift_to(borne_out, by_label))
}

fn lift_to(least: F64, accuracy: F64) -> F64 {
  if accuracy < least { (least - accuracy) / (1.0 - accuracy) } else { 0.0 }
}

// Returns how many of the made-up items of this class get a wrong label.
fn Prior.mistakes(self, truth: Class) -> F64 { @items - @rows[truth].right }

// Returns how many of the made-up items of this class may get this label, on the guess that a
// mistake goes both ways. It's as many as the label's own class gets wrong, unless known answers
// show that this class is easier.
pub fn Prior.most_mirrored(self, truth: Class, label: Class) -> F64 {
  @mistakes(label) - @rows[truth].known * max(@mistakes(label) - @mistakes(truth), 0.0)
}

// Sets `counts` to how many of the made-up items of each class get this label.
pub fn Prior.count(self, label: Class, edit counts: [F64]) {
  given = @table.seen_by_label.get(label)
  for truth, row in @rows {
    count = if given is some(known) { known[truth] - @own.count(truth, label) } else { 0 }
    counts[truth] = max(row.per_mistake * (in_items(count) + @each_mistake), row.least)
  }

  counts[label] = @rows[label].right
}

// The chances of a right label and of a wrong one. Both are kept, since 1 - right could round to 0.
data Split { right: F64, wrong: F64 }

// Takes this split to be worth `weight` items, and adds items that were really seen.
fn Split.updated(self, weight: F64, right: F64, seen: F64) -> Split {
  per_item = 1.0 / (seen + weight)
  Split {
    right: (right + weight * @right) * per_item,
    wrong: (seen - right + weight * @wrong) * per_item,
  }
}

fn Split.toward(self, other: Split, share: F64) -> Split {
  Split {
    right: @right + share * (other.right - @right),
    wrong: @wrong + share * (other.wrong - @wrong),
  }
}

// The claims are written in these terms, which the running code doesn't use.

// Names one of the crowd's counts.
pub spec type CrowdCell = judges | in_table(Cell) | right(Class)

pub spec fn Crowd.value(self, cell: CrowdCell) -> Int {
  match cell {
    :judges => @judges
    :in_table(inner) => @table.value(inner)
    :right(class) => share_of(@right, class)
  }
}

// What an item adds to this count, through those of its judges who had fewer than `limit` items.
pub spec fn CrowdCell.gain(self, labels: Labels, lesson: Lesson, limit: F64) -> Int {
  range_list(0, lesson.earlier_items.size).sum(at => @gain_from(at, labels, lesson, limit))
}

spec fn CrowdCell.gain_from(self, at: Int, labels: Labels, lesson: Lesson, limit: F64) -> Int {
  earlier_items = lesson.earlier_items.get(at) else return 0
  if at >= labels.size or not (F64(earlier_items) < limit) { return 0 }
  label = labels.value_at(at)
  match self {
    :judges => if earlier_items == 0 { 1 } else { 0 }
    :in_table(cell) => cell.gain(label, lesson.shares)
    :right(class) => if class == label { share_of(lesson.shares, class) } else { 0 }
  }
}
