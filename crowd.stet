// The counts of what the judges have done as a whole. prior.stet works out from them what to expect
// of any one judge.

import bytes { Bytes }
import ./answers { Answers }
import ./confusion { Cell, Change, Class, Table, count_for }
import ./experience { Labels, Lesson }
import ./options { Options }

// Only this much of a judge's work counts toward the crowd, or else a few busy experts would make
// every stranger seem expert. It's in items of each class, as a multiple of `starting_weight`, and
// was chosen by simulation.
const newcomer_weight = 2.0

pub type Crowd {
  pub readonly starting_accuracy: F64,
  pub readonly starting_weight: F64,

  // A judge is a newcomer until they have this many items.
  pub readonly newcomer_limit: F64,

  judges: Int,

  // The labels that they gave as newcomers.
  table: Table,

  // The shares of each class that got the right label. The table has them too, but scattered.
  right: List<Int>,

  // How many of the table's labels are on items with known answers, and how many of those are
  // right. Taking these from the table leaves what the other items show.
  pub readonly known_labels: Int = 0,
  pub readonly known_right: Int = 0,

  // This counts known answers again, but not the same labels. It takes some from judges who are no
  // longer newcomers, so that late test items still teach, and has its own limit for each class.
  pub readonly answers: Answers,
}

pub Crowd is Bytes

pub fn Crowd.new(class_count: Size, options: Options) -> Crowd {
  claim every cell: CrowdCell { result.value(cell) == 0 }

  Crowd {
    starting_accuracy: options.starting_accuracy,
    starting_weight: F64(options.starting_weight),
    newcomer_limit: newcomer_weight * F64(options.starting_weight) * F64(class_count),
    judges: 0,
    table: Table.new(class_count),
    right: List.filled(class_count, 0),
    answers: Answers.new(class_count, newcomer_weight * F64(options.starting_weight)),
  }
}

// Counts the labels that an item has from newcomers, or withdraws them.
pub fn Crowd.count(edit self, change: Change, labels: Labels, lesson: Lesson) {
  claim every cell: CrowdCell {
    @value(cell)
      == (old self).value(cell) + change.sign * cell.gain(labels, lesson, @newcomer_limit)
  }

  for at, place in lesson.places {
    if not @is_newcomer(place) { continue }
    label = labels.value_at(at)
    @table.count(change, label, lesson.shares)
    @right[label] += change.sign * lesson.shares[label]
    if place == 0 { @judges += change.sign }
  }
}

// Adds an item that's closing with a known answer to both counts of those. It's already in the
// table.
pub fn Crowd.count_answer(edit self, labels: Labels, lesson: Lesson, truth: Class, is_test: Bool) {
  for at, place in lesson.places {
    if not @is_newcomer(place) { continue }
    @known_labels += 1
    if labels.value_at(at) == truth { @known_right += 1 }
  }

  @answers.count(labels, truth, is_test)
}

pub fn Crowd.class_count(self) -> Size { @right.size }

fn Crowd.is_newcomer(self, place: Int) -> Bool { F64(place) < @newcomer_limit }

// The crowd's counts without the item that's being weighed, which mustn't vouch for itself.
pub type Others { pub readonly crowd: read Crowd, own: Own }

// What one item has added to the crowd: some judges, and its shares once for each of some labels.
data Own { judges: Int = 0, shares: [Int] = [], labels: Int = 0, by_label: List<Int> = [] }

// Pass the item's lesson if it's counted now.
pub fn Crowd.without(self, labels: Labels, leaving_out: Lesson?) -> Others {
  lesson = leaving_out else return Others { crowd: self, own: Own {} }
  var by_label = List.filled(@right.size, 0)
  for at, place in lesson.places {
    if @is_newcomer(place) { by_label[labels.value_at(at)] += 1 }
  }

  judges = lesson.places.count(place => place == 0)
  own = Own { judges, shares: lesson.shares, labels: by_label.sum(), by_label }
  Others { crowd: self, own }
}

pub fn Others.judges(self) -> Int { @crowd.judges - @own.judges }

// The shares that some labels were given for, and those of them that got the right label.
pub data Marks { seen: Int = 0, right: Int = 0 }

pub fn Others.marks(self, truth: Class) -> Marks {
  Marks {
    seen: @crowd.table.seen[truth] - @own.seen(truth),
    right: @crowd.right[truth] - @own.count(truth, truth),
  }
}

pub fn Others.all_marks(self) -> Marks {
  var all = Marks {}
  for truth in 0..@crowd.class_count() {
    marks = @marks(truth)
    all.seen += marks.seen
    all.right += marks.right
  }

  all
}

// Calls `visit` with each class, and the shares of it that got this label.
pub fn Others.visit_labeled(self, label: Class, visit: fn(Class, Int)) {
  given = @crowd.table.seen_by_label.get(label)
  for truth in 0..@crowd.class_count() {
    visit(truth, if given is some(known) { known[truth] - @own.count(truth, label) } else { 0 })
  }
}

fn Own.seen(self, truth: Class) -> Int {
  if @labels == 0 { 0 } else { @labels * @shares[truth] }
}

fn Own.count(self, truth: Class, label: Class) -> Int {
  if @labels == 0 { 0 } else { @by_label[label] * @shares[truth] }
}

// The claims are written in these terms, which the running code doesn't use.

// Names one of the crowd's counts.
pub spec type CrowdCell = judges | in_table(Cell) | right(Class)

pub spec fn Crowd.value(self, cell: CrowdCell) -> Int {
  match cell {
    :judges => @judges
    :in_table(inner) => @table.value(inner)
    :right(class) => count_for(@right, class)
  }
}

// What an item adds to this count, through those of its judges who had fewer than `limit` items.
pub spec fn CrowdCell.gain(self, labels: Labels, lesson: Lesson, limit: F64) -> Int {
  range_list(0, lesson.places.size).sum(at => @gain_from(at, labels, lesson, limit))
}

spec fn CrowdCell.gain_from(self, at: Int, labels: Labels, lesson: Lesson, limit: F64) -> Int {
  place = lesson.places.get(at) else return 0
  if at >= labels.size or not (F64(place) < limit) { return 0 }
  label = labels.value_at(at)
  match self {
    :judges => if place == 0 { 1 } else { 0 }
    :in_table(cell) => cell.gain(label, lesson.shares)
    :right(class) => if class == label { count_for(lesson.shares, class) } else { 0 }
  }
}
