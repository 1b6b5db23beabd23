// Compares the package with a slow, plain model that keeps every closed item, and works out each
// number from that history whenever it's asked.

import credence { Estimate, Options, Panel, Status, Verdict }
import random

// There are few of each, so that steps often meet.
type Photo = first | second | third
type Judge = ann | bob | cy | dee
type Animal = fox | dog | cat

type Step =
  | open(Photo)
  | open_test(Photo, Animal)
  | label(Photo, Judge, Animal)
  | answer(Photo, Animal)
  | close(Photo)
  | close_confident

const starting_accuracy = 0.6
const starting_weight = 2

data Vote { judge: Judge, label: Animal }

// `chances` are those that the item had after its latest label. `earlier_items` says how many items
// each judge had before it first credited them.
data Open {
  photo: Photo,
  test_answer: Animal?,
  votes: List<Vote> = [],
  earlier_items: Map<Judge, Int> = Map(),
  chances: List<F64> = [],
}

data Closed {
  votes: List<Vote>,
  earlier_items: Map<Judge, Int>,
  chances: List<F64>,
  is_known: Bool,
  is_test: Bool,
}

data Model {
  options: Options,
  open: List<Open> = [],
  closed: List<Closed> = [],

  // How many items `close_confident` has closed, so that a test can tell that it had work to do.
  swept: Int = 0,
}

// The tables keep each chance to the nearest 2^-20.
fn rounded(chances: [F64]) -> List<F64> {
  chances.map(chance => chance.ldexp(20).round().ldexp(-20))
}

// An open item teaches what it would have if it had closed at its latest label.
fn Model.lessons(self) -> List<Closed> {
  waiting = @open.filter(item => item.test_answer is none).map(item => Closed {
    votes: item.votes,
    earlier_items: item.earlier_items,
    chances: item.chances,
    is_known: false,
    is_test: false,
  })

  (@closed + waiting).filter(item => item.is_known or item.votes.size > 1)
}

// An item is weighed by what all the others teach.
fn Model.without(self, photo: Photo) -> Model {
  Model { ..self, open: @open.filter(item => item.photo != photo) }
}

fn Model.count(self, judge: Judge, truth: Animal, label: Animal) -> F64 {
  @lessons()
    .filter(item => item.votes.has(Vote { judge, label }))
    .sum(item => item.chances[Int(truth)])
}

fn Model.seen(self, judge: Judge, truth: Animal) -> F64 {
  Animal.all.sum(label => @count(judge, truth, label))
}

fn Model.items_of(self, judge: Judge) -> Int {
  @lessons().count(item => item.votes.any(vote => vote.judge == judge))
}

// Says how many items each judge had before this one first credited them. The model is without it.
fn Model.earlier_items(self, item: Open) -> Map<Judge, Int> {
  Map.of(
    item.votes,
    vote => (vote.judge, item.earlier_items.get(vote.judge) else @items_of(vote.judge)),
  )
}

fn is_newcomer(items: Int) -> Bool { items < 2 * starting_weight * Animal.all.size }

// How far the crowd is believed. Each judge joins it with their first item.
fn Model.belief(self) -> F64 {
  judges = F64(@lessons().sum(item => item.earlier_items.count((_, items) => items == 0)))
  judges / (judges + 100.0)
}

// Returns the chance that the crowd gives each label to an item of this class.
fn Model.crowd(self, truth: Animal) -> List<F64> {
  var counts = [[0.0; 3]; 3]
  for item in @lessons() {
    for vote in item.votes.filter(vote => is_newcomer(item.earlier_items[vote.judge])) {
      for class, chance in item.chances { counts[class][Int(vote.label)] += chance }
    }
  }

  weight = F64(starting_weight)
  labels = counts.sum(row => row.sum())
  right = Animal.all.sum(class => counts[Int(class)][Int(class)])
  overall = (right + 3.0 * weight * starting_accuracy) / (labels + 3.0 * weight)

  row = counts[Int(truth)]
  pull = 16.0 * weight + labels / 3.0 / 4.0
  learned = (row[Int(truth)] + pull * overall) / (row.sum() + pull)
  accuracy = @belief() * learned + (1.0 - @belief()) * starting_accuracy
  mistakes = Animal.all.map(label => {
    if label == truth { 0.0 } else { row[Int(label)] + 4.0 * weight / 2.0 / 2.0 }
  })

  Animal.all.map(label => {
    if label == truth { accuracy } else { (1.0 - accuracy) * mistakes[Int(label)] / mistakes.sum() }
  })
}

fn Model.chances(self, votes: [Vote]) -> List<F64> {
  made_up = F64(starting_weight) * (8.0 * @belief() + 1.0 - @belief())
  weights = Animal.all.map(truth => {
    var weight = F64(starting_weight)
      + @lessons().filter(item => not item.is_test).sum(item => item.chances[Int(truth)])

    crowd = @crowd(truth)
    for vote in votes {
      share = crowd[Int(vote.label)]
      weight *= (@count(vote.judge, truth, vote.label) + made_up * share)
        / (@seen(vote.judge, truth) + made_up)
    }

    weight
  })

  weights.map(weight => weight / weights.sum())
}

fn Model.is_sure(self, votes: [Vote]) -> Bool {
  votes.size >= @options.min_judges and @chances(votes).any(chance => chance >= @options.confidence)
}

fn Model.is_ready(self, item: Open) -> Bool { @without(item.photo).is_sure(item.votes) }

// Rounding may break a tie either way, so any class that's as likely as the best will do.
fn Model.check_estimate(self, votes: [Vote], estimate: Estimate) {
  chances = @chances(votes)
  class = Animal.from_name(estimate.class) else panic("it isn't a class")
  expect estimate.judges == votes.size
  expect estimate.confidence.is_near(chances[Int(class)], 1e-9)
  expect chances.all(chance => chance <= estimate.confidence + 1e-9)
}

fn Model.close(edit self, at: Size, answer: Animal?, verdict: Verdict) {
  item = @open.remove(at)
  expect verdict.item == item.photo.name
  @check_estimate(item.votes, verdict.estimate)

  known = answer else item.test_answer
  var chances = rounded(@chances(item.votes))
  if known is some(truth) {
    expect verdict.outcome == :known(truth.name)
    chances = Animal.all.map(class => if class == truth { 1.0 } else { 0.0 })
  } else if @is_sure(item.votes) {
    expect verdict.outcome == :confident(verdict.estimate.class)
  } else {
    expect verdict.outcome == :unresolved
  }

  is_test = item.test_answer is not none
  earlier_items = @earlier_items(item)
  @closed.push(Closed {
    votes: item.votes,
    earlier_items,
    chances,
    is_known: known is not none,
    is_test,
  })
}

fn Model.label(edit self, at: Size, vote: Vote, status: Status) {
  edit votes = @open[at].votes
  if votes.find_where(earlier => earlier.judge == vote.judge) is some(place) {
    votes[place] = vote
  } else {
    votes.push(vote)
  }

  others = @without(@open[at].photo)
  @open[at].chances = rounded(others.chances(@open[at].votes))
  if @open[at].test_answer is none and @open[at].votes.size > 1 {
    @open[at].earlier_items = others.earlier_items(@open[at])
  }

  item = @open[at]
  is_done = others.is_sure(item.votes) or item.votes.size == @options.max_judges
  expect (status is :test_item) == (item.test_answer is not none)
  match status {
    :test_item => {}
    :needs_opinion(estimate) => {
      expect not is_done
      others.check_estimate(item.votes, estimate)
    }
    :closed(verdict) => {
      expect is_done
      @close(at, none, verdict)
    }
  }
}

fn Model.find(self, photo: Photo) -> Size? { @open.find_where(item => item.photo == photo) }

fn Model.start(edit self, edit panel: Panel, photo: Photo, test_answer: Animal?) {
  if @find(photo) is not none {
    expect panel.open(photo.name, test_answer?.name) fails :already_open(_)
    return
  }

  panel.open(photo.name, test_answer?.name)
  @open.push(Open { photo, test_answer })
}

// Each verdict has to be due when it's given, after those before it, and none may be left to give.
fn Model.close_confident(edit self, verdicts: [Verdict]) {
  for verdict in verdicts {
    at = @open.find_where(item => item.photo.name == verdict.item) else panic("it wasn't open")
    expect verdict.outcome is :confident(_)
    @close(at, none, verdict)
    @swept += 1
  }

  expect @open.all(item => item.test_answer is not none or not @is_ready(item))
}

// Takes a step in both the model and the panel.
fn Model.follow(edit self, edit panel: Panel, step: Step) {
  match step {
    :open(photo) => @start(edit panel, photo, none)
    :open_test(photo, answer) => @start(edit panel, photo, answer)
    :label(photo, judge, label) => if @find(photo) is some(at) {
      @label(at, Vote { judge, label }, panel.label(photo.name, judge.name, label.name))
    } else {
      expect panel.label(photo.name, judge.name, label.name) fails :not_open(_)
    }
    :answer(photo, answer) => if @find(photo) is some(at) {
      @close(at, answer, panel.answer(photo.name, answer.name))
    } else {
      expect panel.answer(photo.name, answer.name) fails :not_open(_)
    }
    :close(photo) => if @find(photo) is some(at) {
      @close(at, none, panel.close(photo.name))
    } else {
      expect panel.close(photo.name) fails :not_open(_)
    }
    :close_confident => @close_confident(panel.close_confident())
  }
}

fn Model.check_doubts(self, panel: Panel) {
  expect panel.open_items().sorted() == @open.map(item => "{item.photo.name}").sorted()
  doubtful = @open.filter(item => item.test_answer is none and not @is_ready(item))
  doubts = panel.doubts()
  expect doubts.size == doubtful.size
  expect every at in 1..doubts.size {
    (doubts[at - 1].estimate.confidence, doubts[at - 1].item)
      < (doubts[at].estimate.confidence, doubts[at].item)
  }

  for item in doubtful {
    doubt = doubts.first_where(doubt => doubt.item == item.photo.name) else panic("it's left out")
    @without(item.photo).check_estimate(item.votes, doubt.estimate)
    expect doubt.labeled_by == item.votes.map(vote => "{vote.judge.name}")
  }
}

fn Model.check_judge(self, panel: Panel, judge: Judge) {
  items = @items_of(judge)
  reliability = panel.reliability(judge.name)
  expect (reliability is none) == (items == 0)
  if reliability is some(found) {
    right = Animal.all.sum(class => @count(judge, class, class))
    expect found.items == items and found.accuracy.is_near(right / F64(items), 1e-9)
  }

  confusions = panel.confusions(judge.name)
  expect every at in 1..confusions.size { confusions[at - 1].items >= confusions[at].items }
  for truth in Animal.all {
    for label in Animal.all {
      count = if truth == label { 0.0 } else { @count(judge, truth, label) }
      listed = confusions.filter(each => each.truth == truth.name and each.label == label.name)
      expect listed.size == if count > 0.0 { 1 } else { 0 }
      expect listed.all(each => each.items.is_near(count, 1e-9))
      expect listed.all(each => each.rate.is_near(count / @seen(judge, truth), 1e-9))
    }
  }
}

fn Model.check_ranking(self, panel: Panel) {
  ranked = panel.reliabilities()
  expect ranked.size == Judge.all.count(judge => @items_of(judge) > 0)
  expect ranked.all(each => panel.reliability(each.judge) == each)
  expect every at in 1..ranked.size {
    (-ranked[at - 1].accuracy, ranked[at - 1].judge) < (-ranked[at].accuracy, ranked[at].judge)
  }
}

fn Model.check_agreement(self, panel: Panel) {
  pairs = @lessons()
    .filter(item => item.votes.size > 1)
    .map(item => (item.votes[0].label, item.votes[1].label))

  if Set.of(pairs.flat_map(((a, b)) => [a, b])).size < 2 {
    expect panel.agreement() is none
    return
  }

  observed = F64(pairs.count(((a, b)) => a == b)) / F64(pairs.size)
  by_chance = F64(pairs.sum(one => pairs.count(other => one.0 == other.1))) / F64(pairs.size.pow(2))
  found = panel.agreement() else panic("there should be a measure")
  expect found.items == pairs.size
  expect found.observed.is_near(observed, 1e-9) and found.by_chance.is_near(by_chance, 1e-9)
  expect found.kappa.is_near((observed - by_chance) / (1.0 - by_chance), 1e-9)
}

// Checks all that the panel reports.
fn Model.check(self, panel: Panel) {
  @check_doubts(panel)
  for judge in Judge.all { @check_judge(panel, judge) }
  @check_ranking(panel)
  @check_agreement(panel)
}

fn compare(steps: [Step], is_careful: Bool, has_limit: Bool) -> Model {
  // The threshold is an odd number so that no chance lands on it, where rounding would decide.
  options = Options {
    confidence: 0.7777713,
    min_judges: if is_careful { 3 } else { 1 },
    max_judges: if has_limit { 3 } else { none },
    starting_accuracy,
    starting_weight,
  }

  var panel = Panel.new(["fox", "dog", "cat"], options), model = Model { options }
  for step in steps {
    model.follow(edit panel, step)
    model.check(panel)
  }

  model.follow(edit panel, :close_confident)
  model.check(panel)
  model
}

test "it agrees with the model" (steps: List<Step>, is_careful: Bool, has_limit: Bool) {
  _ = compare(steps, is_careful, has_limit)
}

// Generated runs are short, and mostly close items before they have many labels.
test "it agrees with the model on long runs that are mostly labels" {
  var rng = random.new(each(0..5)), steps = List<Step>()
  for _ in 0..300 {
    photo = Photo.all[rng.below(3)]
    animal = Animal.all[if rng.chance(0.7) { Int(photo) } else { rng.below(3) }]
    steps.push(match rng.below(22) {
      0 => :open_test(photo, animal)
      1 => :answer(photo, animal)
      2 => :close(photo)
      3..=7 => :open(photo)
      8 | 9 => :close_confident
      else => :label(photo, Judge.all[rng.below(4)], animal)
    })
  }

  model = compare(steps, each(false, true), each(false, true))
  expect model.closed.count(item => not item.is_known and item.votes.size > 1) >= 5
  expect model.closed.any(item => item.earlier_items.any((_, items) => not is_newcomer(items)))
}

// In the runs above, an item seldom waits long enough for its judges to earn trust elsewhere.
test "it agrees with the model when items wait, and close_confident closes them along the way" {
  var rng = random.new(each(0..5)), steps = List<Step>()
  for judge in Judge.all {
    // The judge is a stranger on two items, and then does well on some test items.
    for photo in [Photo.first, :second] {
      animal = Animal.all[rng.below(3)]
      steps.extend([:open(photo), :label(photo, judge, animal)])
      if rng.chance(0.5) { steps.push(:label(photo, :dee, Animal.all[rng.below(3)])) }
    }

    for n in 0..24 {
      animal = Animal.all[n % 3]
      steps.extend([:open_test(:third, animal), :label(:third, judge, animal), :close(:third)])
      if rng.chance(0.3) { steps.push(:close_confident) }
    }
  }

  expect compare(steps, false, each(false, true)).swept >= 3
}
