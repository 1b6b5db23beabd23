// Compares the package with a slow, plain model that keeps every closed item, and works out each
// number from that history whenever it's asked.

import credence { Batch, Estimate, Label, NewLimit, NewOptions, Options, Panel, Status, Verdict }
import random

// Photos, judges and classes are named by their numbers.
type Photo = Size
type Judge = Size
type Class = Size

type Step =
  | open(Photo)
  | open_test(Photo, Class)
  | label(Photo, Judge, Class)
  | label_all(List<Line>)
  | answer(Photo, Class)
  | close(Photo)
  | close_confident
  | restore(NewOptions)

data Line { photo: Photo, judge: Judge, label: Class }

data Setup { classes: Size, judges: Size, options: Options }

data Vote { judge: Judge, label: Class }

// What the others made of a judge who kept naming one class, as of the item's latest count.
data Company { dissent: Int, majority: Int }

// `chances` are those that the item had after its latest label. `places` says how many items each
// judge had before it first credited them. `arrival` is its position in the model's `arrivals`.
data Open {
  photo: Photo,
  test_answer: Class?,
  votes: List<Vote> = [],
  places: Map<Judge, Int> = Map(),
  chances: List<F64> = [],
  company: Map<Judge, Company> = Map(),
  arrival: Size? = none,
  run: Class? = none,
}

data Closed {
  votes: List<Vote>,
  places: Map<Judge, Int>,
  chances: List<F64>,
  company: Map<Judge, Company>,
  is_known: Bool,
  is_test: Bool,
}

data Model {
  setup: Setup,
  open: List<Open> = [],
  closed: List<Frozen<Closed>> = [],

  // The votes on each item, other than a test item, in the order that they got a second judge.
  arrivals: List<List<Vote>> = [],

  // How many items `close_confident` has closed, so that a test can tell that it had work to do.
  swept: Int = 0,
}

// The items that there's something to learn from.
data History { setup: Setup, lessons: List<Frozen<Closed>> }

fn numbers_below(count: Size) -> List<Size> { List.filled_by(count, n => n) }
fn number_in(name: Str) -> Size { name.to_int() else panic("every name is a number") }

// The tables keep each chance to the nearest 2^-20.
fn rounded(chances: [F64]) -> List<F64> {
  chances.map(chance => chance.ldexp(20).round().ldexp(-20))
}

// An open item teaches what it would have if it had closed at its latest label. It's weighed by
// what all the others teach.
fn Model.history(self, without: Photo? = none) -> History {
  waiting = @open
    .filter(item => item.test_answer is none and item.photo != without)
    .map(item => Frozen.of(Closed {
      votes: item.votes,
      places: item.places,
      chances: item.chances,
      company: item.company,
      is_known: false,
      is_test: false,
    }))

  lessons = (@closed + waiting).filter(item => item.is_known or item.votes.size > 1)
  History { setup: @setup, lessons }
}

// Says how many items of each class the judge gave each label, as `[truth][label]`. It leaves out
// the first `skipped` items that they were credited with.
fn History.table_of(self, judge: Judge, skipped: Int = 0) -> List<List<F64>> {
  var counts = List.filled(@setup.classes, List.filled(@setup.classes, 0.0))
  for item in @lessons {
    vote = item.votes.first_where(vote => vote.judge == judge) else continue
    if item.places[judge] < skipped { continue }
    for truth, chance in item.chances { counts[truth][vote.label] += chance }
  }

  counts
}

fn History.items_of(self, judge: Judge) -> Int {
  @lessons.count(item => item.votes.any(vote => vote.judge == judge))
}

// How many of the judge's items have faded. Their last full stretch hasn't, nor any since.
fn History.faded(self, judge: Judge) -> Int {
  stretch = 64 * @setup.classes
  max(@items_of(judge) / stretch - 1, 0) * stretch
}

// Says how many items each judge had before this one first credited them. It isn't in the history.
fn History.places(self, item: Open) -> Map<Judge, Int> {
  Map.of(item.votes, vote => (vote.judge, item.places.get(vote.judge) else @items_of(vote.judge)))
}

fn Setup.is_newcomer(self, items: Int) -> Bool { items < 2 * @options.starting_weight * @classes }

// How far the crowd is believed. Each judge joins it with their first item.
fn History.belief(self) -> F64 {
  judges = F64(@lessons.sum(item => item.places.count((_, items) => items == 0)))
  judges / (judges + 100.0)
}

// The labels on items that are known to be of this class, and whether each is from a fair sample.
// Only each judge's first few count.
fn History.known_labels(self, class: Class) -> List<(Vote, Bool)> {
  var found = List<(Vote, Bool)>(), given = Map<Judge, Int>()
  for item in @lessons {
    if not item.is_known or item.chances[class] < 1.0 { continue }
    for vote in item.votes {
      given.increment(vote.judge)
      if given[vote.judge] > 2 * @setup.options.starting_weight { continue }
      found.push((vote, item.is_test))
    }
  }

  found
}

// How far known answers have settled the crowd's accuracy on this class.
fn History.settled(self, class: Class) -> F64 {
  enough = 16 * @setup.options.starting_weight
  1.0 - F64(enough) / F64(max(@known_labels(class).size, enough))
}

// Returns the share of the crowd's mistakes that's left out, given its accuracy on each class and
// how many labels each has.
fn History.excused_share(self, shown: [F64], labels: [F64]) -> F64 {
  if @lessons.all(item => not item.is_known or item.votes.is_empty()) { return 0.0 }
  var seen = 0.0, right = 0.0
  for item in @lessons.filter(item => not item.is_known) {
    for vote in item.votes {
      if not @setup.is_newcomer(item.places[vote.judge]) { continue }
      seen += item.chances.sum()
      right += item.chances[vote.label]
    }
  }

  (classes, weight) = (F64(@setup.classes), F64(@setup.options.starting_weight))
  expected =
    (right + classes * weight * @setup.options.starting_accuracy) / (seen + classes * weight)
  usual = max(min(expected, 0.7), 1.0 / classes)
  (average, halfway) = (shown.sum() / classes, (usual + 1.0 / classes) / 2.0)
  var mirrored = if average < halfway { min(2.0 * halfway - average, usual) } else { average }
  if @are_tests_tricky() { mirrored = max(average, usual) }

  weighted = numbers_below(@setup.classes).sum(class => shown[class] * (labels[class] + 1.0))
    / (labels.sum() + classes)
  borne_out = max(weighted, min(right / (seen + 16.0 * weight), 0.65))
  1.0 - min((1.0 - mirrored) / (1.0 - average), (1.0 - borne_out) / (1.0 - weighted))
}

// Most of the labels on test items are wrong.
fn History.are_tests_tricky(self) -> Bool {
  marks = numbers_below(@setup.classes).flat_map(class => {
    @known_labels(class).filter(((_, is_fair)) => is_fair).map(((vote, _)) => vote.label == class)
  })

  marks.count(is_right => not is_right) > marks.count(is_right => is_right)
}

// Returns the chance that the crowd gives each label to an item of each class.
fn History.crowd(self) -> List<List<F64>> {
  var counts = List.filled(@setup.classes, List.filled(@setup.classes, 0.0))
  for item in @lessons {
    for vote in item.votes {
      if not @setup.is_newcomer(item.places[vote.judge]) { continue }
      for truth, chance in item.chances { counts[truth][vote.label] += chance }
    }
  }

  all = numbers_below(@setup.classes)
  classes = F64(@setup.classes)
  weight = F64(@setup.options.starting_weight)
  start = @setup.options.starting_accuracy
  belief = @belief()
  labels = counts.sum(row => row.sum())
  right = all.sum(class => counts[class][class])
  overall = (right + classes * weight * start) / (labels + classes * weight)

  are_tricky = @are_tests_tricky()
  shown = all.map(truth => {
    row = counts[truth]
    pull = 16.0 * weight + (1.0 - @settled(truth)) * labels / classes / 4.0
    inferred = (row[truth] + pull * overall) / (row.sum() + pull)
    sample = @known_labels(truth).filter(((_, is_fair)) => is_fair and not are_tricky)
    right_in_sample = F64(sample.count(((vote, _)) => vote.label == truth))
    min(inferred, (right_in_sample + 16.0 * weight * inferred) / (F64(sample.size) + 16.0 * weight))
  })

  excused = @excused_share(shown, counts.map(row => row.sum()))
  all.map(truth => {
    row = counts[truth]
    learned = 1.0 - (1.0 - shown[truth]) * (1.0 - excused)
    accuracy = belief * learned + (1.0 - belief) * start
    mistakes = all.map(label => {
      if label == truth { 0.0 } else { row[label] + 4.0 * weight / (classes - 1.0).powi(2) }
    })

    least = 1.0 / (row.sum() - row[truth] + classes - 1.0)
    all.map(label => {
      if label == truth { return accuracy }
      (1.0 - accuracy) * max(mistakes[label] / mistakes.sum(), least)
    })
  })
}

fn History.has_faded(self, item: Open, judge: Judge) -> Bool {
  item.places.get(judge) is some(earlier) and earlier < @faded(judge)
}

// Takes the chances of one of the item's votes by its judge's whole record, and returns them as the
// judge now is.
fn History.as_of_now(self, item: Open, at: Size, by_record: [F64]) -> List<F64> {
  Vote { judge, label } = item.votes[at]
  faded = @faded(judge)
  if faded == 0 { return copy by_record }

  all = numbers_below(@setup.classes)
  whole = @table_of(judge)
  recent = @table_of(judge, skipped: faded)
  items = @lessons.count(each => each.places.get(judge) is some(n) and n >= faded)
  seen = recent.map(row => row.sum())
  usual = whole.map(row => row.sum() * F64(items) / F64(@items_of(judge)))
  found = recent.map(row => row[label])
  expected = all.map(truth => seen[truth] * by_record[truth])
  new_labels = all.sum(truth => {
    surprise = (found[truth] - expected[truth]).powi(2) - found[truth] * (1.0 - by_record[truth])
    surprise / (found[truth] + expected[truth] + 1.0)
  })

  new_mix =
    all.sum(truth => (seen[truth] - usual[truth]).powi(2) / (seen[truth] + usual[truth] + 1.0))
  both = seen.sum() + usual.sum()
  change =
    new_labels / max(found.sum() + expected.sum(), both / F64(all.size)) - new_mix / both / 2.0

  weight = F64(@setup.options.starting_weight)
  lately = all.map(truth => (found[truth] + weight * by_record[truth]) / (seen[truth] + weight))
  is_better = lately[label] / lately.sum() >= by_record[label] / by_record.sum()
  is_late = item.votes[..at].any(vote => @has_faded(item, vote.judge))
  if @has_faded(item, judge) and is_better { return copy by_record }
  margin = if @has_faded(item, judge) { 0.15 } else if is_late { 0.02 } else { 0.0 }
  share = ((change - margin) / 0.02).clamp(0.0, 1.0)
  all.map(truth => share * lately[truth] + (1.0 - share) * by_record[truth])
}

// The labels and the company of the other items among the judge's latest 64, counting the one
// that's being weighed.
fn History.latest(self, judge: Judge) -> List<(Class, Company?)> {
  oldest = @items_of(judge) + 1 - 64
  @lessons.filter_map(other => {
    vote = try other.votes.first_where(vote => vote.judge == judge)
    if other.places[judge] < oldest { return none }
    (vote.label, other.company.get(judge))
  })
}

// At most one in so many of their other labels differ from this one.
fn History.keeps_naming(self, vote: Vote, one_in: Int) -> Bool {
  latest = @latest(vote.judge)
  latest.size >= 4 and one_in * latest.count(((label, _)) => label != vote.label) <= latest.size
}

// The item isn't in the history.
fn History.company(self, item: Open) -> Map<Judge, Company> {
  steady = item.votes.filter(vote => @keeps_naming(vote, one_in: 8))
  varied = item.votes.filter(vote => not steady.has(vote))
  Map.of(steady.filter(vote => @keeps_naming(vote, one_in: 16)), own => {
    var dissent = 0
    for at, vote in varied {
      follows_dissent = varied[..at].any(earlier => earlier.label != own.label)
      dissent += if vote.label == own.label {
        if follows_dissent { -5 } else { -1 }
      } else {
        if follows_dissent { 5 } else { 2 }
      }
    }

    (own.judge, Company { dissent, majority: varied.size - (steady.size - 1) })
  })
}

fn History.is_stuck(self, vote: Vote) -> Bool {
  found = @latest(vote.judge).filter_map(((_, company)) => company)
  @keeps_naming(vote, one_in: 16)
    and found.sum(each => each.dissent) >= 16
    and found.sum(each => each.majority) >= 16
}

// A run's class starts with at least this multiple of the commonest one's odds.
fn History.chances(self, item: Open, multiple: F64) -> List<F64> {
  weight = F64(@setup.options.starting_weight)
  belief = @belief()
  made_up = weight * (8.0 * belief + 1.0 - belief)
  crowd = @crowd()
  settled = List.filled_by(@setup.classes, class => @settled(class))
  var odds = List.filled_by(@setup.classes, truth => {
    weight + @lessons.sum(each => if each.is_test { 0.0 } else { each.chances[truth] })
  })

  most = odds.max() else panic("there are classes")
  if item.run is some(class) { odds[class] = max(odds[class], 0.1 * most) }

  // A class that a judge is stuck on loses 128 items, as far as it's ahead of all the others.
  usual = copy odds
  if item.run is some(class) { odds[class] = max(odds[class], multiple * most) }
  stuck = item.votes.filter(vote => @is_stuck(vote))
  for class in Set.of(stuck.map(vote => vote.label)) {
    rival = (usual[..class] + usual[class + 1..]).max() else panic("there are other classes")
    odds[class] *= 1.0 - (usual[class] - rival).clamp(0.0, 128.0) / usual[class]
  }

  for at, vote in item.votes {
    if stuck.has(vote) { continue }
    counts = @table_of(vote.judge)
    var by_record = List<F64>()
    for truth, row in counts {
      var assumed = made_up * crowd[truth][vote.label]
      if truth != vote.label {
        mistakes = row.sum() - row[truth]
        assumed = max(assumed, mistakes / (mistakes + F64(@setup.classes - 1)))
        other_way = counts[vote.label][truth] / (counts[vote.label].sum() + made_up)
        (wrong_there, wrong_here) = (1.0 - crowd[vote.label][vote.label], 1.0 - crowd[truth][truth])
        shown = settled[truth] * wrong_here + (1.0 - settled[truth]) * wrong_there
        assumed = max(assumed, made_up * min(other_way, min(wrong_there, shown)))
      }

      by_record.push((row[vote.label] + assumed) / (row.sum() + made_up))
    }

    for truth, chance in @as_of_now(item, at, by_record) { odds[truth] *= chance }
  }

  odds.map(each => each / odds.sum())
}

// What the other items make of an open one.
data Weighed { chances: List<F64>, confidences: List<F64>, judges: Size, is_sure: Bool }

fn Model.weigh(self, item: Open) -> Weighed {
  history = @history(without: item.photo)
  chances = history.chances(item, 0.1)
  in_run = if item.run is none { copy chances } else { history.chances(item, 4.0) }
  confidences = numbers_below(@setup.classes).map(class => min(chances[class], in_run[class]))
  is_sure = item.votes.size >= @setup.options.min_judges
    and confidences.any(chance => chance >= @setup.options.confidence)

  Weighed { chances, confidences, judges: item.votes.size, is_sure }
}

// Rounding may break a tie either way, so any class that's as likely as the best will do.
fn Weighed.check(self, estimate: Estimate) {
  expect estimate.judges == @judges
  expect estimate.confidence.is_near(@confidences[number_in(estimate.class)], 1e-9)
  expect @confidences.all(chance => chance <= estimate.confidence + 1e-9)
}

fn Model.close(edit self, at: Size, answer: Class?, verdict: Verdict) {
  item = @open.remove(at)
  weighed = @weigh(item)
  expect verdict.item == "{item.photo}"
  weighed.check(verdict.estimate)

  known = answer else item.test_answer
  var chances = rounded(weighed.chances)
  if known is some(truth) {
    expect verdict.outcome == :known("{truth}")
    chances = List.filled_by(@setup.classes, class => if class == truth { 1.0 } else { 0.0 })
  } else if weighed.is_sure {
    expect verdict.outcome == :confident(verdict.estimate.class)
  } else {
    expect verdict.outcome == :unresolved
  }

  is_test = item.test_answer is not none
  places = @history().places(item)
  @closed.push(Frozen.of(Closed {
    votes: item.votes,
    places,
    chances,
    company: @history().company(item),
    is_known: known is not none,
    is_test,
  }))
}

// The class that's furthest over its usual share of the first two votes on the latest 40 arrivals.
fn Model.run(self) -> Class? {
  latest = @arrivals.last_items(40).flat_map(votes => [votes[0].label, votes[1].label])
  usual = @history().lessons
    .filter(item => item.votes.size > 1)
    .flat_map(item => [item.votes[0].label, item.votes[1].label])

  excesses = numbers_below(@setup.classes).map(class => {
    share = F64(usual.count(label => label == class)) / F64(usual.size)
    expected = share * F64(latest.size / 2)
    F64(latest.count(label => label == class)) / 2.0 - expected - 2.0 * (expected + 1.0).sqrt()
  })

  if excesses.any(excess => excess > 0.0) { excesses.find_max_by(excess => excess) } else { none }
}

fn Model.label(edit self, at: Size, vote: Vote, status: Status) {
  if @open[at].test_answer is none and @open[at].votes.size < 2 { @open[at].run = @run() }
  edit votes = @open[at].votes
  if votes.find_where(earlier => earlier.judge == vote.judge) is some(place) {
    votes[place] = vote
  } else {
    votes.push(vote)
  }

  weighed = @weigh(@open[at])
  @open[at].chances = rounded(weighed.chances)
  if @open[at].test_answer is none and @open[at].votes.size > 1 {
    @open[at].places = @history(without: @open[at].photo).places(@open[at])
    @open[at].company = @history(without: @open[at].photo).company(@open[at])
    arrival = @open[at].arrival else @arrivals.size
    if arrival == @arrivals.size { @arrivals.push([]) }
    @arrivals[arrival] = @open[at].votes
    @open[at].arrival = arrival
  }

  is_done = weighed.is_sure or (@setup.options.max_judges is some(most) and weighed.judges >= most)
  expect (status is :test_item) == (@open[at].test_answer is not none)
  match status {
    :test_item => {}
    :needs_opinion(estimate) => {
      expect not is_done
      weighed.check(estimate)
    }
    :closed(verdict) => {
      expect is_done
      @close(at, none, verdict)
    }
  }
}

fn Model.find(self, photo: Photo) -> Size? { @open.find_where(item => item.photo == photo) }

fn Model.start(edit self, edit panel: Panel, photo: Photo, test_answer: Class?) {
  answer = test_answer.map(class => "{class}")
  if @find(photo) is not none {
    expect panel.open("{photo}", answer) fails :already_open(_)
    return
  }

  panel.open("{photo}", answer)
  @open.push(Open { photo, test_answer })
}

// Each verdict has to be due when it's given, after those before it, and none may be left to give.
fn Model.close_confident(edit self, verdicts: [Verdict]) {
  for verdict in verdicts {
    at = @find(number_in(verdict.item)) else panic("it wasn't open")
    expect verdict.outcome is :confident(_)
    @close(at, none, verdict)
    @swept += 1
  }

  expect @open.all(item => item.test_answer is not none or not @weigh(item).is_sure)
}

fn Line.shares_turn_with(self, other: Line) -> Bool {
  @photo == other.photo and @judge == other.judge
}

fn orders_of(lines: [Line]) -> List<List<Line>> {
  var orders: List<List<Line>> = [[]]
  for line in lines {
    orders = orders.flat_map(order => {
      numbers_below(order.size + 1).map(at => order[..at] + [line] + order[at..])
    })
  }

  orders
}

// A label that mustn't close its item is given under these options.
fn never_closing() -> NewOptions { NewOptions { min_judges: 1000, max_judges: :no_limit } }

fn going_back_to(options: Options) -> NewOptions {
  max_judges: NewLimit = if options.max_judges is some(most) { :at_most(most) } else { :no_limit }
  NewOptions { min_judges: options.min_judges, max_judges }
}

// An item can't close while one of its corrections is still to come.
fn Model.has_to_wait(self, order: [Line], at: Size) -> Bool {
  order[at + 1..].any(later => later.photo == order[at].photo and @is_correction(later))
}

// Passes in some of a list's lines as single labels. Each stands for those that it replaced.
fn Model.one_by_one(self, edit panel: Panel, order: [Line], lines: [Line]) -> Batch {
  var batch = Batch { verdicts: [], skipped: 0 }
  for at, line in order {
    if not panel.is_open("{line.photo}") {
      batch.skipped += lines.count(other => other.shares_turn_with(line))
    } else if @has_to_wait(order, at) {
      panel = Panel.restore(panel.save(), never_closing())
      _ = panel.label("{line.photo}", "{line.judge}", "{line.label}")
      panel = Panel.restore(panel.save(), going_back_to(@setup.options))
    } else if panel.label("{line.photo}", "{line.judge}", "{line.label}") is :closed(verdict) {
      batch.verdicts.push(verdict)
    }
  }

  batch
}

fn Model.is_correction(self, line: Line) -> Bool {
  at = @find(line.photo) else return false
  @open[at].votes.any(vote => vote.judge == line.judge and vote.label != line.label)
}

// The panel chooses the order, so the model looks for one in which single labels do just what the
// list did, and then follows that. It has each judge's last label for each item, corrections first.
fn Model.label_all(edit self, edit panel: Panel, lines: [Line]) {
  var listed = copy panel
  batch = listed.label_all(lines.map(line => Label {
    item: "{line.photo}",
    judge: "{line.judge}",
    class: "{line.label}",
  }))

  var latest = List<Line>()
  for line in lines {
    latest.retain(earlier => not earlier.shares_turn_with(line))
    latest.push(line)
  }

  orders =
    orders_of(latest).filter(order => order.map(line => not @is_correction(line)).is_sorted())
  found = orders.first_where(order => {
    var single = copy panel
    @one_by_one(edit single, order, lines) == batch and single.save() == listed.save()
  }) else panic("no order of single labels does what the list did")

  waits = List.filled_by(found.size, at => @has_to_wait(found, at))
  usual = going_back_to(@setup.options)
  for at, line in found {
    if waits[at] { @restore(edit panel, never_closing()) }
    @label_one(edit panel, line)
    if waits[at] { @restore(edit panel, usual) }
  }
}

fn Model.label_one(edit self, edit panel: Panel, line: Line) {
  Line { photo, judge, label } = line
  if @find(photo) is some(at) {
    @label(at, Vote { judge, label }, panel.label("{photo}", "{judge}", "{label}"))
  } else {
    expect panel.label("{photo}", "{judge}", "{label}") fails :not_open(_)
  }
}

// A save and a restore change nothing but the options that are named.
fn Model.restore(edit self, edit panel: Panel, new_options: NewOptions) {
  var options = @setup.options
  if new_options.confidence is some(confidence) { options.confidence = confidence }
  if new_options.min_judges is some(fewest) { options.min_judges = fewest }
  if new_options.max_judges is :at_most(most) { options.max_judges = most }
  if new_options.max_judges is :no_limit { options.max_judges = none }
  if options.max_judges is some(most) and most < options.min_judges {
    expect Panel.restore(panel.save(), new_options) fails :max_below_min
    return
  }

  panel = Panel.restore(panel.save(), new_options)
  expect panel.options == options
  @setup.options = options
}

// Takes a step in both the model and the panel.
fn Model.follow(edit self, edit panel: Panel, step: Step) {
  match step {
    :open(photo) => @start(edit panel, photo, none)
    :open_test(photo, answer) => @start(edit panel, photo, answer)
    :label(photo, judge, label) => @label_one(edit panel, Line { photo, judge, label })
    :label_all(lines) => @label_all(edit panel, lines)
    :answer(photo, answer) => if @find(photo) is some(at) {
      @close(at, answer, panel.answer("{photo}", "{answer}"))
    } else {
      expect panel.answer("{photo}", "{answer}") fails :not_open(_)
    }
    :close(photo) => if @find(photo) is some(at) {
      @close(at, none, panel.close("{photo}"))
    } else {
      expect panel.close("{photo}") fails :not_open(_)
    }
    :close_confident => @close_confident(panel.close_confident())
    :restore(new_options) => @restore(edit panel, new_options)
  }
}

fn Model.check_doubts(self, panel: Panel) {
  expect panel.open_items().sorted() == @open.map(item => "{item.photo}").sorted()
  doubts = panel.doubts()
  ranks = doubts.map(doubt => ((doubt.estimate.confidence * 1e9).round(), doubt.item))
  expect every at in 1..ranks.size { ranks[at - 1] < ranks[at] }

  var doubtful = 0
  for item in @open.filter(item => item.test_answer is none) {
    weighed = @weigh(item)
    if weighed.is_sure { continue }
    doubtful += 1
    doubt = doubts.first_where(doubt => doubt.item == "{item.photo}") else panic("it's left out")
    weighed.check(doubt.estimate)
    expect doubt.labeled_by == item.votes.map(vote => "{vote.judge}")
  }

  expect doubts.size == doubtful
}

fn History.check_judge(self, panel: Panel, judge: Judge) {
  items = @items_of(judge)
  counts = @table_of(judge)
  reliability = panel.reliability("{judge}")
  expect (reliability is none) == (items == 0)
  if reliability is some(found) {
    right = numbers_below(@setup.classes).sum(class => counts[class][class])
    expect found.judge == "{judge}" and found.items == items
    expect found.accuracy.is_near(right / F64(items), 1e-9)

    recent = @table_of(judge, skipped: @faded(judge))
    right_lately = numbers_below(@setup.classes).sum(class => recent[class][class])
    expect found.recent_accuracy.is_near(right_lately / F64(items - @faded(judge)), 1e-9)
  }

  confusions = panel.confusions("{judge}")
  expect every at in 1..confusions.size { confusions[at - 1].items >= confusions[at].items }
  for truth, row in counts {
    for label, cell in row {
      count = if truth == label { 0.0 } else { cell }
      listed =
        confusions.filter(each => number_in(each.truth) == truth and number_in(each.label) == label)
      expect listed.size == if count > 0.0 { 1 } else { 0 }
      expect listed.all(each => each.items.is_near(count, 1e-9))
      expect listed.all(each => each.rate.is_near(count / row.sum(), 1e-9))
    }
  }
}

fn History.check_ranking(self, panel: Panel) {
  ranked = panel.reliabilities()
  expect ranked.size == numbers_below(@setup.judges).count(judge => @items_of(judge) > 0)
  expect ranked.all(each => panel.reliability(each.judge) == each)
  expect every at in 1..ranked.size {
    (-ranked[at - 1].accuracy, ranked[at - 1].judge) < (-ranked[at].accuracy, ranked[at].judge)
  }
}

fn History.check_agreement(self, panel: Panel) {
  pairs = @lessons
    .filter(item => item.votes.size > 1)
    .map(item => (item.votes[0].label, item.votes[1].label))

  if Set.of(pairs.flat_map(((a, b)) => [a, b])).size < 2 {
    expect panel.agreement() is none
    return
  }

  observed = F64(pairs.count(((a, b)) => a == b)) / F64(pairs.size)
  by_chance = F64(pairs.sum(one => pairs.count(other => one.0 == other.1))) / F64(pairs.size.pow(2))
  found = panel.agreement() else panic("there should be a measure")
  expect found.items == pairs.size
  expect found.observed.is_near(observed, 1e-9) and found.by_chance.is_near(by_chance, 1e-9)
  expect found.kappa.is_near((observed - by_chance) / (1.0 - by_chance), 1e-9)
}

// Checks all that the panel reports.
fn Model.check(self, panel: Panel) {
  @check_doubts(panel)
  history = @history()
  for judge in 0..@setup.judges { history.check_judge(panel, judge) }
  history.check_ranking(panel)
  history.check_agreement(panel)
}

// Every call's own result is checked, and the reports after each `check_every` steps.
fn compare(setup: Setup, steps: [Step], check_every: Size = 1) -> Model {
  names = List.filled_by(setup.classes, class => "{class}")
  var panel = Panel.new(names.map(name => name[..]), setup.options), model = Model { setup }
  for at, step in steps {
    model.follow(edit panel, step)
    if at % check_every == 0 { model.check(panel) }
  }

  model.follow(edit panel, :close_confident)
  model.check(panel)
  model
}

// There are few judges and photos, so that steps often meet.
const few_judges = 4
const few_photos = 3

// The model may try every order of a list.
const longest_list = 6

// The threshold is an odd number so that no chance lands on it, where rounding would decide.
const odd_confidence = 0.7777713

fn small_setup(is_careful: Bool, has_limit: Bool) -> Setup {
  options = Options {
    confidence: odd_confidence,
    min_judges: if is_careful { 3 } else { 1 },
    max_judges: if has_limit { 3 } else { none },
    starting_accuracy: 0.6,
    starting_weight: 2,
  }

  Setup { classes: 3, judges: few_judges, options }
}

// Brings a generated step's numbers into range.
fn Step.among(self, classes: Size) -> Step {
  match self {
    :open(photo) => :open(photo % few_photos)
    :open_test(photo, answer) => :open_test(photo % few_photos, answer % classes)
    :label(photo, judge, label) => :label(photo % few_photos, judge % few_judges, label % classes)
    :label_all(lines) => :label_all(lines.first_items(longest_list).map(line => Line {
      photo: line.photo % few_photos,
      judge: line.judge % few_judges,
      label: line.label % classes,
    }))
    :answer(photo, answer) => :answer(photo % few_photos, answer % classes)
    :close(photo) => :close(photo % few_photos)
    :close_confident => :close_confident
    :restore(drawn) => :restore(NewOptions {
      confidence: if drawn.confidence is some(high) and high > 0.75 { 0.9123457 } else { none },
      min_judges: drawn.min_judges.map(fewest => 1 + fewest % few_judges),
      max_judges: match drawn.max_judges {
        :at_most(most) => :at_most(1 + most % few_judges)
        else => drawn.max_judges
      },
    })
  }
}

test "it agrees with the model" (steps: List<Step>, is_careful: Bool, has_limit: Bool) {
  _ = compare(small_setup(is_careful, has_limit), steps.map(step => step.among(3)))
}

fn mostly_labels(classes: Size, count: Size, edit rng: random.Rng) -> List<Step> {
  var steps = List<Step>()
  for _ in 0..count {
    photo = rng.below(few_photos)
    class = if rng.chance(0.7) { photo % classes } else { rng.below(classes) }
    steps.push(match rng.below(22) {
      0 => :open_test(photo, class)
      1 => :answer(photo, class)
      2 => :close(photo)
      3..=7 => :open(photo)
      8 | 9 => :close_confident
      else => :label(photo, rng.below(few_judges), class)
    })
  }

  steps
}

// Says whether some judge has done too much to count toward the crowd.
fn Model.has_veteran(self) -> Bool {
  @closed.any(item => item.places.any((_, items) => not @setup.is_newcomer(items)))
}

// Generated runs are short, and mostly close items before they have many labels.
test "it agrees with the model on long runs that are mostly labels" {
  var rng = random.new(each(0..5))
  setup = small_setup(each(false, true), each(false, true))
  model = compare(setup, mostly_labels(setup.classes, 300, edit rng))
  expect model.closed.count(item => not item.is_known and item.votes.size > 1) >= 5
  expect model.has_veteran()
}

// In the runs above, an item seldom waits long enough for its judges to earn trust elsewhere.
test "it agrees with the model when items wait, and close_confident closes them along the way" {
  var rng = random.new(each(0..5)), steps = List<Step>()
  for judge in 0..few_judges {
    // The judge is a stranger on two items, and then does well on some test items.
    for photo in 0..2 {
      class = rng.below(3)
      steps.extend([:open(photo), :label(photo, judge, class)])
      if rng.chance(0.5) { steps.push(:label(photo, few_judges - 1, rng.below(3))) }
    }

    for n in 0..24 {
      steps.extend([:open_test(2, n % 3), :label(2, judge, n % 3), :close(2)])
      if rng.chance(0.3) { steps.push(:close_confident) }
    }
  }

  expect compare(small_setup(false, each(false, true)), steps).swept >= 3
}

fn draw_options(edit rng: random.Rng) -> Options {
  min_judges = 1 + rng.below(3)
  Options {
    confidence: 0.6 + 0.39 * rng.float(),
    min_judges,
    max_judges: if rng.chance(0.5) { min_judges + rng.below(3) } else { none },
    starting_accuracy: 0.51 + 0.48 * rng.float(),
    starting_weight: 1 + rng.below(6),
  }
}

test "it agrees with the model for any number of classes and any options" (seed: Int) {
  var rng = random.new(seed)
  setup = Setup { classes: 2 + rng.below(7), judges: few_judges, options: draw_options(edit rng) }
  _ = compare(setup, mostly_labels(setup.classes, 80, edit rng))
}

test "it agrees with the model when lists come between the other calls" (seed: Int) {
  var rng = random.new(seed), steps = List<Step>()
  setup = Setup { classes: 2 + rng.below(3), judges: few_judges, options: draw_options(edit rng) }
  for _ in 0..12 {
    steps.append(mostly_labels(setup.classes, 6, edit rng))
    steps.push(:label_all(List.filled_by(rng.below(longest_list + 1), _ => Line {
      photo: rng.below(few_photos),
      judge: rng.below(few_judges),
      label: if rng.chance(0.6) { 0 } else { rng.below(setup.classes) },
    })))
  }

  _ = compare(setup, steps)
}

fn draw_new_options(edit rng: random.Rng) -> NewOptions {
  NewOptions {
    confidence: if rng.chance(0.5) { 0.6 + 0.39 * rng.float() } else { none },
    min_judges: if rng.chance(0.5) { 1 + rng.below(4) } else { none },
    max_judges: [NewLimit.as_saved, :no_limit, :at_most(1 + rng.below(3))][rng.below(3)],
  }
}

test "it agrees with the model when it's often restored with new options" (seed: Int) {
  var rng = random.new(seed), steps = List<Step>()
  setup = Setup { classes: 2 + rng.below(3), judges: few_judges, options: draw_options(edit rng) }
  for _ in 0..8 {
    steps.append(mostly_labels(setup.classes, 10, edit rng))
    steps.push(:restore(draw_new_options(edit rng)))
  }

  _ = compare(setup, steps)
}

// A stream of photos, of which the latest twenty take labels. The first few judges do much of the
// work, and mistakes lean toward the next class.
fn crowd_at_work(setup: Setup, photos: Size, edit rng: random.Rng) -> List<Step> {
  accuracy = 0.6 + 0.3 * rng.float()
  var steps = List<Step>(), truths = List<Class>(), asked = List<List<Judge>>()
  for newest in 0..photos {
    truths.push(if rng.chance(0.3) { 0 } else { rng.below(setup.classes) })
    asked.push([])
    steps.push(if rng.chance(0.05) { :open_test(newest, truths[newest]) } else { :open(newest) })
    for _ in 0..5 {
      photo = newest - rng.below(min(newest + 1, 20))
      judge = match rng.below(10) {
        0 => rng.choice(asked[photo]) else 0  // Somebody changes their mind.
        1 | 2 => rng.below(2)
        else => rng.below(setup.judges)
      }

      slip = if rng.chance(0.7) { 1 } else { 1 + rng.below(setup.classes - 1) }
      label = (truths[photo] + if rng.chance(accuracy) { 0 } else { slip }) % setup.classes
      asked[photo].push(judge)
      steps.push(:label(photo, judge, label))
    }

    if newest % 10 == 0 { steps.push(:close_confident) }
    if newest < 30 { continue }
    oldest = newest - 30
    steps.push(if rng.chance(0.2) { :answer(oldest, truths[oldest]) } else { :close(oldest) })
  }

  steps
}

// Four judges make too small a crowd for its accuracy to count for much.
test "it agrees with the model when the crowd is large enough to be believed" {
  set_time_limit(120s)
  setup = each(
    Setup { classes: 2, judges: 300, options: Options { confidence: 0.8777713 } },
    Setup { classes: 3, judges: 200, options: Options { starting_weight: 1, max_judges: 4 } },
    Setup { classes: 4, judges: 5000, options: Options { starting_accuracy: 0.4, min_judges: 3 } },
    Setup { classes: 5, judges: 300, options: Options {} },
    Setup { classes: 8, judges: 1000, options: Options { starting_weight: 3, min_judges: 1 } },
  )

  var swept = 0
  for seed in 0..3 {
    var rng = random.new(seed)
    model = compare(setup, crowd_at_work(setup, 250, edit rng), check_every: 300)
    expect model.history().belief() > 0.6 and model.has_veteran()
    swept += model.swept
  }

  expect swept > 0
}

// In the runs above, no class gets enough known answers to settle it.
test "it agrees with the model when known answers show that a class is harder" {
  set_time_limit(120s)
  setup = Setup {
    classes: each(2, 3),
    judges: 40,
    options: Options { starting_weight: each(1, 2), min_judges: 3 },
  }

  // The judges slip this much more often on test items.
  trickiness = each(0.0, 0.5)
  var rng = random.new(0), steps = List<Step>()
  for photo in 0..300 {
    truth = rng.below(setup.classes)
    is_test = rng.chance(0.3)
    steps.push(if is_test { :open_test(photo, rng.below(setup.classes)) } else { :open(photo) })
    slips = (if truth == 0 { 0.45 } else { 0.1 }) + (if is_test { trickiness } else { 0.0 })
    for _ in 0..=rng.below(4) {
      slip = if rng.chance(slips) { 1 } else { 0 }
      steps.push(
        :label(photo, rng.below(1 + rng.below(setup.judges)), (truth + slip) % setup.classes)
      )
    }

    if rng.chance(0.9) {
      steps.push(if rng.chance(0.7) { :answer(photo, truth) } else { :close(photo) })
    }
  }

  history = compare(setup, steps, check_every: 200).history()
  expect numbers_below(setup.classes).all(class => history.settled(class) > 0.5)
  expect history.are_tests_tricky() == (trickiness > 0.0)
}

// In the runs above, the classes are mixed, so few items arrive in a run of one.
test "it agrees with the model when the items come in runs of one class" {
  set_time_limit(120s)
  var rng = random.new(each(0..4)), steps = List<Step>()
  for newest in 0..240 {
    steps.push(if rng.chance(0.05) { :open_test(newest, rng.below(3)) } else { :open(newest) })
    for _ in 0..4 {
      // Some labels go to items that are too old to be among the latest.
      photo = newest - rng.below(min(newest + 1, if rng.chance(0.8) { 3 } else { 70 }))
      label = if rng.chance(0.7) { photo / 60 % 3 } else { rng.below(3) }
      steps.push(:label(photo, rng.below(6), label))
    }

    if rng.chance(0.05) { steps.push(:close(rng.below(newest + 1))) }
    if rng.chance(0.02) { steps.push(:close_confident) }
  }

  options = Options { min_judges: each(1, 3) }
  model = compare(Setup { classes: 3, judges: 6, options }, steps, check_every: 100)
  expect model.open.count(item => item.run is not none) >= 10
}

// In the runs above, nobody does enough work for any of it to fade. Here the first judge starts
// to name the next class halfway through, the second stops doing so, and the mix of classes shifts.
test "it agrees with the model when judges change, and some items wait until they've faded" {
  set_time_limit(240s)
  (classes, seed) = each((2, 0), (2, 1), (3, 2))
  var rng = random.new(seed), steps = List<Step>(), truths = List<Class>()
  photos = 400 * classes
  for newest in 0..photos {
    is_later = newest >= photos / 2
    truths.push(if is_later and rng.chance(0.2) { 0 } else { rng.below(classes) })
    steps.push(if rng.chance(0.1) { :open_test(newest, truths[newest]) } else { :open(newest) })
    for turn in 0..5 {
      // Every tenth photo is left open, and the last turn goes back to one of those.
      photo = if turn == 4 { rng.below(newest / 10 + 1) * 10 } else { newest }
      if turn == 4 and rng.chance(0.7) { continue }
      judge = rng.below(few_judges)
      slip = if judge == if is_later { 0 } else { 1 } { 1 } else { 0 }
      label = if rng.chance(0.3) { rng.below(classes) } else { (truths[photo] + slip) % classes }
      steps.push(:label(photo, judge, label))
    }

    if newest % 10 == 0 { continue }
    steps.push(if rng.chance(0.2) { :answer(newest, truths[newest]) } else { :close(newest) })
  }

  options = Options { min_judges: 4, starting_weight: 2 + seed }
  model = compare(Setup { classes, judges: few_judges, options }, steps, check_every: 500)
  history = model.history()
  expect model.open.count(item => history.has_faded(item, 0)) >= 5
}

// In the runs above, nobody keeps naming one class for long. Here the first two judges do, with a
// rare exception, for the middle of the run.
test "it agrees with the model when judges stick on one class, and are repaired" {
  set_time_limit(240s)
  (classes, min_judges) = each((2, 2), (2, 5), (3, 3))
  var rng = random.new(min_judges), steps = List<Step>(), truths = List<Class>()
  for newest in 0..330 {
    truths.push(rng.below(classes))
    steps.push(if rng.chance(0.05) { :open_test(newest, truths[newest]) } else { :open(newest) })
    for turn in 0..8 {
      // The last turn goes back to an older photo, which may no longer be among the latest.
      photo = if turn == 7 { rng.below(newest + 1) } else { newest }
      judge = rng.below(6)
      label = if rng.chance(0.8) { truths[photo] } else { rng.below(classes) }
      is_stuck = judge < 2 and 20 <= newest < 300 and rng.chance(0.97)
      steps.push(:label(photo, judge, if is_stuck { 0 } else { label }))
    }

    if rng.chance(0.1) { steps.push(:answer(newest, truths[newest])) }
    if rng.chance(0.5) { steps.push(:close(newest)) }
  }

  setup = Setup { classes, judges: 6, options: Options { min_judges } }
  midway = compare(setup, steps[..steps.size * 3 / 4], check_every: 300).history()
  expect midway.is_stuck(Vote { judge: 0, label: 0 })
  expect not compare(setup, steps, check_every: 300).history().is_stuck(Vote { judge: 0, label: 0 })
}
