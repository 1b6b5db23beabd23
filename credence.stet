// Combines labels from several unreliable judges as they arrive. It learns each judge's typical
// confusions, and says when an item needs another opinion.
//
//     var panel = Panel.new(["fox", "dog", "cat"])
//     panel.open("photo 1")
//     match panel.label("photo 1", "ann", "fox") { … }
//
// terms.stet defines the terms in the calls' claims, and laws.stet has the claims on several calls.

pub module

part terms, laws

import bytes
import ./agreement as kappa
import ./confusion { Class }
import ./contents { Contents, Setup }
import ./envelope
import ./experience { Experience, Labels, Tally }
import ./item { Entry, Item, revises, with_label }
import ./mixing
import ./options as choices

pub type Agreement = kappa.Agreement
pub type BadSave = envelope.BadSave
pub type Label = mixing.Label
pub type Options = choices.Options
pub type NewOptions = choices.NewOptions
pub type NewLimit = choices.NewLimit
pub type Confidence = choices.Confidence
pub type Accuracy = choices.Accuracy
pub type Count = choices.Count

// What an item's labels point to: its likeliest class, the chance of that, and how many judges
// labeled it.
pub data Estimate { class: Text, confidence: F64, judges: Size }

// An unresolved item holds no class, so that a guess can't be mistaken for a result.
pub type Outcome = confident(Text) | known(Text) | unresolved

// The estimate comes from the labels alone, so it may differ from a known answer.
pub data Verdict { item: Text, outcome: Outcome, estimate: Estimate }

// A test item needs no opinions, but takes them until it's closed.
pub type Status = needs_opinion(Estimate) | test_item | closed(Verdict)

// What came of a list of labels: the verdicts, in the order that their items closed, and how many
// labels were skipped because their item wasn't open.
pub data Batch { verdicts: List<Verdict>, skipped: Size }

// An open item that needs another opinion, and the judges who have already given theirs.
pub data Doubt { item: Text, estimate: Estimate, labeled_by: List<Text> }

// How many items a judge has been credited with, and the share of those that they got right. An
// item whose class is uncertain counts as partly right, and an open one counts as it stands now.
// `recent_accuracy` leaves out their old work, so it's the one that shows a failure or a repair.
pub data Reliability { judge: Text, items: Int, accuracy: F64, recent_accuracy: F64 }

// A judge gave `label` to this many items that were really `truth`, which is this share of all
// such items that they've been credited with.
pub data Confusion { truth: Text, label: Text, items: F64, rate: F64 }

// Why a panel can't be made.
pub type BadSetup = too_few_classes | repeated_class(Text) | no_better_than_chance | max_below_min

BadSetup is Shown {
  fn text(self) -> Text {
    match self {
      :too_few_classes => "a panel needs at least two classes"
      :repeated_class(name) => "the class \"{name}\" is listed twice"
      :no_better_than_chance => "starting_accuracy has to be better than guessing"
      :max_below_min => "max_judges is less than min_judges"
    }
  }
}

// Why a call was refused. The panel is then as it was.
pub type Refusal = already_open(Text) | not_open(Text) | unknown_class(Text)

Refusal is Shown {
  fn text(self) -> Text {
    match self {
      :already_open(item) => "the item \"{item}\" is already open"
      :not_open(item) => "the item \"{item}\" has closed, or was never opened"
      :unknown_class(name) => "\"{name}\" isn't one of the panel's classes"
    }
  }
}

pub type Panel {
  pub readonly classes: List<Text>,
  pub readonly options: Options,
  positions: Map<Text, Class>,
  items: Map<Text, Item>,
  experience: Experience,

  // What the panel was restored from, if it was, and every item that has closed since it was made
  // or restored. Only the claims see these, and they take no memory.
  origin: ProofOnly<Contents?> = proof_only(none),
  closed: ProofOnly<List<Entry>> = proof_only([]),
}
  // So `restore` never refuses a real save for its setup.
  claim @classes.size >= 2 and not (@options.starting_accuracy <= 1.0 / F64(@classes.size))
  claim not has_most_under_fewest(@options)

  claim every name, class in @positions { @classes.get(class) == name }
  claim every class, name in @classes { @positions.get(name) == class }

  // Every count is just what the items add to it, each once and by its judges' latest labels.
  claim every tally: Tally {
    spec limit = @experience.newcomer_limit()
    if @experience.keeps(tally) {
      @experience.value(tally)
        == inherited(@origin, tally, limit)
          + @closed.sum(entry => entry.gain(tally, limit))
          + @items.values().sum(item => item.entry().gain(tally, limit))
    }
  }

  // A lone judge's item adds nothing, unless its answer is known.
  claim every entry in @closed { entry.is_fair() }

  claim every method {
    identical(@options, old @options)
      and @classes == old @classes
      and identical(@origin, old @origin)
  }

// Makes a panel that sorts items into these classes. Judges join it by labeling.
pub fn Panel.new(classes: [Str], options: Options = Options {}) -> Panel fails BadSetup {
  spec has_repeat = any at, name in classes { classes[..at].has(name) }

  claim fails
    == (classes.size < 2
      or has_repeat
      or options.starting_accuracy <= 1.0 / F64(classes.size)
      or has_most_under_fewest(options))

  claim if classes.size >= 2
      and not (options.starting_accuracy <= 1.0 / F64(classes.size))
      and has_most_under_fewest(options) {
    fails :max_below_min
  }

  claim if succeeds {
    result.classes.size == classes.size
      and (every at, name in classes { result.classes[at] == name })
      and identical(result.options, options)
      and result.items.is_empty()
      and result.closed.is_empty()
      and result.origin is none
  }

  if classes.size < 2 { fail :too_few_classes }

  // The panel would otherwise start by ignoring every label, or by believing its opposite.
  if options.starting_accuracy <= 1.0 / F64(classes.size) { fail :no_better_than_chance }
  if options.max_judges is some(most) and most < options.min_judges { fail :max_below_min }

  var names = List<Text>(), positions = Map<Text, Class>()
  for name in classes {
    if positions.has(name) { fail :repeated_class(name) }
    positions[name] = names.size
    names.push(name)
  }

  Panel {
    classes: names,
    options,
    positions,
    items: Map(),
    experience: Experience.new(classes.size, options),
  }
}

// Returns all that the panel holds, for `restore`. The same calls give the same bytes.
pub fn Panel.save(self) -> List<u8> {
  claim is_save_of(result, @contents())

  setup = Setup { classes: @classes, options: @options }
  envelope.wrap(contents.encode(setup, @items, @experience))
}

// Gives back the panel that was saved, which carries on as if it had never stopped. New options
// close nothing by themselves, and take effect from the next call.
pub fn Panel.restore(save: [u8], new_options: NewOptions = NewOptions {}) -> Panel
    fails BadSave | BadSetup {
  claim never panics
  claim terminates
  claim if succeeds {
    result.closed.is_empty()
      and result.origin is some(origin)
      and identical(origin.items, result.items)
      and identical(origin.experience, result.experience)
  }

  claim every panel: Panel {
    spec options = new_options.applied_to(panel.options)
    if is_save_of(save, panel.contents()) {
      if has_most_under_fewest(options) {
        fails BadSetup.max_below_min
      } else {
        succeeds
          and result.classes == panel.classes
          and identical(result.options, options)
          and bytes.is_copy(result.items, panel.items)
          and bytes.is_copy(result.experience, panel.experience)
      }
    }
  }

  Contents { setup, items, experience } = contents.decode(envelope.unwrap(save))
  spec saved = Contents { setup, items, experience }
  options = new_options.applied_to(setup.options)
  fresh = Panel.new(setup.classes.map(name => name[..]), options) catch problem {
    // The new options can't cause any other problem, and no real save has one.
    if problem is :max_below_min { fail problem }
    fail BadSave.damaged
  }

  Panel { ..fresh, items, experience, origin: proof_only(saved) }
}

// Starts taking labels for an item. Closed items are forgotten, so opening the name of one starts
// a new item.
//
// With an answer, it's a test item, which any number of judges may label. It stays open until it's
// closed by hand, and they're credited then.
pub fn Panel.open(edit self, item: Str, answer: Str? = none) fails Refusal {
  claim fails == ((old self).is_open(item) or (answer is some(name) and not @positions.has(name)))
  claim if fails { identical(self, old self) }
  claim keeps_other_items(old self, self, item) and identical(@experience, old @experience)
  claim identical(@closed, old @closed)
  claim if succeeds {
    @items.get(item) is some(opened)
      and opened.labels.is_empty()
      and if answer is some(name) {
        opened.answer == @positions[name]
      } else {
        opened.answer is none
      }
  }

  if @is_open(item) { fail :already_open(item) }
  @items[item] = Item.new(if answer is some(name) { @class_named(name) } else { none })
}

pub fn Panel.is_open(self, item: Str) -> Bool { @items.has(item) }

// Takes a judge's label for an open item, in place of any earlier one of theirs. The item closes
// if it's now confident, or has as many judges as it may.
pub fn Panel.label(edit self, item: Str, judge: Str, label: Str) -> Status fails Refusal {
  claim fails == not ((old self).is_open(item) and @positions.has(label))
  claim if fails { identical(self, old self) }
  claim keeps_other_items(old self, self, item)
  claim if succeeds {
    spec was = (old @items)[item]
    spec labels = with_label(was.labels, judge, @positions[label])
    spec stays_open = @items.get(item) is some(now)
      and identical(now.labels, labels)
      and now.answer == was.answer
      and identical(@closed, old @closed)

    revises(old @experience, @experience, was, labels, labels.size >= 2 and was.answer is none)
      and (result is :test_item) == (was.answer is not none)
      and match result {
        :closed(verdict) => closes(self, item, labels.size, none, verdict)
          and records_closed(old self, self, labels, none, false)
        :test_item => stays_open
        :needs_opinion(estimate) => stays_open and not has_enough_confidence(estimate, @options)
      }
  }

  // The estimate comes from the item's latest labels and the other items, and so do its shares.
  claim if succeeds and result is not :test_item {
    spec was = (old @items)[item]
    spec labels = with_label(was.labels, judge, @positions[label])
    spec chances = was.chances_with(labels, old @experience)
    spec confidences = was.confidences_with(labels, old @experience)
    match result {
      :closed(verdict) => identical(verdict.estimate, @estimate_from(confidences, labels.size))
        and @closed.last() is some(entry)
        and entry.is_shared_by(chances)
      :needs_opinion(estimate) => identical(estimate, @estimate_from(confidences, labels.size))
        and @items[item].entry().is_shared_by(chances)
      :test_item => true
    }
  }

  // It closes at `max_judges`, and no sooner unless it's confident.
  claim if succeeds {
    match result {
      :closed(verdict) => is_due(verdict, @options)
      :needs_opinion(estimate) => not reaches_limit(estimate.judges, @options)
      :test_item => true
    }
  }

  class = @class_named(label)
  edit entry = @items.get(item) else fail :not_open(item)
  confidences = entry.label(judge, class, edit @experience) else return :test_item
  estimate = @estimate_from(confidences, @items[item].labels.size)
  is_full = @options.max_judges is some(most) and estimate.judges >= most
  if not (@is_confident(estimate) or is_full) { return :needs_opinion(estimate) }

  // What the item teaches is up to date, so it only has to be forgotten.
  @closed = proof_only(@closed + [@items[item].entry()])
  @items.swap_remove(item)
  :closed(@verdict(item, estimate, none))
}

// Takes a list of labels in a mixed order, so that it doesn't matter how they're sorted, and skips
// any whose item isn't open by then. Of a judge's labels for one item, it takes only the last. All
// of an item's corrections count before it can close.
pub fn Panel.label_all(edit self, labels: [Label]) -> Batch fails Refusal {
  spec unknown = labels.find_where(label => not (old @positions).has(label.class))

  claim if unknown is some(at) {
    fails :unknown_class(name) and name == labels[at].class
  } else {
    succeeds
  }

  claim if fails or labels.is_empty() { identical(self, old self) }
  claim if succeeds { accounts_for(old self, self, result.verdicts) }

  // An item that stays open has missed nothing, and no item has a label that the list replaces.
  claim if succeeds {
    every at, label in labels {
      if mixing.is_last(labels, at) { has_taken(self, label) }
    }
  }

  claim if succeeds { takes_only_last(old self, self, labels, result.verdicts) }

  // No item closes on a label that the list takes back.
  claim if succeeds {
    every at, verdict in result.verdicts {
      is_up_to_date(self, labels, verdict.item, @closed[(old @closed).size + at].labels)
    }
  }

  // It makes no sweep.
  claim every item: Text {
    labels.any(label => label.item == item) or identical(@items.get(item), (old @items).get(item))
  }

  for label in labels { _ = @class_named(label.class) }

  // The seed moves on as the panel works, so a name that's used again gets its judges in a new
  // order.
  turns = mixing.turns(labels, seed: @experience.pairs.items, label => @is_correction(label))
  last_corrections = mixing.last_corrections(labels, turns)
  var verdicts = List<Verdict>(), skipped = 0
  for done, turn in turns {
    invariant every earlier in turns[..done] { has_taken(self, labels[earlier.last]) }
    invariant takes_only_last(old self, self, labels, verdicts)
    invariant accounts_for(old self, self, verdicts)

    // This holds because an item only closes once it has all of its corrections.
    invariant every at, verdict in verdicts {
      is_up_to_date(self, labels, verdict.item, @closed[(old @closed).size + at].labels)
    }

    Label { item, judge, class } = labels[turn.last]
    if not @is_open(item) {
      skipped += turn.labels
      continue
    }

    spec before = self
    if last_corrections.get(item) is some(latest) and done < latest {
      @label_and_keep_open(item, judge, @positions[class])
      proof keeps_to_the_list(old self, before, self, labels, turn.last, verdicts, none)
      continue
    }

    // The item has all of its other corrections, so it may close.
    prove every at, other in labels {
      if mixing.is_last(labels, at) and other.item == item and (old self).is_correction(other) {
        at == turn.last or has_taken(self, other)
      }
    }

    prove every at, other in labels {
      if mixing.is_last(labels, at)
          and other.item == item
          and @items[item].labels.has(other.judge) {
        at == turn.last or has_taken(self, other)
      }
    }

    closing = @label_and_close_if_due(item, judge, class)
    proof keeps_to_the_list(old self, before, self, labels, turn.last, verdicts, closing)
    if closing is some(verdict) { verdicts.push(verdict) }
  }

  Batch { verdicts, skipped }
}

// Closes an item with the labels that it has, for when no more opinions are coming.
pub fn Panel.close(edit self, item: Str) -> Verdict fails Refusal {
  claim fails == not (old self).is_open(item)
  claim if fails { identical(self, old self) }
  claim keeps_other_items(old self, self, item)
  claim if succeeds {
    concludes(old self, self, item, (old @items)[item].answer, result)
  }

  @conclude(item, none)
}

// Closes an open item whose true class has become known, and holds its judges' labels against that.
// On a test item, this answer replaces the one that it was opened with.
pub fn Panel.answer(edit self, item: Str, answer: Str) -> Verdict fails Refusal {
  claim fails == not ((old self).is_open(item) and @positions.has(answer))
  claim if fails { identical(self, old self) }
  claim keeps_other_items(old self, self, item)
  claim if succeeds { concludes(old self, self, item, @positions[answer], result) }
  claim if succeeds { result.outcome is :known(class) and class == answer }

  @conclude(item, @class_named(answer))
}

// Returns the names of all open items, including test items, in no particular order.
pub fn Panel.open_items(self) -> List<Text> { @items.keys() }

// Returns the open items that need another opinion, the least certain first. It weighs every open
// item afresh.
pub fn Panel.doubts(self) -> List<Doubt> {
  claim every doubt in result {
    @items.get(doubt.item) is some(entry)
      and entry.answer is none
      and identical(doubt.estimate, @estimate_of(entry))
      and not has_enough_confidence(doubt.estimate, @options)
      and doubt.labeled_by == entry.labels.keys()
  }

  // No item that needs an opinion is left out.
  claim every item, entry in @items {
    entry.answer is not none
      or has_enough_confidence(@estimate_of(entry), @options)
      or result.any(doubt => doubt.item == item)
  }

  doubts = @items.filter_map((item, entry) => {
    if entry.answer is not none { return none }
    estimate = @estimate_of(entry)
    if @is_confident(estimate) { return none }
    Doubt { item, estimate, labeled_by: entry.labels.keys() }
  })

  // The same confidence can differ in its last bits from class to class. Sorting by those would
  // group the items by their labels, and the panel would then be shown one class at a time.
  doubts.sorted_by(doubt => ((doubt.estimate.confidence * 1e9).round(), doubt.item[..]))
}

// An item can become confident with no new label, as its judges earn trust elsewhere. This closes
// all such items, which leaves only the doubts and the test items. It weighs every open item
// afresh.
pub fn Panel.close_confident(edit self) -> List<Verdict> {
  claim every verdict in result { verdict.outcome is :confident(_) }
  claim @items.size + result.size == old @items.size
  claim closes_just(old self, self, result)
  claim keeps_credit(old self, self)
  claim if result.is_empty() { identical(self, old self) }

  // It misses nothing.
  claim every item, _ in @items { has_to_wait(self, item) }
  claim terminates

  var verdicts = List<Verdict>()
  loop {
    invariant closes_just(old self, self, verdicts) and keeps_credit(old self, self)
    invariant if verdicts.is_empty() { identical(self, old self) }
    invariant @items.size + verdicts.size == old @items.size
    decreases @items.size

    // Each item that closes changes the tables, and may make one that was passed over confident.
    open_before = @items.size
    spec at_start = self
    names = @open_items()
    for at, item in names {
      invariant closes_just(old self, self, verdicts) and keeps_credit(old self, self)
      invariant if verdicts.is_empty() { identical(self, old self) }
      invariant @items.size <= open_before and @items.size + verdicts.size == old @items.size
      invariant if @items.size == open_before {
        identical(self, at_start) and every passed in names[..at] { has_to_wait(at_start, passed) }
      }

      if @is_ready(item) {
        verdicts.push(@close(item) catch _ { panic("a ready item is open") })
      }
    }

    if @items.size == open_before { return verdicts }
  }
}

// Returns none for a judge who has no credit yet.
pub fn Panel.reliability(self, judge: Str) -> Reliability? {
  spec items = if result is some(found) { found.items } else { 0 }

  claim items == @experience.items_of(judge)

  // Whatever calls came before, it's the number of items that may credit this judge.
  claim items
    == inherited(@origin, :judge(judge, :items), @experience.newcomer_limit())
      + @closed.count(entry => may_credit(entry, judge))
      + @items.values().count(item => may_credit(item.entry(), judge))

  proof counts_credits(self, judge)
  record = try @experience.records.get(judge)
  Reliability {
    judge,
    items: record.whole.items,
    accuracy: try record.whole.accuracy(),
    recent_accuracy: try record.recent_accuracy(),
  }
}

// Returns every judge who has credit, the most accurate first.
pub fn Panel.reliabilities(self) -> List<Reliability> {
  judges = @experience.records.filter_map((judge, _) => @reliability(judge))
  judges.sorted_by(each => (-each.accuracy, each.judge[..]))
}

// Returns a judge's mistakes, the commonest first.
pub fn Panel.confusions(self, judge: Str) -> List<Confusion> {
  record = @experience.records.get(judge) else return []
  record.whole.mistakes().map(mistake => Confusion {
    truth: @classes[mistake.truth],
    label: @classes[mistake.label],
    items: mistake.items,
    rate: mistake.rate,
  })
}

// Says how far the judges have agreed beyond chance. It's none until some item has had
// two judges, and for as long as those have only ever named one class.
pub fn Panel.agreement(self) -> Agreement? { @experience.pairs.agreement() }

// Takes a label that can't be refused, and returns the verdict if its item closes. It claims just
// what `label_all` needs of `label`, which keeps that proof small.
fn Panel.label_and_close_if_due(edit self, item: Str, judge: Str, label: Str) -> Verdict? {
  proved require @is_open(item) and @positions.has(label)

  claim takes_label(old self, self, item, judge, @positions[label], result)

  status = @label(item, judge, label) catch _ { panic("the item is open and the class is known") }
  if status is :closed(verdict) { verdict } else { none }
}

// Takes a label as `label` does, but leaves the item open, however confident or full it is.
fn Panel.label_and_keep_open(edit self, item: Str, judge: Str, class: Class) {
  require @is_open(item)

  claim keeps_other_items(old self, self, item) and identical(@closed, old @closed)
  claim @items.get(item) is some(now)
    and identical(now.labels, with_label((old @items)[item].labels, judge, class))
    and now.answer == (old @items)[item].answer

  _ = @items[item].label(judge, class, edit @experience)
}

fn Panel.conclude(edit self, item: Str, answer: Class?) -> Verdict fails Refusal {
  entry = @items.swap_remove(item) else fail :not_open(item)
  known = answer else entry.answer
  judges = entry.labels.size
  confidences = entry.close(known, edit @experience, edit @closed)
  @verdict(item, @estimate_from(confidences, judges), known)
}

fn Panel.verdict(self, item: Str, take estimate: Estimate, known: Class?) -> Verdict {
  outcome: Outcome = if known is some(truth) {
    :known(@classes[truth])
  } else if @is_confident(estimate) {
    :confident(estimate.class)
  } else {
    :unresolved
  }

  Verdict { item, outcome, estimate }
}

fn Panel.class_named(self, name: Str) -> Class fails Refusal {
  @positions.get(name) else fail :unknown_class(name)
}

// The item is open, and has another class from this judge.
fn Panel.is_correction(self, label: Label) -> Bool {
  entry = @items.get(label.item) else return false
  entry.labels.get(label.judge) is some(earlier) and @positions.get(label.class) != earlier
}

fn Panel.estimate_of(self, entry: Item) -> Estimate {
  @estimate_from(entry.confidences(@experience), entry.labels.size)
}

fn Panel.estimate_from(self, chances: [F64], judges: Size) -> Estimate {
  claim result.judges == judges
  claim any class, chance in chances {
    @classes.get(class) == result.class and identical(chance, result.confidence)
  }

  claim every chance in chances { not (chance > result.confidence) }

  best = chances.find_max_by(chance => chance) else panic("there are at least two classes")
  Estimate { class: @classes[best], confidence: chances[best], judges }
}

fn Panel.is_ready(self, item: Str) -> Bool {
  claim if @is_open(item) { result == not has_to_wait(self, item) }

  @items.get(item) is some(entry) and entry.answer is none and @is_confident(@estimate_of(entry))
}

fn Panel.is_confident(self, estimate: Estimate) -> Bool {
  estimate.confidence >= @options.confidence and estimate.judges >= @options.min_judges
}
