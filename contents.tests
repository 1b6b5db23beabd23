// Gives two panels the same calls. One is saved and restored at drawn points, and the other never
// is. Every answer has to be identical.

import random
import ./credence { Batch, Label, Panel, Refusal, Status, Verdict }

type Call =
  | open(Text, Text?)
  | label(Text, Text, Text)
  | label_all(List<Label>)
  | answer(Text, Text)
  | close(Text)
  | close_confident

type Reply = opened | status(Status) | batch(Batch) | verdicts(List<Verdict>) | refused(Refusal)

fn Call.make(self, edit panel: Panel) -> Reply {
  {
    match self {
      :open(item, answer) => {
        panel.open(item, answer)
        Reply.opened
      }
      :label(item, judge, label) => :status(panel.label(item, judge, label))
      :label_all(labels) => :batch(panel.label_all(labels))
      :answer(item, answer) => :verdicts([panel.answer(item, answer)])
      :close(item) => :verdicts([panel.close(item)])
      :close_confident => :verdicts(panel.close_confident())
    }
  } catch refusal {
    :refused(refusal)
  }
}

// `stops` is the chance of a save and a restore before each call.
data Twins { steady: Panel, resumed: Panel, stops: F64, rng: random.Rng }

fn Twins.new(classes: [Str], options: Options, stops: F64, seed: Int) -> Twins {
  panel = Panel.new(classes, options)
  Twins { steady: panel, resumed: panel, stops, rng: random.new(seed) }
}

fn Twins.stop(edit self) {
  @resumed = Panel.restore(@resumed.save())
  @check_reports()
}

fn Twins.call(edit self, call: Call) {
  if @rng.chance(@stops) { @stop() }
  expect call.make(edit @resumed) == call.make(edit @steady)
}

fn Twins.check_reports(self) {
  expect @resumed.classes == @steady.classes and @resumed.options == @steady.options
  expect @resumed.open_items() == @steady.open_items()
  expect @steady.open_items().all(item => @resumed.is_open(item))
  expect @resumed.doubts() == @steady.doubts()
  expect @resumed.agreement() == @steady.agreement()
  expect @resumed.reliabilities() == @steady.reliabilities()
  for each in @steady.reliabilities() {
    expect @resumed.reliability(each.judge) == each
    expect @resumed.confusions(each.judge) == @steady.confusions(each.judge)
  }
}

// This is the only time that the steady panel is saved.
fn Twins.finish(edit self) {
  @check_reports()
  expect @resumed.save() == @steady.save()
  @call(:close_confident)
  for item in @steady.open_items() { @call(:close(item)) }
  @check_reports()
  expect @resumed.save() == @steady.save()
}

// It lets a test make sure that it reached the state that it's about.
fn experience_of(panel: Panel) -> Experience { decode(envelope.unwrap(panel.save())).experience }

// Has a judge label an item, who's right this often and otherwise names any other class.
fn Twins.ask(edit self, item: Str, judge: Str, truth: Int, accuracy: F64) {
  classes = @steady.classes.size
  slip = if @rng.chance(accuracy) { 0 } else { 1 + @rng.below(classes - 1) }
  label = copy @steady.classes[(truth + slip) % classes]
  @call(:label(item, judge, label))
}

const odd_names: [Str] = [
  "",
  `"`,
  "'a'",
  "a,b",
  "a\nb",
  "a\r\nb",
  "\u{0}",
  "a\u{0}",
  "a",
  "\u{e9}",
  "e\u{301}",
]

fn odd_name(edit rng: random.Rng) -> Text { odd_names[rng.below(odd_names.size)] }

test "drawn calls of every kind, with odd names and drawn options" (seed: Int) {
  var rng = random.new(seed)
  min_judges = 1 + rng.below(3)
  options = Options {
    confidence: 0.6 + 0.39 * rng.float(),
    min_judges,
    max_judges: if rng.chance(0.5) { min_judges + rng.below(3) } else { none },
    starting_accuracy: 0.51 + 0.48 * rng.float(),
    starting_weight: 1 + rng.below(6),
  }

  classes = rng.sample(odd_names, 2 + rng.below(odd_names.size - 1))
  var twins = Twins.new(classes, options, stops: 0.1, seed)
  for _ in 0..200 {
    item = odd_name(edit rng)

    // Now and then it's a class that the panel doesn't have.
    class: Text = if rng.chance(0.1) {
      odd_name(edit rng)
    } else {
      classes[rng.below(classes.size)]
    }

    twins.call(match rng.below(22) {
      0 => :open(item, class)
      1 => :answer(item, class)
      2 => :close(item)
      3 => :close_confident
      4..=7 => :open(item, none)
      8 | 9 => :label_all(List.filled_by(rng.below(8), _ => Label {
        item: odd_name(edit rng),
        judge: odd_name(edit rng),
        class: if rng.chance(0.5) { class } else { classes[rng.below(classes.size)] },
      }))
      else => :label(item, odd_name(edit rng), class)
    })
  }

  twins.finish()
}

test "items that are sorted by class, with a save in the middle of each run" {
  var twins = Twins.new(["a", "b", "c"], Options {}, stops: 0.005, each(0..4))
  for n in 0..900 {
    truth = n / 300
    if n > 300 and n % 300 == 50 {
      twins.stop()
      expect experience_of(twins.resumed).run() == truth
    }

    // Some labels go to items that arrived in an earlier run, or are no longer among the latest.
    twins.call(:open("{n}", none))
    earlier = twins.rng.below(n + 1)
    for item in [n, n, n, earlier] {
      judge = twins.rng.below(20)
      twins.ask("{item}", "{judge}", item / 300, 0.75)
    }
  }

  twins.finish()
}

test "a sensor that fails after its work has begun to fade, and a label that's replaced once it has" {
  var twins = Twins.new(["a", "b"], Options { min_judges: 4 }, stops: 0.005, each(0..4))
  twins.call(:open("old", none))
  for sensor in ["0", "1"] { twins.call(:label("old", sensor, "a")) }
  for n in 0..1200 {
    if n == 600 {
      twins.stop()
      expect experience_of(twins.resumed).records["0"].has_faded(0, is_counted: true)
      twins.call(:label("old", "0", "b"))
      twins.check_reports()
    }

    truth = twins.rng.below(2)
    twins.call(:open("item", none))
    twins.ask("item", "0", truth, if n < 600 { 0.97 } else { 0.5 })
    for sensor in 1..5 { twins.ask("item", "{sensor}", truth, 0.8) }
    twins.call(:close("item"))
  }

  twins.stop()
  twins.call(:label("old", "0", "a"))
  failed = twins.resumed.reliability("0") else panic("it has credit")
  expect failed.recent_accuracy < failed.accuracy - 0.1
  twins.finish()
}

// Each volunteer adds only so many known answers, so the first few are made to reach that limit.
test "2,000 volunteers, with test items on a harder class" {
  set_time_limit(120s)
  var twins = Twins.new(["easy", "hard"], Options {}, stops: 0.0005, each(0..2))
  for n in 0..4000 {
    truth = twins.rng.below(2)
    class = copy twins.steady.classes[truth]
    twins.call(:open("{n}", if n < 500 or n % 20 == 0 { class } else { none }))
    for turn in 0..5 {
      volunteer = twins.rng.below(if turn == 0 { 5 } else { 2000 })
      twins.ask("{n}", "{volunteer}", truth, if truth == 0 { 0.95 } else { 0.55 })
    }

    if n % 500 == 250 { twins.stop() }
    if n % 7 == 0 { twins.call(:answer("{n}", class)) }
    if n >= 100 { twins.call(:close("{n - 100}")) }
  }

  expect twins.resumed.reliabilities().size > 1900
  twins.finish()
}

test "two sensors that stick on one class, with saves before and after that's noticed" {
  var twins = Twins.new(["a", "b", "c"], Options {}, stops: 0.02, each(0..4))
  for n in 0..400 {
    truth = twins.rng.below(3)
    twins.call(:open("{n}", none))
    for sensor in twins.rng.sample([0, 1, 2, 3, 4], 5) {
      is_stuck = sensor < 2 and n >= 200
      twins.ask(
        "{n}",
        "{sensor}",
        if is_stuck { 0 } else { truth },
        if is_stuck { 1.0 } else { 0.8 },
      )
    }
  }

  twins.stop()
  record = copy experience_of(twins.resumed).records["0"]
  expect record.latest.is_stuck_on(0, record.whole.items)
  twins.finish()
}
