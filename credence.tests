import random

const animals: [Str] = ["fox", "dog", "cat"]

fn panel_with(item: Str, options: Options = Options {}) -> Panel {
  var panel = Panel.new(animals, options)
  panel.open(item)
  panel
}

// All that a running panel holds. A Panel has no `==`, since it has fields that are only for
// claims.
fn Panel.state(self) -> (List<Text>, Options, Map<Text, Class>, Map<Text, Item>, Experience) {
  Panel { classes, options, positions, items, experience, origin: _, closed: _ } = self
  (classes, options, positions, items, experience)
}

test "an item stays open until enough judges agree, and is then forgotten" {
  var panel = panel_with("photo")
  expect panel.label("photo", "ann", "fox") is :needs_opinion(Estimate { class: "fox", .. })
  expect panel.label("photo", "bob", "fox") is :needs_opinion(Estimate { judges: 2, .. })
  :closed(verdict) = panel.label("photo", "cy", "fox") else panic("it's still open")
  expect verdict.item == "photo" and verdict.outcome == :confident("fox")
  expect verdict.estimate.confidence.is_near(0.343 / (0.343 + 2.0 * 0.003375), 1e-12)
  expect panel.items.is_empty()
}

test "a judge who repeats a label adds nothing" {
  var panel = panel_with("photo")
  if each(false, true) { _ = panel.label("photo", "bob", "fox") }
  first = panel.label("photo", "ann", "fox")
  for _ in 0..10 { expect panel.label("photo", "ann", "fox") == first }
}

test "a later label replaces the earlier one" {
  var changed = panel_with("photo"), direct = panel_with("photo")
  _ = changed.label("photo", "ann", "cat")
  _ = changed.label("photo", "bob", "fox")
  _ = direct.label("photo", "ann", "fox")
  expect changed.label("photo", "ann", "fox") == direct.label("photo", "bob", "fox")
  expect changed.close("photo") == direct.close("photo")
  expect changed.state() == direct.state()
}

// Thirty judges have been at work, and "photo" is open with labels from the first few. It takes so
// many judges to close an item that none has closed by itself.
fn busy_panel(judges_on_photo: Size, edit rng: random.Rng) -> Panel {
  var panel = panel_with("photo", Options { min_judges: 10, starting_weight: 1 })
  for n in 0..40 {
    panel.open("{n}")
    for _ in 0..3 {
      _ = panel.label("{n}", "{rng.below(30)}", animals[rng.below(3)])
    }

    if rng.chance(0.3) { _ = panel.answer("{n}", animals[rng.below(3)]) }
    if n < judges_on_photo { _ = panel.label("photo", "{n}", animals[rng.below(3)]) }
  }

  panel
}

test "a replaced label leaves no trace on a busy panel" (seed: Int) {
  var rng = random.new(seed)
  var changed = busy_panel(rng.below(5), edit rng), direct = copy changed
  judge = "{rng.below(6)}"
  for _ in 0..=rng.below(3) { _ = changed.label("photo", judge, animals[rng.below(3)]) }
  expect changed.label("photo", judge, "fox") == direct.label("photo", judge, "fox")
  expect changed.state() == direct.state()
}

// `label` takes the item out of the counts to weigh it, where the others subtract as they go.
test "label, doubts and close give exactly the same estimate" (seed: Int) {
  var rng = random.new(seed)
  var panel = busy_panel(rng.below(5), edit rng)
  :needs_opinion(estimate) = panel.label("photo", "{rng.below(6)}", "fox") else panic("it closed")
  expect panel.doubts().first_where(doubt => doubt.item == "photo")?.estimate == estimate
  expect panel.close("photo").estimate == estimate
}

test "a label that comes after the verdict is refused, so its judge can't count twice" {
  var panel = panel_with("photo")
  for judge in ["ann", "bob", "cy"] { _ = panel.label("photo", judge, "fox") }
  expect panel.label("photo", "ann", "fox") fails :not_open("photo")
  expect panel.close("photo") fails :not_open("photo")
}

test "an item that's closed early is unresolved, whether it has labels or not" {
  var panel = panel_with("photo")
  for judge in ["ann", "bob", "cy"].first_items(each(0..3)) {
    _ = panel.label("photo", judge, "fox")
  }

  expect panel.close("photo").outcome == :unresolved
}

test "a dispute closes as unresolved at max_judges, and a change of mind isn't another judge" {
  var panel = panel_with("photo", Options { max_judges: 2 })
  _ = panel.label("photo", "ann", "cat")
  expect panel.label("photo", "ann", "fox") is :needs_opinion(_)
  expect panel.label("photo", "bob", "dog") is :closed(Verdict { outcome: :unresolved, .. })
}

test "an item closes when its confidence is exactly what was asked, and not just under it" {
  reached = Panel.new(animals).opinion_of("ann", "fox").confidence
  var exact = panel_with("photo", Options { confidence: reached, min_judges: 1 })
  expect exact.label("photo", "ann", "fox") is :closed(Verdict { outcome: :confident("fox"), .. })

  var short = panel_with("photo", Options { confidence: reached + F64.epsilon(), min_judges: 1 })
  expect short.label("photo", "ann", "fox") is :needs_opinion(_)
}

test "a trusted judge closes an item alone only if min_judges allows it" {
  var trusting = panel_with("photo", Options { starting_accuracy: 0.99, min_judges: 1 })
  expect trusting.label("photo", "ann", "fox")
    is :closed(Verdict { outcome: :confident("fox"), .. })

  var careful = panel_with("photo", Options { starting_accuracy: 0.99 })
  expect careful.label("photo", "ann", "fox") is :needs_opinion(_)
  expect careful.close("photo").outcome == :unresolved
}

test "a lone judge gains nothing, even from items that close as confident" {
  options = Options { starting_accuracy: each(0.7, 0.99), min_judges: 1 }
  var panel = Panel.new(animals, options)
  for _ in 0..100 {
    panel.open("photo")
    if panel.label("photo", "ann", "fox") is :needs_opinion(_) { _ = panel.close("photo") }
  }

  expect panel.state() == Panel.new(animals, options).state()
}

test "a lone judge's items don't change what's made of anyone else" {
  var panel = Panel.new(animals)
  for _ in 0..1000 {
    panel.open("photo")
    _ = panel.label("photo", "ann", "dog")
    expect panel.close("photo").outcome == :unresolved
  }

  expect panel.reliability("ann") is none
  panel.open("photo")
  :needs_opinion(estimate) = panel.label("photo", "bob", "fox") else panic("it has closed")
  expect estimate.class == "fox" and estimate.confidence.is_near(0.7, 1e-12)
}

test "judges who have agreed before need less help" {
  var panel = Panel.new(animals)
  for n in 0..30 {
    panel.open("old")
    for judge in ["ann", "bob", "cy"] {
      if panel.label("old", judge, animals[n % 3]) is :closed(_) { break }
    }
  }

  panel.open("new")
  _ = panel.label("new", "ann", "cat")
  expect panel.label("new", "bob", "cat") is :closed(Verdict { outcome: :confident("cat"), .. })
}

// What the panel makes of one label from this judge.
fn Panel.opinion_of(self, judge: Str, label: Str) -> Estimate {
  var trial = copy self
  trial.open("trial")
  if trial.label("trial", judge, label) is :closed(verdict) { return verdict.estimate }
  trial.close("trial").estimate
}

test "a known answer closes an item, and overrules its judges" {
  var panel = panel_with("photo")
  for judge in ["ann", "bob"] { _ = panel.label("photo", judge, "dog") }
  verdict = panel.answer("photo", "fox")
  expect verdict.outcome == :known("fox") and verdict.estimate.class == "dog"
  expect not panel.is_open("photo")
  expect panel.opinion_of("ann", "dog").confidence < panel.opinion_of("newcomer", "dog").confidence
}

test "a lone judge gains credit from a known answer" {
  var panel = panel_with("photo")
  _ = panel.label("photo", "ann", "fox")
  _ = panel.answer("photo", "fox")

  // There have been 5 foxes to 4 of each other class, and Ann has named about 3.8 of the 5.
  // The rest of the number comes from the crowd, which is only Ann, and counts for little.
  expect panel.opinion_of("ann", "fox").confidence.is_near(0.7594333201575, 1e-12)
}

test "a test item takes any number of judges, and credits their last labels when it's closed" {
  var panel = Panel.new(animals, Options { max_judges: 2 })
  panel.open("quiz", answer: "cat")
  for judge in ["ann", "bob", "cy", "dee", "eve"] {
    expect panel.label("quiz", judge, "fox") == :test_item
    expect panel.label("quiz", judge, "cat") == :test_item
  }

  expect panel.experience.records.is_empty()
  expect panel.close("quiz").outcome == :known("cat")
  expect panel.opinion_of("eve", "cat").confidence.is_near(0.7175655343711, 1e-12)
}

test "a test item's answer can be corrected, and doesn't make its class seem common" {
  var panel = Panel.new(animals)
  panel.open("quiz", answer: "cat")
  expect panel.answer("quiz", "dog").outcome == :known("dog")
  panel.open("quiz", answer: "cat")
  expect panel.close("quiz").outcome == :known("cat")
  expect panel.state() == Panel.new(animals).state()
}

test "a test item is never in a run of one class" {
  var panel = Panel.new(animals)
  for n in 0..90 {
    panel.open("photo")
    for judge in ["ann", "bob"] {
      _ = panel.label("photo", judge, if n < 70 { "fox" } else { "dog" })
    }

    if panel.is_open("photo") { _ = panel.close("photo") }
  }

  expect panel.experience.run() == panel.positions["dog"]
  panel.open("quiz", answer: "fox")
  for judge in ["cy", "dee"] { _ = panel.label("quiz", judge, "fox") }
  verdict = panel.close("quiz")
  expect verdict.outcome == :known("fox")
  expect verdict.estimate is Estimate { class: "fox", judges: 2, .. }
  expect verdict.estimate.confidence.is_near(0.979, 0.0005)
}

fn Panel.quiz(edit self, judge: Str, truth: Str, label: Str) {
  @open("quiz", answer: truth)
  _ = @label("quiz", judge, label)
  _ = @close("quiz")
}

test "a stranger is expected to make the crowd's mistakes, but isn't reported to" {
  var panel = Panel.new(animals)
  for n in 0..300 {
    panel.quiz("{n}", "fox", if n % 2 == 0 { "fox" } else { "dog" })
  }

  expect panel.opinion_of("stranger", "dog").confidence < 0.6
  expect panel.opinion_of("stranger", "cat").confidence > 0.65
  expect panel.reliability("stranger") is none and panel.confusions("stranger").is_empty()
  expect panel.reliability("0")
    == Reliability { judge: "0", items: 1, accuracy: 1.0, recent_accuracy: 1.0 }
  expect panel.confusions("0").is_empty()
}

test "an expert's long record doesn't make strangers seem expert" {
  var panel = Panel.new(animals)
  for n in 0..300 {
    panel.quiz("{n}", animals[n % 3], animals[(n + n / 3 % 2) % 3])
  }

  for n in 0..3000 { panel.quiz("ann", animals[n % 3], animals[n % 3]) }
  expect panel.opinion_of("ann", "fox").confidence > 0.98
  expect panel.opinion_of("stranger", "fox").confidence < 0.6
}

test "one busy judge's wrong answers don't make a class seem hard for strangers" {
  var panel = Panel.new(animals)
  for n in 0..300 { panel.quiz("{n}", animals[n % 3], animals[n % 3]) }
  for _ in 0..3000 { panel.quiz("ann", "fox", "dog") }
  expect panel.opinion_of("stranger", "dog").confidence > 0.75
}

// With three classes, a stretch is 192 items.
test "old work fades a stretch at a time, but stays in a judge's record" {
  var panel = Panel.new(animals)
  for n in 0..576 {
    panel.quiz("ann", animals[n % 3], if n < 192 { animals[n % 3] } else { "fox" })
    found = panel.reliability("ann") else panic("she has credit")
    expect found.items == n + 1 and (found.recent_accuracy == found.accuracy) == (n + 1 < 384)
  }

  expect panel.reliability("ann")
    == Reliability { judge: "ann", items: 576, accuracy: 5.0 / 9.0, recent_accuracy: 1.0 / 3.0 }
  expect panel.confusions("ann").map(each => (each.items, each.rate))
    == List.filled(2, (128.0, 2.0 / 3.0))
  expect panel.opinion_of("ann", "fox").confidence < 0.35
}

test "a judge's latest confusions are expected, even if they're right as often as ever" {
  var panel = Panel.new(animals)
  for (items, mistake) in [(each(600, 30_000), "dog"), (600, "cat")] {
    for n in 0..items {
      panel.quiz("ann", animals[n % 3], if n % 6 == 0 { mistake } else { animals[n % 3] })
    }
  }

  expect panel.opinion_of("ann", "dog").confidence > 0.97
  expect panel.opinion_of("ann", "cat").confidence.is_near(2.0 / 3.0, 0.02)
}

// These judges label some items one at a time, and are each right on four in five.
fn Panel.work(edit self, judges: [Str], items: Size, edit rng: random.Rng) {
  for _ in 0..items {
    truth = rng.below(3)
    @open("work")
    for judge in judges {
      label = animals[if rng.chance(0.7) { truth } else { rng.below(3) }]
      if @label("work", judge, label) is :closed(_) { break }
    }

    if @is_open("work") { _ = @close("work") }
  }
}

test "only a judge's own credited items make their work fade" {
  var panel = Panel.new(animals), rng = random.new(each(0..3))
  panel.work(["ann", "bob"], 5000, edit rng)
  before = copy panel
  panel.work(["ann"], 5000, edit rng)
  expect panel.reliability("ann") == before.reliability("ann")
  expect panel.opinion_of("ann", "fox") == before.opinion_of("ann", "fox")
  expect panel.state() == before.state()

  panel.work(["cy", "dee"], 5000, edit rng)
  expect panel.reliability("ann") == before.reliability("ann")
}

// The photo is credited at each side of a stretch's end, and labeled again at each side of later
// ones. Ann's record begins with a bad spell, so that it matters what has faded.
test "a replaced label leaves no trace and fades nothing, however long its item has been open" {
  var changed = panel_with("photo", Options { min_judges: 10 }), rng = random.new(0)
  for n in 0..each(190..194) { changed.quiz("ann", animals[n % 3], "cat") }
  changed.work(["ann", "bob"], each(0, 192), edit rng)
  for judge in ["ann", "bob"] { _ = changed.label("photo", judge, "dog") }
  changed.work(["ann", "bob"], each(0, 1, 191, 192, 384, 1000), edit rng)

  var direct = copy changed
  judge = each("ann", "cy")
  for _ in 0..200 { _ = changed.label("photo", judge, animals[rng.below(3)]) }
  :needs_opinion(estimate) = changed.label("photo", judge, "fox") else panic("it has closed")
  expect direct.label("photo", judge, "fox") == :needs_opinion(estimate)
  expect changed.state() == direct.state()
  expect changed.close("photo").estimate == estimate
}

test "a waiting label loses weight when its judge fails, and gains none when they're repaired" {
  var panel = panel_with("photo", Options { min_judges: 10 })
  for n in 0..3000 {
    panel.quiz("failed", animals[n % 3], animals[n % 3])
    panel.quiz("repaired", animals[n % 3], animals[n / 3 % 3])
  }

  for judge in ["failed", "repaired"] { _ = panel.label("photo", judge, "fox") }
  expect panel.doubts()[0].estimate.confidence > 0.99
  for n in 0..600 {
    panel.quiz("failed", animals[n % 3], animals[n / 3 % 3])
    panel.quiz("repaired", animals[n % 3], animals[n % 3])
  }

  expect panel.doubts()[0].estimate.confidence < 0.5
}

// Ann sticks on fox. The photo is credited at each side of the end of her latest items.
test "a replaced label leaves no trace among a stuck judge's latest votes" {
  var changed = panel_with("photo", Options { min_judges: 10 }), rng = random.new(0)
  since = each(0, 1, 62, 63, 64, 65)
  for n in 0..=70 + since {
    if n == 70 {
      for judge in ["ann", "bob"] { _ = changed.label("photo", judge, "fox") }
    }

    changed.open("work")
    _ = changed.label("work", "ann", "fox")
    for judge in ["bob", "cy"] { _ = changed.label("work", judge, animals[n % 3]) }
    _ = changed.close("work")
  }

  expect changed.opinion_of("ann", "fox").confidence < 0.4
  var direct = copy changed
  judge = each("ann", "bob", "cy")
  for _ in 0..20 { _ = changed.label("photo", judge, animals[rng.below(3)]) }
  :needs_opinion(estimate) = changed.label("photo", judge, "fox") else panic("it has closed")
  expect direct.label("photo", judge, "fox") == :needs_opinion(estimate)
  expect changed.state() == direct.state()
  expect changed.close("photo").estimate == estimate
}

test "extreme starting options still give an estimate" {
  options = Options {
    starting_accuracy: each(0.34, 1.0 - F64.epsilon() / 2.0),
    starting_weight: each(1, Int.max_value()),
    min_judges: 1000,
  }

  var panel = panel_with("photo", options)
  for n in 0..300 { panel.quiz("{n}", "fox", "fox") }
  for n in 0..300 { _ = panel.label("photo", "{n}", animals[n % 3]) }
  expect 0.33 < panel.close("photo").estimate.confidence <= 1.0
}

test "reliability and confusions follow a judge's record" {
  var panel = Panel.new(animals)
  panel.quiz("ann", "cat", "dog")
  for label in ["fox", "dog", "dog", "fox"] { panel.quiz("ann", "fox", label) }
  panel.quiz("bob", "cat", "cat")

  expect panel.reliabilities() == [
    Reliability { judge: "bob", items: 1, accuracy: 1.0, recent_accuracy: 1.0 },
    Reliability { judge: "ann", items: 5, accuracy: 0.4, recent_accuracy: 0.4 },
  ]

  expect panel.confusions("ann") == [
    Confusion { truth: "fox", label: "dog", items: 2.0, rate: 0.5 },
    Confusion { truth: "cat", label: "dog", items: 1.0, rate: 1.0 },
  ]

  expect panel.confusions("bob").is_empty()
}

test "confusions that are equally common are in the order of the panel's classes" {
  var panel = Panel.new(animals)
  for (truth, label) in [("cat", "fox"), ("fox", "cat"), ("dog", "fox"), ("fox", "dog")] {
    panel.quiz("ann", truth, label)
  }

  expect panel.confusions("ann").map(each => "{each.truth} as {each.label}")
    == ["fox as dog", "fox as cat", "dog as fox", "cat as fox"]
}

test "an item credits a judge once somebody else labels it, and not again when it closes" {
  var panel = panel_with("photo")
  _ = panel.label("photo", "ann", "fox")
  expect panel.reliability("ann") is none and panel.confusions("ann").is_empty()
  for _ in 0..3 { _ = panel.label("photo", "bob", "fox") }
  expect panel.reliabilities().map(each => each.items) == [1, 1]

  // It's unresolved, so they're only as right as the item is likely to be a fox.
  verdict = panel.close("photo")
  expect verdict.outcome == :unresolved
  accuracy = (verdict.estimate.confidence * 1048576.0).round() / 1048576.0
  expect panel.reliability("ann")
    == Reliability { judge: "ann", items: 1, accuracy, recent_accuracy: accuracy }
}

test "agreement counts each item once, open or closed, by its judges' last labels" {
  var panel = panel_with("one")
  panel.open("two")
  for judge in ["ann", "bob"] {
    _ = panel.label("one", judge, "fox")
    _ = panel.label("two", judge, if judge == "ann" { "dog" } else { "cat" })
  }

  _ = panel.label("two", "ann", "cat")
  while_open = panel.agreement()
  _ = panel.close("one")
  _ = panel.answer("two", "dog")
  expect panel.agreement() == Agreement { items: 2, observed: 1.0, by_chance: 0.5, kappa: 1.0 }
  expect panel.agreement() == while_open
}

test "doubts come least certain first, and say who has been asked" {
  var panel = panel_with("labeled")
  panel.open("untouched")
  panel.open("quiz", answer: "fox")
  _ = panel.label("labeled", "ann", "cat")
  expect panel.doubts().map(doubt => doubt.item) == ["untouched", "labeled"]
  expect panel.doubts()[1].labeled_by == ["ann"]
  expect panel.open_items().sorted() == ["labeled", "quiz", "untouched"]
}

test "doubts that are equally certain are listed by name, whichever class they were given" {
  classes: [Str] = ["a", "b", "c", "d"]
  var panel = Panel.new(classes)
  for n in 0..8 {
    panel.open("{n}")
    _ = panel.label("{n}", "ann", classes[n % 4])
  }

  expect panel.doubts().map(doubt => doubt.item) == ["0", "1", "2", "3", "4", "5", "6", "7"]
}

test "the order in which the classes are listed doesn't change any ranking" (seed: Int) {
  var rng = random.new(seed)
  classes = List.filled_by(2 + rng.below(9), class => "{class}")
  shuffled = rng.sample(classes, classes.size)
  options = Options { min_judges: 10, starting_accuracy: 0.51 + 0.48 * rng.float() }
  var one = Panel.new(classes.map(name => name[..]), options)
  var other = Panel.new(shuffled.map(name => name[..]), options)
  for n in 0..20 {
    one.open("{n}")
    other.open("{n}")
  }

  for _ in 0..30 {
    (item, judge) = ("{rng.below(20)}", "{rng.below(5)}")
    label = classes[rng.below(classes.size)]
    _ = one.label(item, judge, label)
    _ = other.label(item, judge, label)
    expect one.doubts().map(doubt => doubt.item) == other.doubts().map(doubt => doubt.item)
    expect one.reliabilities() == other.reliabilities()
  }
}

test "a waiting item can be closed once its judge has earned trust" {
  var panel = panel_with("by ann", Options { min_judges: 1 })
  panel.open("by bob")
  _ = panel.label("by ann", "ann", "cat")
  _ = panel.label("by bob", "bob", "cat")
  expect panel.close_confident().is_empty()

  for n in 0..90 { panel.quiz("ann", animals[n % 3], animals[n % 3]) }
  panel.open("quiz", answer: "fox")
  _ = panel.label("quiz", "ann", "fox")
  expect panel.doubts().map(doubt => doubt.item) == ["by bob"]
  expect panel.close_confident().map(verdict => verdict.outcome) == [:confident("cat")]
  expect panel.open_items().sorted() == ["by bob", "quiz"]
}

test "closing one waiting item can settle one that was opened before it" {
  // Bob's word is worth 0.66 at first, and 0.7195 after the item that he shares with Ann.
  var panel = panel_with("by bob", Options { confidence: 0.71, min_judges: 1 })
  panel.open("by both")
  _ = panel.label("by bob", "bob", "fox")

  // Two new judges would close this one at once, so Ann starts with a poor record.
  for _ in 0..20 { panel.quiz("ann", "fox", "dog") }
  for judge in ["ann", "bob"] {
    expect panel.label("by both", judge, "fox") is :needs_opinion(_)
  }

  for _ in 0..20 { panel.quiz("ann", "fox", "fox") }

  expect panel.doubts().map(doubt => doubt.item) == ["by bob"]
  expect panel.close_confident().map(verdict => verdict.item) == ["by both", "by bob"]
}

test "a refused call changes nothing" {
  var panel = panel_with("photo")
  _ = panel.label("photo", "ann", "fox")
  before = copy panel
  expect panel.open("photo") fails :already_open("photo")
  expect panel.label("photo", "ann", "owl") fails :unknown_class("owl")
  expect panel.label("other", "ann", "fox") fails :not_open("other")
  expect panel.open("other", answer: "owl") fails :unknown_class("owl")
  expect panel.answer("photo", "owl") fails :unknown_class("owl")
  expect panel.answer("other", "fox") fails :not_open("other")
  expect panel.state() == before.state()
}

expect Panel.new([]) fails :too_few_classes
expect Panel.new(["fox"]) fails :too_few_classes
expect Panel.new(["fox", "dog", "fox"]) fails :repeated_class("fox")
expect Panel.new(["fox", "dog"], Options { starting_accuracy: 0.5 }) fails :no_better_than_chance
expect Panel.new(animals, Options { min_judges: 3, max_judges: 2 }) fails :max_below_min

test "a failure says what was wrong" {
  expect "{Refusal.already_open("a")}" == `the item "a" is already open`
  expect "{Refusal.not_open("a")}" == `the item "a" has closed, or was never opened`
  expect "{Refusal.unknown_class("owl")}" == `"owl" isn't one of the panel's classes`
  expect "{BadSetup.too_few_classes}" == "a panel needs at least two classes"
  expect "{BadSetup.repeated_class("fox")}" == `the class "fox" is listed twice`
  expect "{BadSetup.no_better_than_chance}" == "starting_accuracy has to be better than guessing"
  expect "{BadSetup.max_below_min}" == "max_judges is less than min_judges"
}

test "a restored panel holds all that the saved one did" (seed: Int) {
  var rng = random.new(seed)
  panel = busy_panel(rng.below(5), edit rng)
  expect Panel.restore(panel.save()).state() == panel.state()
}

// A forgery has a sound envelope, so it may give a panel. It just mustn't panic or hang.
test "a forged save is refused as damaged, or gives a panel" (seed: Int) {
  var rng = random.new(seed)
  genuine = copy envelope.unwrap(busy_panel(3, edit rng).save())
  for _ in 0..100 {
    var forged = copy genuine
    for _ in 0..=rng.below(3) {
      at = rng.below(forged.size)
      match rng.below(4) {
        0 => forged.insert(at, u8(rng.below(256)))
        1 => _ = forged.remove(at)
        else => forged[at] = u8(rng.below(256))
      }
    }

    _ = Panel.restore(envelope.wrap(forged)) catch e { expect e is :damaged }
  }
}

test "a sound envelope is refused unless it holds just one panel that could have been made" {
  panel = panel_with("photo")
  genuine = copy envelope.unwrap(panel.save())
  for size in 0..genuine.size {
    expect Panel.restore(envelope.wrap(genuine[..size])) fails :damaged
  }

  expect Panel.restore(envelope.wrap(genuine + [0])) fails :damaged

  setup = Setup { classes: each([], ["fox"], ["fox", "dog", "fox"]), options: Options {} }
  forged = contents.encode(setup, panel.items, panel.experience)
  expect Panel.restore(envelope.wrap(forged)) fails :damaged
}
