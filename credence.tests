const animals: [Str] = ["fox", "dog", "cat"]

fn panel_with(item: Str, options: Options = Options {}) -> Panel {
  var panel = Panel.new(animals, options)
  panel.open(item)
  panel
}

test "an item stays open until enough judges agree, and is then forgotten" {
  var panel = panel_with("photo")
  expect panel.label("photo", "ann", "fox") is :needs_opinion(Estimate { class: "fox", .. })
  expect panel.label("photo", "bob", "fox") is :needs_opinion(Estimate { judges: 2, .. })
  :closed(verdict) = panel.label("photo", "cy", "fox") else panic("it's still open")
  expect verdict.item == "photo" and verdict.outcome == :confident("fox")
  expect verdict.estimate.confidence.is_near(0.343 / (0.343 + 2.0 * 0.003375), 1e-12)
  expect panel.items.is_empty()
}

test "a judge who repeats a label adds nothing" {
  var panel = panel_with("photo")
  first = panel.label("photo", "ann", "fox")
  for _ in 0..10 { expect panel.label("photo", "ann", "fox") == first }
}

test "a later label replaces the earlier one" {
  var changed = panel_with("photo"), direct = panel_with("photo")
  _ = changed.label("photo", "ann", "cat")
  _ = changed.label("photo", "bob", "fox")
  _ = direct.label("photo", "ann", "fox")
  expect changed.label("photo", "ann", "fox") == direct.label("photo", "bob", "fox")
  expect changed.close("photo") == direct.close("photo")
  expect changed == direct
}

test "a label that comes after the verdict is refused, so its judge can't count twice" {
  var panel = panel_with("photo")
  for judge in ["ann", "bob", "cy"] { _ = panel.label("photo", judge, "fox") }
  expect panel.label("photo", "ann", "fox") fails :not_open("photo")
  expect panel.close("photo") fails :not_open("photo")
}

test "an item that's closed early is unresolved, whether it has labels or not" {
  var panel = panel_with("photo")
  for judge in ["ann", "bob", "cy"].first_items(each(0..3)) {
    _ = panel.label("photo", judge, "fox")
  }

  expect panel.close("photo").outcome == :unresolved
}

test "a dispute closes as unresolved at max_judges, and a change of mind isn't another judge" {
  var panel = panel_with("photo", Options { max_judges: 2 })
  _ = panel.label("photo", "ann", "cat")
  expect panel.label("photo", "ann", "fox") is :needs_opinion(_)
  expect panel.label("photo", "bob", "dog") is :closed(Verdict { outcome: :unresolved, .. })
}

test "a trusted judge closes an item alone, unless min_judges asks for more" {
  var trusting = panel_with("photo", Options { starting_accuracy: 0.99 })
  expect trusting.label("photo", "ann", "fox")
    is :closed(Verdict { outcome: :confident("fox"), .. })

  var careful = panel_with("photo", Options { starting_accuracy: 0.99, min_judges: 2 })
  expect careful.label("photo", "ann", "fox") is :needs_opinion(_)
  expect careful.close("photo").outcome == :unresolved
}

test "a lone judge gains nothing, even from items that close as confident" {
  options = Options { starting_accuracy: each(0.7, 0.99) }
  var panel = Panel.new(animals, options)
  for _ in 0..100 {
    panel.open("photo")
    if panel.label("photo", "ann", "fox") is :needs_opinion(_) { _ = panel.close("photo") }
  }

  expect panel == Panel.new(animals, options)
}

test "judges who have agreed before need less help" {
  var panel = Panel.new(animals)
  for n in 0..30 {
    panel.open("old")
    for judge in ["ann", "bob", "cy"] {
      if panel.label("old", judge, animals[n % 3]) is :closed(_) { break }
    }
  }

  panel.open("new")
  _ = panel.label("new", "ann", "cat")
  expect panel.label("new", "bob", "cat") is :closed(Verdict { outcome: :confident("cat"), .. })
}

test "a refused call changes nothing" {
  var panel = panel_with("photo")
  _ = panel.label("photo", "ann", "fox")
  before = copy panel
  expect panel.open("photo") fails :already_open("photo")
  expect panel.label("photo", "ann", "owl") fails :unknown_class("owl")
  expect panel.label("other", "ann", "fox") fails :not_open("other")
  expect panel == before
}

expect Panel.new([]) fails :too_few_classes
expect Panel.new(["fox"]) fails :too_few_classes
expect Panel.new(["fox", "dog", "fox"]) fails :repeated_class("fox")
expect Panel.new(["fox", "dog"], Options { starting_accuracy: 0.5 }) fails :no_better_than_chance
expect Panel.new(animals, Options { min_judges: 3, max_judges: 2 }) fails :max_below_min
