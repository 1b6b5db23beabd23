// Five simulated volunteers sort photographs from a trail camera. The panel is told nothing about
// them, and works out whom to believe.

import credence { Panel, Verdict }
import random

const animals: [Str] = ["fox", "dog", "cat"]
const photo_count = 2000

// The simulation knows these habits, and the panel doesn't.
type Volunteer = ann | bob | cy | dee | eve

fn Volunteer.look_at(self, animal: Str, edit rng: random.Rng) -> Str {
  guess = animals[rng.below(animals.size)]
  match self {
    :ann => if rng.chance(0.95) { animal } else { guess }
    :bob => if rng.chance(0.75) { animal } else { guess }
    :cy => if animal == "fox" and rng.chance(0.5) { "dog" } else { animal }
    :dee => guess
    :eve => if rng.chance(0.7) { "cat" } else { animal }
  }
}

// Asks one volunteer after another, for as long as the photo needs another opinion.
fn sort_photo(edit panel: Panel, photo: Str, animal: Str, edit rng: random.Rng) -> Verdict {
  for volunteer in rng.sample(Volunteer.all, Volunteer.all.size) {
    status = panel.label(photo, volunteer.name, volunteer.look_at(animal, edit rng))
    if status is :closed(verdict) { return verdict }
  }

  panel.close(photo)
}

fn percent(share: F64) -> Text { "{(100.0 * share).to_fixed(0)}%" }

fn print_judges(panel: Panel) {
  for each in panel.reliabilities() {
    Console.print("{each.judge} is right on {percent(each.accuracy)} of {each.items} photos")
    for mistake in panel.confusions(each.judge).filter(mistake => mistake.rate >= 0.2) {
      Console.print(
        "  calls a {mistake.truth} a {mistake.label} {percent(mistake.rate)} of the time"
      )
    }
  }
}

fn main() {
  var panel = Panel.new(animals), rng = random.new(1)
  var right = 0, wrong = 0, unresolved = 0, known = 0, labels = 0
  for number in 0..photo_count {
    photo = "photo {number}"
    animal = animals[rng.below(animals.size)]

    // A ranger has already identified one photo in fifty.
    panel.open(photo, answer: if number % 50 == 0 { animal } else { none })
    verdict = sort_photo(edit panel, photo, animal, edit rng)
    labels += verdict.estimate.judges
    match verdict.outcome {
      :confident(class) => if class == animal { right += 1 } else { wrong += 1 }
      :known(_) => known += 1
      :unresolved => unresolved += 1
    }
  }

  Console.print("{photo_count} photos took {labels} labels")
  Console.print("{right} right, {wrong} wrong, {unresolved} unresolved, {known} known")
  if panel.agreement() is some(agreement) {
    Console.print("agreement beyond chance: {agreement.kappa.to_fixed(2)}")
  }

  print_judges(panel)
}
