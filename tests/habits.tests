// How a simulated judge labels an item. Classes are named by their positions.

import random

pub type Habit =
  | skilled(Skill)
  | guesses
  | stuck(Int)         // Always names this class.
  | always_next        // Always names the class after the true one.
  | misses_first(F64)  // Is right, except for calling this share of the first class the second.

// A judge is right this often, less the handicap on an item of the second class.
pub data Skill { accuracy: F64, mistakes: Mistakes = :any_class, handicap: F64 = 0.0 }

// What a judge names when they're wrong.
pub type Mistakes =
  | any_class
  | lookalike    // The classes come in pairs.
  | first_class  // They name it whenever they're unsure, even if it's right.
  | next_class   // Each class has a lookalike, but it doesn't go both ways.

pub fn skilled(accuracy: F64, mistakes: Mistakes = :any_class) -> Habit {
  :skilled(Skill { accuracy, mistakes })
}

pub fn judges(count: Size, accuracy: F64, mistakes: Mistakes = :any_class) -> List<Habit> {
  List.filled(count, skilled(accuracy, mistakes))
}

pub fn Habit.label(self, truth: Int, classes: Size, edit rng: random.Rng) -> Int {
  match self {
    :skilled(skill) => {
      accuracy = if truth == 1 { skill.accuracy - skill.handicap } else { skill.accuracy }
      if rng.chance(accuracy) { truth } else { skill.mistakes.instead_of(truth, classes, edit rng) }
    }
    :guesses => rng.below(classes)
    :stuck(class) => class
    :always_next => (truth + 1) % classes
    :misses_first(share) => if truth == 0 and rng.chance(share) { 1 } else { truth }
  }
}

pub fn Mistakes.instead_of(self, truth: Int, classes: Size, edit rng: random.Rng) -> Int {
  match self {
    :any_class => (truth + 1 + rng.below(classes - 1)) % classes
    :lookalike => truth ^ 1
    :first_class => 0
    :next_class => (truth + 1) % classes
  }
}
