// What a user can choose about a panel.

pub type Accuracy = F64 where 0.0 < it < 1.0
pub type Count = Int where it >= 1

pub data Options {
  // How often a new judge is assumed to be right. It has to be better than guessing.
  starting_accuracy: Accuracy = 0.7,

  // How many items of each class that assumption is worth. More makes opinions of judges steadier,
  // and slower to change.
  starting_weight: Count = 4,
}
