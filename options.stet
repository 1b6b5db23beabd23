// What a user can choose about a panel.

// It's over a half so that a tie is never confident, and under 1 since no judge is beyond doubt.
pub type Confidence = F64 where 0.5 < it < 1.0

pub type Accuracy = F64 where 0.0 < it < 1.0
pub type Count = Int where it >= 1

pub data Options {
  // An item is confident once its likeliest class is at least this likely.
  confidence: Confidence = 0.95,

  // No item is confident with fewer judges than this. With 1, a trusted judge can close items
  // alone. That saves labels, but nobody notices if that judge goes bad, and the judges seem worse
  // than they are, since only the harder items are left to credit them.
  min_judges: Count = 2,

  // An item that still isn't confident with this many judges is closed as unresolved.
  max_judges: Count? = none,

  // How often a judge is assumed to be right, until labels show more. It has to be better than
  // guessing.
  starting_accuracy: Accuracy = 0.7,

  // How many items of each class that assumption is worth. More makes opinions of judges and
  // of the crowd steadier, and slower to change.
  starting_weight: Count = 4,
}

// The options that a user can change on restoring a panel. Any that's left out stays as saved. The
// starting accuracy and weight aren't here, since what the panel has learned rests on them.
pub data NewOptions {
  confidence: Confidence? = none,
  min_judges: Count? = none,
  max_judges: NewLimit = :as_saved,
}

pub type NewLimit = as_saved | at_most(Count) | no_limit

pub fn NewOptions.applied_to(self, saved: Options) -> Options {
  claim identical(result.starting_accuracy, saved.starting_accuracy)
  claim result.starting_weight == saved.starting_weight
  claim if @confidence is none { identical(result.confidence, saved.confidence) }
  claim if @min_judges is none { result.min_judges == saved.min_judges }
  claim if @max_judges is :as_saved { result.max_judges == saved.max_judges }
  claim if @confidence is some(confidence) { identical(result.confidence, confidence) }
  claim if @min_judges is some(fewest) { result.min_judges == fewest }
  claim if @max_judges is :at_most(most) { result.max_judges == most }
  claim if @max_judges is :no_limit { result.max_judges is none }

  Options {
    ..saved,
    confidence: @confidence else saved.confidence,
    min_judges: @min_judges else saved.min_judges,
    max_judges: match @max_judges {
      :as_saved => saved.max_judges
      :at_most(most) => most
      :no_limit => none
    },
  }
}
