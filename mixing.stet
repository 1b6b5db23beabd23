// Puts a list of labels in a mixed order.
//
// An item closes on its first labels, so those have to be a fair sample. Each label's place comes
// from a hash of its item and its judge, and so has nothing to do with its class or with how the
// list was sorted. A shuffle with a fixed seed wouldn't do: it would favor the same positions in
// every list of one length, and in sorted lists, those hold the same classes.
//
// An item's labels stay together. Otherwise every item would be counted on its first two, before
// the panel knew how common each class is, and rare classes would seem common from then on.

import siphash { siphash13 }

// This many items are mixed with each other to begin with, so that a new panel sees the judges'
// mistakes before it closes anything. It was chosen by simulation.
const mixed_items = 300

// None are if the list names one class at least this many times as often as any other, since even
// so few would make the other classes seem too common.
const dominance = 2

// A judge says that an item is of this class.
pub data Label { item: Text, judge: Text, class: Text }

// Stands for all that one judge said about one item: how many labels that is, and the position in
// the list of the last, which replaces the others.
pub data Turn {
  last: Size,
  labels: Size = 0,

  // The last label changes what its judge said before the list.
  is_correction: Bool = false,

  // Its item's place among the items, and its own among the turns.
  item_rank: Int = 0,
  rank: Int = 0,
}

// Returns a turn for each judge of each item. Another seed gives another order.
//
// Corrections go first, or else the rest might close an item on a retracted label. Both they and
// the rest are taken one item at a time, apart from the first few items, whose turns are mixed.
pub fn turns(labels: [Label], seed: Int, is_correction: pure fn(Label) -> Bool) -> List<Turn> {
  claim every turn in result {
    is_last(labels, turn.last) and turn.is_correction == is_correction(labels[turn.last])
  }

  claim every at in 0..labels.size {
    if is_last(labels, at) { result.any(turn => turn.last == at) }
  }

  Gathered { corrections, rest, by_class } = gather(labels, seed, is_correction)

  // Corrected items use up the allowance first, and count again if they have other turns.
  var to_mix: Size = if has_dominant_class(by_class) { 0 } else { mixed_items }
  front = in_order(corrections, edit to_mix)
  var ordered = in_order(rest, edit to_mix)

  // Joining them with `+` would copy the long list.
  ordered.replace_range(0, 0, front)
  ordered
}

// A list's turns, and how many of them name each class.
data Gathered { corrections: List<Turn>, rest: List<Turn>, by_class: Map<Str, Int> }

fn gather(labels: [Label], seed: Int, is_correction: pure fn(Label) -> Bool) -> Gathered {
  claim every turn in result.corrections + result.rest {
    is_last(labels, turn.last) and turn.is_correction == is_correction(labels[turn.last])
  }

  claim every at in 0..labels.size {
    if is_last(labels, at) {
      (result.corrections + result.rest).any(turn => turn.last == at)
    }
  }

  var found = Map<(Str, Str), Turn>()
  for at, label in labels {
    invariant every names, turn in found {
      is_last(labels[..at], turn.last)
        and names == (labels[turn.last].item[..], labels[turn.last].judge[..])
        and turn.is_correction == is_correction(labels[turn.last])
    }

    invariant every earlier in labels[..at] { found.has((earlier.item, earlier.judge)) }

    edit turn = found.get_or_insert((label.item, label.judge), Turn { last: at })
    turn.last = at
    turn.labels += 1
    turn.is_correction = is_correction(label)
    of_item = siphash13(key, u64.wrap(seed), label.item)
    turn.item_rank = Int(of_item >> 1)
    turn.rank = Int(siphash13(key, of_item, label.judge) >> 1)
  }

  var corrections = List<Turn>(), rest = List<Turn>(), by_class = Map<Str, Int>()
  rest.reserve(found.size)
  for _, turn in found {
    invariant every names, done in found {
      _rest.has(names) or corrections.has(done) or rest.has(done)
    }

    if turn.is_correction { corrections.push(turn) } else { rest.push(turn) }
    by_class.increment(labels[turn.last].class)
  }

  Gathered { corrections, rest, by_class }
}

fn has_dominant_class(by_class: Map<Str, Int>) -> Bool {
  [.., second, most] = by_class.values().sorted() else return true
  most >= dominance * second
}

// Puts turns in order, one item at a time. As many items as `to_mix` allows are mixed with each
// other first, and are taken off it.
fn in_order(take found: List<Turn>, edit to_mix: Size) -> List<Turn> {
  claim includes(result, old found) and includes(old found, result)

  to_mix -= join_first_items(edit found, to_mix)

  // The sorts are stable, so an item's turns stay in the order of their own ranks.
  found.sort_by_int(turn => turn.rank)
  found.sort_by_int(turn => turn.item_rank)
  found
}

// Gives the first so many items the same rank, so that their turns are mixed as one item's are.
// Returns how many there were.
fn join_first_items(edit found: [Turn], most: Size) -> Size {
  claim every at, turn in found { turn.is_like((old found)[at]) }

  if most == 0 { return 0 }
  var ranks = found.map(turn => turn.item_rank)
  ranks.sort_by_int(rank => rank)
  ranks.dedup()
  ranks.truncate(most)
  last = ranks.last() else return 0
  for edit turn in found {
    if turn.item_rank < last { turn.item_rank = last }
  }

  ranks.size
}

// Returns the position of the last turn that corrects each item, for those that have one.
pub fn last_corrections(labels: [Label], mixed: [Turn]) -> Map<Text, Size> {
  claim every at, turn in mixed {
    if turn.is_correction and labels.get(turn.last) is some(label) {
      result.get(label.item) is some(latest) and at <= latest
    }
  }

  var found = Map<Text, Size>()
  for at, turn in mixed {
    if turn.is_correction { found[labels[turn.last].item] = at }
  }

  found
}

// The order has to be the same in every run, so the key is no secret.
const key: [u8; 16] = [0; 16]

// The claims are written in these terms, which the running code doesn't use.

// There's a label at this position, and no later one replaces it.
pub spec fn is_last(labels: [Label], at: Int) -> Bool {
  0 <= at < labels.size and every later in at + 1..labels.size {
    labels[later].item != labels[at].item or labels[later].judge != labels[at].judge
  }
}

// They're the same turn, whatever their ranks.
spec fn Turn.is_like(self, other: Turn) -> Bool {
  @last == other.last and @is_correction == other.is_correction
}

spec fn includes(whole: [Turn], part: [Turn]) -> Bool {
  every turn in part { whole.any(other => other.is_like(turn)) }
}
