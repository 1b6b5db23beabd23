# credence
A Stet package that combines labels from unreliable judges as they arrive, such as volunteers sorting photographs or sensors naming a material. It learns each judge's typical confusions, closes an item once it's confident, and says when one needs another opinion. It keeps only the open items and the tables of the judges and the crowd, in memory, and can save those as bytes to carry on from later.

Add it to your project with `stet add PATH_TO_THIS_FOLDER local/credence`.

```stet
import local/credence { Panel, Verdict }

fn report(verdict: Verdict) {
  match verdict.outcome {
    :confident(class) | :known(class) => Console.print("{verdict.item} is a {class}")
    :unresolved => Console.print("{verdict.item} is unresolved")
  }
}

fn main() {
  var panel = Panel.new(["fox", "dog", "cat"])
  for photo in ["one", "two"] { panel.open(photo) }

  labels = [
    ("one", "ann", "fox"),
    ("two", "ann", "cat"),
    ("one", "bob", "fox"),
    ("two", "bob", "dog"),
    ("one", "cy", "fox"),
    ("one", "dee", "dog"),
  ]

  for (photo, judge, label) in labels {
    // A label that comes after the verdict is refused.
    if not panel.is_open(photo) { continue }
    if panel.label(photo, judge, label) is :closed(verdict) { report(verdict) }
  }

  for doubt in panel.doubts() { Console.print("{doubt.item} needs another opinion") }

  // Nobody else is coming.
  for photo in panel.open_items() { report(panel.close(photo)) }
}
```
It prints:

    one is a fox
    two needs another opinion
    two is unresolved

For a log or an export, use [`label_all`](#a-whole-list-of-labels) in place of that loop. demo/main.stet is a longer program, in which a panel works out the habits of five volunteers.

## Calls
| Call | What it does |
|-|-|
| `Panel.new(classes, options)` | Makes a panel for two or more classes. Judges join by labeling. |
| `open(item)` | Starts taking labels for an item. |
| `open(item, answer: class)` | Starts a test item, which takes any number of labels, and credits their judges when you close it. |
| `label(item, judge, class)` | Takes a label, and returns `:needs_opinion(estimate)`, `:closed(verdict)` or `:test_item`. |
| `label_all(labels)` | Takes a whole list of labels in a mixed order, and returns the `verdicts` and how many labels it `skipped`. |
| `answer(item, class)` | Closes an open item with its known answer. |
| `close(item)` | Closes an item with the labels that it has. |
| `close_confident()` | Closes the items that have become confident with no new label, as their judges earned trust elsewhere. Call it now and then if items wait long. |
| `doubts()` | Lists the items that need another opinion, the least certain first, and who has labeled each. |
| `is_open(item)`, `open_items()` | Say what's still open. |
| `reliability(judge)`, `reliabilities()` | Say how many items a judge has been credited with, and the share that they got right. `accuracy` covers their whole record, and `recent_accuracy` shows a failure or a repair. The list is ranked by `accuracy`. |
| `confusions(judge)` | Lists what a judge mistakes for what, the commonest first. |
| `agreement()` | Gives Cohen's kappa between the first two judges of each item: 1 is perfect, and 0 is chance. |
| `save()` | Returns the whole panel as bytes, for you to store. It changes nothing. |
| `Panel.restore(bytes, new_options)` | Gives back the panel that was saved, with its own options or with some new ones. |

A call fails with a `Refusal` if its item isn't open (or for `open`, already is), or if its class isn't one of the panel's. `label_all` fails only for a class.

| Option | Default | Meaning |
|-|-|-|
| `confidence` | 0.95 | How likely an item's best class has to be. It's over 0.5 and under 1. |
| `min_judges` | 2 | No item is confident with fewer judges. With 1, a trusted judge can close items alone and unchecked. |
| `max_judges` | none | An item that isn't confident with this many judges closes as unresolved. |
| `starting_accuracy` | 0.7 | How often a judge is assumed to be right, until labels show what the crowd is like. |
| `starting_weight` | 4 | How many items of each class that assumption is worth. More also makes each judge slower to stand out from the crowd. |

Pass them as in `Panel.new(classes, Options { confidence: 0.99, max_judges: 5 })`.

## A whole list of labels
Pass stored labels, such as a day's log or an export, to `label_all`. It takes the items in a mixed order, and mixes each one's labels, so it doesn't matter how they're sorted. It skips those whose item isn't open.

```stet
import local/credence { Label, Panel }

fn main() {
  var panel = Panel.new(["fox", "dog", "cat"])
  for photo in ["one", "two"] { panel.open(photo) }

  batch = panel.label_all([
    Label { item: "two", judge: "ann", class: "cat" },
    Label { item: "one", judge: "ann", class: "fox" },
    Label { item: "one", judge: "bob", class: "fox" },
    Label { item: "one", judge: "cy", class: "fox" },
    Label { item: "one", judge: "dee", class: "fox" },
  ])

  for verdict in batch.verdicts {
    match verdict.outcome {
      :confident(class) | :known(class) => Console.print("{verdict.item} is a {class}")
      :unresolved => Console.print("{verdict.item} is unresolved")
    }
  }

  Console.print("skipped: {batch.skipped}")
}
```
It prints:

    one is a fox
    skipped: 1

- Each label that it takes does just what `label` does, apart from corrections. The verdicts are in the order that their items closed. It opens nothing, and doesn't call `close_confident()`.
- It finishes with one item before it starts the next, which keeps verdicts on [rare classes](#rare-classes) as honest as they are one item at a time. Only its first 300 items are mixed with each other, which helps a new panel, and not even those if it names one class at least twice as often as any other.
- A label is skipped if its item closed during the call, closed before it, or was never opened.
- If a judge labels an item more than once, only the last of those in the list is taken, so keep them in the order that they were given. The earlier ones count as skipped only if the last is.
- A label that changes what its judge said before the call goes ahead of the rest. All of an item's corrections count before it can close, so none of them is skipped, and only the last of them can close it.
- If any label names an unknown class, even on an item that isn't open, the call is refused for the first of those, and changes nothing.
- It needs no seed. The same list, given to the same panel, has the same result in any run.

With five classes and 5,000 items, each labeled by seven of 2,000 judges who are 70% right, 91% to 94% of the items closed, and 96% to 98% of those were right, just as with shuffled labels. Passed in one by one and sorted by class, 82% to 85% were right.

**A list has no times, so a judge who changes is followed only from one list to the next. Pass a long log in parts if a judge may have changed during it.** Keep an item's labels in one part. Where the sensor that's [described below](#when-a-judge-changes) failed halfway through a list, 96% to 97% of the verdicts on the next 5,000 or so items were right with lists of 500 or 2,000 items, and 94% to 96% with lists of 10,000.

## Saving and carrying on
You can save a panel between any two calls. The one that you restore answers every later call exactly as if it had never stopped, and restoring twice gives two independent panels. The same calls in the same order give the same bytes, in any run, so you can compare panels by them. A save holds the names of the classes, the judges and the open items, but of no closed item. Its size goes by the open items and the judges' tables, and not by how many items have closed.

**Items that closed after the last save are open again in the restored panel, or missing from it if they were opened after the save too.** All the labels since then are gone as well. If you had already stored those items' verdicts, they'll get a second one, which may differ. If you store a verdict only after the save that follows it, a stop in between loses it, since the save doesn't have it. So hold verdicts back until the next save, and **store them together with it, in one file or one transaction,** along with how far you've got in your input. Publish only those that are stored, and after a restart, pass in the input from that point again.

This program, which is resume/main.stet, does that. It can be stopped at any moment, and run again, even while its input is being written. A line counts only once its newline is there, and until then it waits for a later run.

```stet
import bytes { Bytes }
import local/credence { BadSave, Panel, Verdict }
import io

// These share one file, so a stop can never keep one of them without the others.
data Progress is Bytes { panel: List<u8>, lines_done: Size, verdicts: List<Verdict> }

type BadInput = bad_line(Text) | lines_missing | not_utf8

fn load() -> Progress {
  // Only a missing file means a new project. Starting afresh for any other would overwrite it.
  file = io.read("progress.bin") catch io.Error { reason: :missing, .. } {
    return Progress { panel: Panel.new(["fox", "dog", "cat"]).save(), lines_done: 0, verdicts: [] }
  }

  bytes.try_decode<Progress>(file) else fail BadSave.damaged
}

// A line such as "one" opens a photo, and "one,ann,fox" labels it.
fn follow(edit panel: Panel, line: Str) -> Verdict? {
  match line.split(',').list() {
    [photo] => panel.open(photo)
    [photo, judge, label] => if panel.is_open(photo) {
      if panel.label(photo, judge, label) is :closed(verdict) { return verdict }
    }
    else => fail BadInput.bad_line(line)
  }

  none
}

// Works through the lines that are new since the last save, and returns all the verdicts so far.
fn catch_up(lines: [Str], lines_per_save: Size, has_unfinished: Bool = false) -> List<Verdict> {
  var progress = load(), panel = Panel.restore(progress.panel)

  // An earlier version of this program may have counted the unfinished line as done.
  if has_unfinished and progress.lines_done == lines.size + 1 { return progress.verdicts }
  if lines.size < progress.lines_done { fail BadInput.lines_missing }
  for batch in lines[progress.lines_done..].chunks(lines_per_save) {
    for line in batch {
      if follow(edit panel, line) is some(verdict) { progress.verdicts.push(verdict) }
    }

    progress.lines_done += batch.size
    progress.panel = panel.save()

    // If this is stopped partway, even by a power cut, it leaves the old file whole.
    io.save("progress.bin", bytes.encode(progress))
  }

  progress.verdicts
}

fn main() {
  // This file is only ever added to. A line counts once its newline is there, and until then it may
  // even end in half a character.
  file = io.read("labels.txt")
  end = if file.find_last('\n') is some(at) { at + 1 } else { 0 }
  text = file[..end].utf8() else fail BadInput.not_utf8
  for verdict in catch_up(text.lines(), lines_per_save: 10_000, has_unfinished: end < file.size) {
    match verdict.outcome {
      :confident(class) | :known(class) => Console.print("{verdict.item} is a {class}")
      :unresolved => Console.print("{verdict.item} is unresolved")
    }
  }
}
```

`Panel.restore` fails with a `BadSave`, which is one of these:
- `:damaged`, if the bytes are empty, cut short, altered, followed by others, or not a save at all. A 64-bit checksum finds accidents, but not a deliberate forgery, which may give a panel that answers wrongly or panics later.
- `:newer_format`, if the save is sound but this version is too old to read it. Later versions will read today's saves, and this one reads those of earlier versions.

### New options
On restoring, you can change `confidence`, `min_judges` and `max_judges`. Any that you leave out stays as saved, and later saves have the new ones.

```stet
panel = Panel.restore(saved, NewOptions { min_judges: 2, max_judges: :at_most(5) })
```

`max_judges: :no_limit` removes the limit. If it would end up under `min_judges`, the call fails with `BadSetup.max_below_min`, as `Panel.new` does.

Restoring closes nothing, and changes no estimate or reliability. An item that's now confident closes at the next `close_confident()`, or at a label that leaves it confident. One that already has `max_judges` or more stays open, and is still a doubt if it isn't confident. Its next label, even a replacement, counts and closes it. Test items still ignore the limit.

## How it decides
It fits Dawid and Skene's model as it goes. Each judge has a table of what they say about each class, and Bayes' rule combines those with how common each class is. An item is shared among the classes in its judges' tables by how likely each is. It counts provisionally once it has two judges, and for good when it closes.

In a large crowd, most judges label too little for their own tables to say much. So the panel also learns how often the crowd gets each class right, and what it mistakes each for. Each judge's table starts with some made-up items that are labeled as the crowd would label them. Those affect confidence, but aren't part of a judge's reliability or confusions.
- On a new panel, they're `starting_weight` items of each class, labeled with `starting_accuracy` and no favorite mistake.
- As judges join, their number grows toward 8 × `starting_weight`, and their accuracy moves toward the crowd's. Both are halfway there at 100 judges, so a handful of judges are known mostly by their own records. The crowd's favorite mistakes count at any size.
- A mistake that hasn't been seen is never ruled out. Each wrong label starts with an even share of a class's mistakes, and loses it only as enough of them go elsewhere.
- A judge who calls foxes dogs is expected to call dogs foxes too, until their dogs show otherwise.
- Only a judge's first 2 × `starting_weight` × classes items count toward the crowd, so a few busy experts don't make strangers seem expert.
- Known answers free the crowd's accuracy on a class from its accuracy on the others. Where test items show that a class is harder, they're believed. Any other item may have been answered just because of its labels, however few it had, so it's never taken for a fair sample. It still credits its judges. Each judge adds up to 2 × `starting_weight` such labels for each class, however long their record is.
- Known answers never make the crowd as a whole count as no better than guessing. They can take at most half of its lead over guessing, and can't take it below what the other items have shown, counting those as at most 70% and 65% right. If most labels on test items are wrong, the items are taken to be tricky. They're then no fair sample either, and take none of that lead.

Items often come grouped by class, and then how common each class has been says little about the next. So the panel watches the first two labels of the latest 40 items for a class that's named well beyond its usual share. An item that gets its second judge during such a run has its confidence in any other class lowered, to what it would be if the run's class were four times as common as the commonest. The run's class itself counts as at least a tenth as common, so that a new class can be learned.

The model assumes that judges err independently, and that most are better than chance. Judges who copy each other, or are fooled by the same items, look more reliable than they are until known answers show otherwise.

### When a judge changes
A judge's old work fades. Their items fall into stretches of 64 for each class, and their recent work is the last full stretch and whatever has come since. With four classes, that's their latest 256 to 511 items, and nothing fades until they have 512. Only their own credited items count toward that. Their count of items, accuracy, ranking and confusions still cover their whole record, as does the agreement.

Wherever a judge's recent work differs from their record, their labels are weighed by the recent work, and all the rest is worth just `starting_weight` items of each class. Where it doesn't, the whole record says the same thing more exactly, and is used. Sorted items and backlogs make even steady judges look different, so there it takes a plainer change:
- A shift in the mix of classes is allowed for.
- A label that has waited on an open item until its stretch has faded may be from before the change. It loses weight if its judge has become far worse, and never gains any. Later labels on that item need a somewhat larger change too.

A failure costs about 30 wrong verdicts, most of them in the next 500 items, however long the record is. That's for one sensor that was 97% right and begins to guess, among four that are 70% right, with two or four classes. With 20 classes it's about 50, over 4,000 items. After that, the verdicts are within a point or two of what they'd be if it had always guessed. With four classes, 94% to 97% were right on the 2,000 items after the failure, and 97% to 98% on the next 2,000.

**A failure costs more in large batches,** since many items are labeled before it shows. With 2,000 items open and labeled in rounds, about 200 of that batch's verdicts were wrong, against about 50 one item at a time, and 20 if the sensor had always guessed. Batches of 500, and lists of 2,000 that were passed to `label_all`, cost about as much as one item at a time.

### When a judge is stuck
A judge who keeps naming one class, while most others name several on the same items, is taken to be stuck. Their labels for that class are then ignored in weighing, though they're still credited, and still count toward `min_judges` and `max_judges`. Their `recent_accuracy` soon shows it. It goes by the labels on their latest 64 items:
- They named that class on at least 15 in 16.
- Most of the other judges on those items name several classes. Any who may be stuck too have no say.
- Those others differed from them more than mistakes would explain: on over a third of their labels, or on over half of those that follow one that differed.

Where the two best sensors of five stuck at once, with four classes, it cost about 60 wrong verdicts. After that, the other three closed 34% to 36% of the items, as they would alone, and 99% of those were right. With two classes, and two or three of eight judges stuck from the start, 96% to 97% were right one item at a time or as one list, and 94% to 97% with all open and labeled singly.

**The labels can't always tell a stuck judge from a true run of one class.**
- Judges who stick together aren't noticed unless they're at most half of those on their items. Nor are they if they always go first, and close the items before anyone else is asked.
- If they stick on a class that's most of the items, they're noticed only now and then. Where that was 80% to 95%, as few as 92% of the verdicts were right.
- Where three of eight weak judges were stuck from the start on a class that's 20% of the items, as few as 83% were right. Start a new panel without them.
- Two trusted sensors that came to name one class nine times in ten, and others at random, weren't noticed, and as few as a third of the verdicts were right. At 19 in 20 they were.
- In a true run, a judge who's nearly always right may be taken for stuck, if most of the others are wrong about a third of the time. The verdicts stay right, but fewer items close, and that can last. With two classes, two sensors that are 97% right and three that are 70% right, a run closed 53% to 95% of its items. With one good sensor and just one poor one, it may close hardly any.

Three sensors that are 90% right aren't affected. After 50 test items of each of two classes and a run of 10,000 of the first, 73% to 76% of a run of the second closed, and 97% or more of those were right.

### Time and memory
A label takes time in proportion to the classes times the item's judges so far. With five classes that's about a microsecond, and a million open items with two labels each from 100,000 judges take about 600 MB. A judge's table, and the crowd's, grows to at most the square of the number of classes, and a judge with a long record has three.

A list of 1,500,000 labels takes about as long as passing them in one by one, already shuffled.

With five classes, 50,000 judges and 500,000 open items, a save is 56 MB. Saving and restoring each take a fraction of a second, and under a fifth of the time that opening and labeling those items did.

## How often confident verdicts are right
These are simulations of 20,000 items on the default options, with no known answers. Each range covers ten seeds in four orders: one item at a time, and all open and labeled in rounds, at random, or as `doubts()` lists them.

| Crowd | Closed by hand after | Confident | Right, of those | Labels an item |
|-|-|-|-|-|
| 20 classes in pairs of lookalikes, 2,000 judges who are 75% right | 10 labels | 88–90% | 96–97% | 5.3 |
| The same, where a few do much of the work | 10 | 88–90% | 96–97% | 5.4 |
| The first crowd, with the items sorted by class | 10 | 77–90% | 96–99% | 5.6 |
| 5 classes, 20,000 judges who are 55% right | 15 | 93–94% | 97–98% | 7.7 |
| 5 classes, 2,000 judges who are 90% right | 10 | 100% | 99% | 2.3 |
| 200 classes, 2,000 judges who are 60% right | 10 | 99% | 99% | 3.6 |

It falls short of 95% where the labels can't yet show what the crowd is like:
- **A panel's first items.** With the first crowd above, one item at a time, the verdicts were right on average for 85% of the first 100 items, 90% of the first 300, 94% of the first 1,000 and 96% of the first 3,000. In rounds, projects of those sizes got 91%, 94%, 96% and 96%. So check the first 50 or so of each class before you publish them. In a small project, label in rounds and set `min_judges: 5`, which gave 95% on 100 items and 97% on 300. To lower it afterward, save the panel and restore it with new options.
- **A crowd near to chance.** With two classes and 2,000 judges who are 60% right, closing by hand after 25 labels, about half of the items were confident, and 92% to 95% of those were right. A kappa near 0 from `agreement()` is the sign, as that crowd's is 0.04. Ask for `confidence: 0.97`, which gave 95% to 97% on about a third of the items.
- **Mistakes that go one way, in a backlog.** Two labels that differ don't show which was the mistake. Where the first crowd took each class for the next, and never the reverse, 94% to 95% were right in rounds or by the doubts, and 95% to 98% in the other orders. Long records don't cure it: with ten busy judges who worked by the doubts, 92.7% to 94.1% were right. Set `min_judges: 3`, which gave 97% or more, both with the large crowd and with ten judges.

It can fall far short, with no sign, where the order of the work misleads it:
- **Labels sorted by what they say.** An item closes on its first labels, so those have to be a fair sample. Replaying a file that was sorted by label, 75% were right. Where eight judges each handed in all their work in turn, sorted by label, and the classes had lookalikes, it was 52% to 63%. Pass stored labels to `label_all`, which mixes them.
- **Judges who take turns.** If the first two to label everything always name the same class, every item closes as that class. They're only found to be [stuck](#when-a-judge-is-stuck) if other judges label the same items, so interleave the judges' work, or pass it all to `label_all` in one list.
- **Judges who see different classes.** Where experts labeled two classes and volunteers the other two, with all the items open, as few as 50% were right. Give every judge a mix of the items.
- **Mistakes that go one way, on sorted items.** With the crowd that takes each class for the next, and one sorted item at a time, under half were right. Open them all and label in rounds, which gave 99%.

These figures are over all verdicts, and some verdicts are worse than the rest:
- **A class that's much harder than the others.** With no known answers, the labels can't settle it, so the panel holds the crowd's accuracy on each class near its accuracy on all of them. With 2,000 judges who are 95% right on one of two classes and 55% on the other, 90% to 93% were right one item at a time, and only 80% to 83% with all open. More `confidence` doesn't cure that with all open, where 0.99 gave 92% to 94%.
  - Close some test items of each class first. After 500 of each, with ten labels apiece, about 97% were right, both one at a time and all open, and 95% to 96% of the items were confident. After 50 of each, 96% or more were right.
  - If you hand out the work as `doubts()` lists it, set `min_judges: 3` too. Test items alone gave 89% to 91% in that order, and with that, 98% to 99%.
  - Test items that come late help less, since the items that closed before them have left the hard class looking rarer than it is. That gave as few as 92%.
  - Pick test items that are typical. Where they were much easier than the rest, a crowd that's 70% right gave 88% to 89%.
- **A crowd that gets worse.** What the panel has learned of the crowd doesn't fade. When a crowd that was 95% right gave way halfway to one that was 70% right, 92% to 93% of all verdicts were right. Start a new panel when you recruit a different crowd.

### Rare classes
Verdicts that name a rare class are right less often than they say. Here 99% of 50,000 items are of one class and the rest are spread over 19, and each has up to seven of 2,000 judges who are 70% right. In every order, 99% of all the confident verdicts were right.

| Order | Right, of the confident verdicts for a rare class | Rare items that closed as their own class |
|-|-|-|
| One item at a time | 90–94% | 81–87% |
| As one list | 90–95% | 83–87% |
| All open, and labeled singly at random | 58–67% | 91–96% |
| All open, and labeled singly in rounds | 50–60% | 91–95% |

With all open, items are counted on their first two labels before the panel knows how rare those classes are. So pass such labels to `label_all`, or give it the first 5,000 items, after which rounds gave 83% to 89%. A small project does worse: with 5,000 items in all, as few as 71% were right one item at a time, and 78% as one list.

### Answers to items that aren't typical
You can answer whichever items you like, if the crowd is large. With two classes and 2,000 judges who are 80% right, 97% or more of the confident verdicts were right where an expert answered every item that was first labeled faulty, or those whose first label was wrong, one item at a time or in rounds.

Tricky test items still cost something:
- **Fewer items close.** That crowd closes about 90% of its items. Twenty test items on which it was 40% right or less made no difference, but where it was 55% right they're believed, and as few as 66% closed. After 1,000 tricky ones, 64% to 74% closed. In each case, 97% or more were right.
- **They can still reverse the verdicts of a small crowd,** since every answer credits its judges, and a judge who's mostly wrong is read backward. Twenty test items on which they were 20% to 40% right could leave 2% right with 8 or 20 judges, and did no harm with 200. Answers that are picked for their wrong labels do the same if they're most of what each judge is first credited with, as when 200 judges had 20 each after a backlog's first round. Give each judge typical items first.
- **They can reverse a large crowd's too, together with such answers in a backlog.** That was seen in a few runs with 400 test items on which the crowd was at most 20% right, where after the first round every item with a certain label was answered. Others like those closed nothing.

## What's proved
The proofs are about calls that return, so they don't rule out a panic, except in `Panel.restore`.

These hold after any series of calls. For a restored panel, they assume that the counts in its save were right.
- Each item is counted once, by the latest label that it took from each judge. That goes for the judges' tables and their old work, the crowd's table, how common each class is, and the agreement.
- So a replaced label is left in none of those counts, however long its item has been open. Other items that were weighed while it stood aren't weighed again.
- An item with fewer than two judges adds nothing, unless its answer is known.
- A test item is never in a run of one class.
- A judge is credited with just the items that they labeled and that have a second judge or a known answer, where a test item waits until it closes. Their reliability and confusions come from their own table alone.

For each call:
- `Panel.new` accepts just the setups that have two or more classes, all different, a `starting_accuracy` better than guessing, and no `max_judges` under `min_judges`. Other calls are refused only for the reasons above, and then change nothing.
- A judge has one label on an item, and a later one that's given to `label` replaces it. `label`, `answer` and `close` change no table of a judge who didn't label the item.
- An item that closes with no known answer is marked confident if its estimate meets `confidence` and `min_judges`, and otherwise unresolved. The call that closes it returns its verdict and forgets it, and leaves the items that stay open as they were, apart from those that a list labels.
- `label` closes an item once it's confident or has `max_judges` judges, and no sooner. It never closes a test item.
- `label`, `answer` and `close` get their estimate by weighing the item's latest labels, and it names a class with the highest confidence. If the item counts, it's shared among the classes by the chances from that weighing, or goes wholly to its known answer. Outside a run of one class, the confidences are those chances. `label` takes all that the item had added out of the counts before it weighs.
- `close_confident` ends. Each of its verdicts is confident, meets the options, and names a different item that was open, wasn't a test item, and is now forgotten. No item that's left is confident, apart from test items. Nobody gains or loses an item of credit, and a judge's table changes only if they shared one of those items with another judge.
- `doubts` lists just the open items that aren't confident and aren't test items, with their estimates and who has labeled them.

For `label_all`:
- It's refused just if a label names an unknown class, and the refusal names the first. An empty list changes nothing.
- It opens no item, closes no test item, and leaves alone the items that the list doesn't name.
- Each item that closes has one verdict, which is confident or has `max_judges` judges. There are no other verdicts.
- An item that stays open has each judge's last label for it in the list.
- An item gains no other labels. One that closes may miss some of the list's, but never counts a label that the list replaces with another class.

For saves:
- Restoring a panel's save gives its classes, its open items and all that it has learned, with every number and name exact and in the same order. The options are as saved, apart from those that were given anew. It's refused only if `max_judges` would be under `min_judges`.
- A save that's cut short, or followed by extra bytes, is refused as damaged.
- No bytes make `Panel.restore` panic or run forever.

## What's only tested
No proof says that a confident verdict is right as often as its confidence says, or that a judge's reliability and confusions are near the truth. REVIEWS.md has cases where they aren't.

The proofs stop at the arithmetic on floats. They say which labels are weighed and what's counted, but not that these come out right:
- The chances that weighing gives, and their rounding to shares.
- That `close`, `answer`, `doubts` and `close_confident` leave an item's own share out as they weigh it, and so agree exactly with `label`.
- Accuracy, recent accuracy, confusions and kappa, as worked out from the counts.

These are only tested too: when a judge's work fades and how far their recent work takes over, the separate counts of what known answers show about the crowd and how far those are believed, all that's to do with stuck judges, including that a replaced label leaves their latest 64 items, all else that's to do with runs of one class, including that a replaced label leaves the latest 40 items, which judges are newcomers, the estimate in each verdict of `close_confident` and the shares that it leaves, which reason a refusal gives, except in `label_all`, and that the lists are in order and have no repeats.

For `label_all`, it's only tested that each label does just what a single one does: that its item keeps the other judges' earlier labels, gets the same estimate, and closes as soon as it's confident or has `max_judges` judges. So are the order of the verdicts, the count of skipped labels, that corrections go first and are never skipped, and that the mixing is fair and the same in every run. tests/sorted.tests checks that sorted lists give honest verdicts, tests/rare.tests that they're as honest on rare classes as single items, tests/model.tests finds an order of single labels that does just what each drawn list did, and test/large_list.stet times the large one. A judge who fails during a list is tested with lists of 500 items, and was measured once with longer ones.

For saves, it's only tested that an altered one is refused, that a newer format gets its own reason, that the same calls give the same bytes, that closed items stay out of them, and that a restored panel's later answers are identical. contents.tests gives the same drawn calls to a panel that's often restored and to one that never is. tests/saves/ keeps three saves that later versions have to read, test/large_save.stet times the large one, and resume/main.tests stops the program above at drawn points and cuts its input at drawn bytes.

tests/model.tests compares the panel with a plain model that keeps its whole history. It uses 2 to 8 classes, drawn options, new ones on restoring, and from four judges to crowds whose accuracy is believed by over 60%. The model has the same formulas, so it catches slips and not a poor formula. For that, tests/crowds.tests checks on simulated judges, in three orders of arrival, that confident verdicts are right as often as was asked, and tests/volunteers.tests does so for large crowds, many classes, sorted items and harder classes. tests/sensors.tests checks that judges who change are soon weighed as they now are, tests/stuck.tests that stuck ones don't make wrong verdicts confident and true runs still close, and tests/answers.tests that true answers don't reverse a large crowd's verdicts. Of the limits above, the first three are tested, and so is the harder class with no test items, with 500 of each and with late ones. The rest were measured once.

The options' ranges, and indexes and sums that aren't proved safe, are checked at run time.
