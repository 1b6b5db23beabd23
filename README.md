# credence
This Stet package combines labels from unreliable judges, such as volunteers sorting photographs or sensors naming a material. You pass in each judge's label for an item, and now and then a known answer. It learns each judge's typical mistakes, closes an item with a verdict once it's confident, and tells you which items need another opinion.

By default, it aims for 95% of its confident verdicts to be right. That's tested on simulated judges and isn't proved, so look for your situation among the [limits](#limits) before you rely on it.

## Getting verdicts
Add the package to your project with `stet add PATH_TO_THIS_FOLDER local/credence`. Then make a panel for your classes, open each item, and pass in its labels as they come. This program is example/main.stet.

```stet
import local/credence { Panel, Verdict }

fn report(verdict: Verdict) {
  match verdict.outcome {
    :confident(class) | :known(class) => Console.print("{verdict.item} is a {class}")
    :unresolved => Console.print("{verdict.item} is unresolved")
  }
}

fn main() {
  var panel = Panel.new(["fox", "dog", "cat"])
  for photo in ["one", "two"] { panel.open(photo) }

  labels = [
    ("one", "ann", "fox"),
    ("two", "ann", "cat"),
    ("one", "bob", "fox"),
    ("two", "bob", "dog"),
    ("one", "cy", "fox"),
    ("one", "dee", "dog"),
  ]

  for (photo, judge, label) in labels {
    // A label that comes after the verdict is refused.
    if not panel.is_open(photo) { continue }
    if panel.label(photo, judge, label) is :closed(verdict) { report(verdict) }
  }

  for doubt in panel.doubts() { Console.print("{doubt.item} needs another opinion") }

  // Nobody else is coming.
  for photo in panel.open_items() { report(panel.close(photo)) }
}
```
It prints:

    one is a fox
    two needs another opinion
    two is unresolved

An item that closes without enough confidence is always marked as unresolved. The panel forgets an item as it closes, so keep the verdicts yourself. demo/main.stet is a longer program, in which a panel works out the habits of five volunteers.

| Call | What it does |
|-|-|
| `Panel.new(classes, options)` | Makes a panel for two or more classes. Judges join by labeling. |
| `open(item)` | Starts taking labels for an item. |
| `open(item, answer: class)` | Starts a *test item*, whose answer you know. It takes any number of labels, and teaches the panel about their judges when you close it. |
| `label(item, judge, class)` | Takes a label, in place of any earlier one from that judge. It returns `:needs_opinion(estimate)`, `:closed(verdict)` or `:test_item`. |
| `label_all(labels)` | Takes a [whole list of labels](#passing-in-a-list). |
| `answer(item, class)` | Closes an open item with its known answer. |
| `close(item)` | Closes an item with the labels that it has. |
| `close_confident()` | Closes the items that have become confident as their judges earned trust elsewhere. Call it now and then if items wait long. |
| `doubts()` | Lists the items that need another opinion, the least certain first, and who has labeled each. |
| `is_open(item)`, `open_items()` | Say what's still open. |
| `reliability(judge)`, `reliabilities()` | Say how many items a judge has been credited with, and the share that they got right. `accuracy` covers their whole record and ranks the list, and `recent_accuracy` shows a failure or a repair. |
| `confusions(judge)` | Lists what a judge mistakes for what, the commonest first. |
| `agreement()` | Gives Cohen's kappa between the first two judges of each item. It's 1 if they always agree, and 0 if they agree only by chance. |
| `save()`, `Panel.restore(bytes)` | [Turn the panel into bytes, and back.](#saving-and-carrying-on) |

A call fails with a `Refusal`, and changes nothing, if its class isn't one of the panel's or its item isn't open. `open` is refused if the item is already open.

To change an option, write something like `Panel.new(classes, Options { confidence: 0.99, max_judges: 5 })`.

| Option | Default | Meaning |
|-|-|-|
| `confidence` | 0.95 | An item's best class has to be this likely. It's over 0.5 and under 1. |
| `min_judges` | 2 | No item is confident with fewer judges. With 1, a trusted judge can close items alone and unchecked. |
| `max_judges` | none | An item that isn't confident with this many judges closes as unresolved. Test items ignore it. |
| `starting_accuracy` | 0.7 | A judge is assumed to be right this often, until labels show more. It has to be better than guessing. |
| `starting_weight` | 4 | That assumption is worth this many items of each class. More makes each judge slower to stand out. |

### Passing in a list
Pass stored labels, such as a day's log or an export, to `label_all`. An item closes on its first labels, so the call mixes them, and it doesn't matter how the list is sorted.

```stet
// Import Label from the package, and open the items first.
batch = panel.label_all([
  Label { item: "one", judge: "ann", class: "fox" },
  Label { item: "one", judge: "bob", class: "fox" },
])
```

- `batch.verdicts` has the verdicts, in the order that their items closed. The call opens nothing, and doesn't call `close_confident()`.
- `batch.skipped` counts the labels whose item had already closed, or was never opened.
- If a judge labels an item more than once, only the last of those is taken, so keep them in the order that they were given.
- A label that corrects what its judge said before the call goes first. All of an item's corrections count before it can close.
- If any label names an unknown class, the whole list is refused.

### How it decides
The panel fits Dawid and Skene's model as it goes. Each judge has a table of what they say about each class, and Bayes' rule combines those with how common each class is. An item *credits* its judges, by counting in their tables, once it has two judges or a known answer. Until a judge has a record, they're expected to be like the rest of the crowd.

It also watches for three things that would mislead it:
- When items come in a run of one class, it's slower to be sure of any other.
- When a judge's recent work differs from their record, it goes by the recent work.
- When a judge keeps naming one class while most others vary, they're *stuck*, and it ignores their labels for that class.

These are simulations of 20,000 items, on the default options and with no known answers.

| Crowd | Closed by hand after | Confident | Right, of those | Labels an item |
|-|-|-|-|-|
| 5 classes, 2,000 judges who are 90% right | 10 labels | 100% | 99% | 2.3 |
| 5 classes, 20,000 judges who are 55% right | 15 | 93–94% | 97–98% | 7.7 |
| 20 classes in pairs of lookalikes, 2,000 judges who are 75% right | 10 | 88–90% | 96–97% | 5.3 |
| 200 classes, 2,000 judges who are 60% right | 10 | 99% | 99% | 3.6 |

With five classes, a label takes about a microsecond, and that grows with the classes and with the item's judges. A million open items from 100,000 judges take about 600 MB. A save of 500,000 open items from 50,000 judges is 56 MB, and takes under a second to write or read.

## Saving and carrying on
You can save a panel between any two calls, and the one that you restore answers exactly as if it had never stopped. The same calls give the same bytes. A save names the classes, the judges and the open items, but no closed item.

Whatever happened after the last save is lost, so an item that closed since then could get a second verdict, or none. To prevent that, **store the verdicts in the same file or transaction as the save,** along with how far you've got in your input, and publish only those that are stored.

This program for carrying on, which is resume/main.stet, does that. You can stop it at any moment and run it again, even while its input is being written.

```stet
import bytes { Bytes }
import local/credence { BadSave, Panel, Verdict }
import io

// These share one file, so a stop can never keep one of them without the others.
data Progress is Bytes { panel: List<u8>, lines_done: Size, verdicts: List<Verdict> }

type BadInput = bad_line(Text) | lines_missing | not_utf8

fn load() -> Progress {
  // Only a missing file means a new project. Starting afresh for any other would overwrite it.
  file = io.read("progress.bin") catch io.Error { reason: :missing, .. } {
    return Progress { panel: Panel.new(["fox", "dog", "cat"]).save(), lines_done: 0, verdicts: [] }
  }

  bytes.try_decode<Progress>(file) else fail BadSave.damaged
}

// A line such as "one" opens a photo, and "one,ann,fox" labels it.
fn follow(edit panel: Panel, line: Str) -> Verdict? {
  match line.split(',').list() {
    [photo] => panel.open(photo)
    [photo, judge, label] => if panel.is_open(photo) {
      if panel.label(photo, judge, label) is :closed(verdict) { return verdict }
    }
    else => fail BadInput.bad_line(line)
  }

  none
}

// Works through the lines that are new since the last save, and returns all the verdicts so far.
fn catch_up(lines: [Str], lines_per_save: Size, has_unfinished: Bool = false) -> List<Verdict> {
  var progress = load(), panel = Panel.restore(progress.panel)

  // An earlier version of this program may have counted the unfinished line as done.
  if has_unfinished and progress.lines_done == lines.size + 1 { return progress.verdicts }
  if lines.size < progress.lines_done { fail BadInput.lines_missing }
  for batch in lines[progress.lines_done..].chunks(lines_per_save) {
    for line in batch {
      if follow(edit panel, line) is some(verdict) { progress.verdicts.push(verdict) }
    }

    progress.lines_done += batch.size
    progress.panel = panel.save()

    // If this is stopped partway, even by a power cut, it leaves the old file whole.
    io.save("progress.bin", bytes.encode(progress))
  }

  progress.verdicts
}

fn main() {
  // This file is only ever added to. A line counts once its newline is there, and until then it may
  // even end in half a character.
  file = io.read("labels.txt")
  end = if file.find_last('\n') is some(at) { at + 1 } else { 0 }
  text = file[..end].utf8() else fail BadInput.not_utf8
  for verdict in catch_up(text.lines(), lines_per_save: 10_000, has_unfinished: end < file.size) {
    match verdict.outcome {
      :confident(class) | :known(class) => Console.print("{verdict.item} is a {class}")
      :unresolved => Console.print("{verdict.item} is unresolved")
    }
  }
}
```

`Panel.restore` fails with `:damaged` if the bytes aren't a whole, unaltered save, and with `:newer_format` if a later version wrote them. It reads the saves of earlier versions.

You can change `confidence`, `min_judges` and `max_judges` as you restore, as in `Panel.restore(saved, NewOptions { min_judges: 2, max_judges: :at_most(5) })`, and `:no_limit` removes the limit. The call fails with `:max_below_min` if `max_judges` would end up under `min_judges`. Restoring closes nothing, so call `close_confident()` if you've made it easier to be confident.

## Limits
The panel assumes that judges err independently, and that most are better than chance. Judges who copy each other, or are fooled by the same items, look more reliable than they are until known answers show otherwise.

Below, "right" is the share of the confident verdicts that were right in a simulation, which should be 95% or more. A *backlog* is many items that are open at once and labeled with `label`. [What's only tested](#whats-only-tested) names the limits that have tests.

### Starting out
- **The panel is new.** With lookalike classes, 85% of the first 100 items were right, 94% of the first 1,000 and 96% of the first 3,000. Check the first 50 or so of each class by hand. In a small project, label every item once before any gets its next label, and set `min_judges: 5`, which gave 95% on 100 items.
- **Test items are still open.** They teach nothing until they're closed, so they don't help the list that they're in. Label and close them before you pass in the rest.

### The judges
- **The crowd is near to chance.** With two classes and judges who are 60% right, half of the items closed, and 92% to 95% were right. A kappa near 0 from `agreement()` is the sign. Ask for `confidence: 0.97`, which gave 95% to 97% on a third of the items.
- **Mistakes go one way, in a backlog.** Where each class was taken for the next and never the reverse, 93% to 95% were right. Set `min_judges: 3`, which gave 97% or more.
- **A trusted judge fails.** That costs about 30 to 50 wrong verdicts before it's noticed, and about 200 in a backlog of 2,000 items. A list has no times, so a judge is followed only from one list to the next. Work in batches of about 500 items, and keep each item's labels in one batch.
- **The crowd gets worse.** What the panel knows of the crowd doesn't fade. When a crowd that was 95% right gave way to one that was 70% right, 92% to 93% were right. Start a new panel for a new crowd.
- **Stuck judges go unnoticed.** They do if they're over half of an item's judges, or close the items before anyone else is asked. They may if their class is most of the items, or they name it only nine times in ten, which left as few as a third right. Three of eight who were stuck from the start on a minor class left as few as 83% right. Interleave the judges' work, look at each one's own labels now and then, and start a new panel without any who are stuck.
- **Good judges work beside poor ones, and nearly all the items are of one class.** The good ones may be taken for stuck, so the verdicts stay right but few items close. With ten classes, 99% of the items in one, two sensors at 98% and three at 60%, only 28% to 61% closed, and in other runs as few as 1%. It was 98% before stuck judges were ignored. Give 50 test items of each class first, or leave out the poor sensors. Either closed about 95% or more.

### The classes
- **One class is much harder.** With judges who are 95% right on one class and 55% on the other, 90% to 93% were right, and 80% to 83% in a backlog. Close some typical test items first: 50 of each class gave 96%, and 500 gave 97%. Late ones gave as few as 92%. If you hand out work in the order of `doubts()`, set `min_judges: 3` too.
- **Some classes are rare.** With 99% of the items in one of 20 classes, 90% to 95% of the verdicts for the others were right, and only 50% to 67% in a backlog. With just 5,000 items it was as few as 71%. Use `label_all` or one item at a time, and check the rare verdicts that matter.
- **Faults are rare, and there are few judges.** With 5% faulty items and five judges who are 80% right, `confusions` says that a judge misses about 0.4 of the faults, for a true 0.2. Three such judges close almost nothing. Give 500 test items of each class first, after which it said 0.2 to 0.27, and three judges closed 85%.
- **A class stops being rare.** When a class goes from 3% of the items to half, 89% to 94% are right over the next 10,000 items. Start a new panel when the mix changes that much, which gave 96%.
- **A new class follows a long run of another.** After 10,000 items of one of two classes, three sensors that are 90% right close under 1% of the other, and their recent accuracy is under 0.2. Giving 50 test items of each class first cures that.

### The order of the work
These can leave the verdicts far from right, with no sign of it.
- **Labels are sorted by what they say.** Passed in one by one, as few as 52% were right. Pass stored labels to `label_all`.
- **Judges see different classes.** Where experts labeled two classes and volunteers the other two, as few as 50% were right in a backlog. Give every judge a mix of the items.
- **Items are sorted by true class, and mistakes go one way.** One item at a time, under half were right. Lists of 1,000 items are 7% to 21% right, against 98% as one list. Pass them as one list, or open them all and give each one label before any gets its next, which gave 99%.

### Known answers
- **Test items aren't typical.** Easy ones left 88% to 89% right with a crowd that's 70% right. Tricky ones can cut the items that close from 90% to 64%. Pick test items that are like the rest.
- **True answers reverse a small crowd.** Every answer credits its judges, and a judge who's mostly wrong is read backward. Twenty tricky test items could leave 2% right with 8 or 20 judges. Answering items because their labels are wrong does the same if those are most of what each judge is first credited with, as when 200 judges had 20 each. Give each judge typical items first.
- **True answers reverse a large crowd.** With 2,000 judges, you can usually answer whichever items you like. But 400 very tricky test items, together with answers picked by their labels in a backlog, reversed a few runs and closed nothing in others. Don't combine the two.

### Saves
- **The input has a bad line.** One bad line, such as a misspelled class, stops the program for carrying on until that line is edited. Its saved progress is kept, so edit the line and run it again.
- **A save comes from a stranger.** The checksum finds accidents, but a forged save may give a panel that answers wrongly or panics later. Restore only your own.

## What's proved
The proofs cover what's counted and when an item closes. They're about calls that return, so they don't rule out a panic, except in `Panel.restore`. For a restored panel, they assume that the counts in its save were right.

**Counting,** after any series of calls:
- Each item counts once, by its latest label from each judge, so a replaced label is left in no count. That covers the judges' tables and their old work, the crowd's table, how common each class is, and the agreement.
- An item with fewer than two judges adds nothing unless its answer is known, and a test item adds nothing until it closes. A test item is never in a run.
- A judge is credited with just the items that they labeled and that count. Their reliability and confusions come from their own record alone.

**Single calls:**
- `Panel.new` accepts just the setups with two or more different classes, a `starting_accuracy` better than guessing, and no `max_judges` under `min_judges`. The calls on an item are refused just for the reasons above, and then change nothing.
- An item that closes with no known answer is marked confident if it meets `confidence` and `min_judges`, and otherwise unresolved. The call returns its verdict and forgets it.
- `label` closes an item once it's confident or has `max_judges` judges, and no sooner. It never closes a test item.
- `label`, `answer` and `close` weigh the item's latest labels, and name a class with the highest confidence. An item that counts is shared among the classes by that weighing, or goes wholly to its known answer. They change no other item, and no record of a judge who didn't label it.
- `close_confident` ends, and gives one confident verdict for each item that it closes. It closes no test item, leaves no other item that's confident, and changes nobody's count of items.
- `doubts` lists just the open items that aren't confident and aren't test items, with their estimates and judges.

**Lists:**
- `label_all` is refused just if a label names an unknown class, and names the first. It opens nothing, closes no test item, and leaves alone the items that the list doesn't name.
- Each item that closes has one verdict, which is confident or has `max_judges` judges, and there are no other verdicts.
- An item gains only its judges' last labels in the list, and has all of those if it stays open. None closes on a label that the list replaces with another class.

**Saves:**
- Restoring a save gives back the classes, the open items and all that was learned, exactly, with any new options. It's refused only if `max_judges` would be under `min_judges`.
- A save that's cut short, or followed by more bytes, is refused as damaged. No bytes make `Panel.restore` panic or run forever.

## What's only tested
No proof says that verdicts are right as often as their confidence says, or that a judge's reliability and confusions are near the truth. The tests in tests/ check those on simulated judges, with small and large crowds, many classes, sorted items and lists, untypical answers, and judges who change or stick.

These limits have tests, and the others were only measured:
- The panel is new.
- Test items are still open.
- The crowd is near to chance.
- Mistakes go one way, in a backlog.
- A trusted judge fails, one item at a time or in lists of 500 items.
- One class is much harder, with no test items, with 500 of each and with late ones.
- Some classes are rare, as one list, and for how that compares with one item at a time.
- A new class follows a long run of another, though only its cure is tested.
- The input has a bad line.

The proofs also leave out the following:
- **The arithmetic** of confidence, accuracy, confusions and kappa is compared with a slow model, in tests/model.tests. That covers what's expected of the crowd and who counts toward it, known answers, runs, recent work and stuck judges, including that a replaced label leaves the latest items that runs and sticking go by. The model has the same formulas, so it catches slips and not a poor formula.
- **Weighing** is tested to give the same estimate in every call, including those of `close_confident` and `label_all`.
- **A list** is tested to do just what single labels would in some order, with corrections first. So are its count of skipped labels, and that its mixing is fair and the same in every run.
- **A save** is tested to be refused if it's altered or in a newer format, to leave out closed items, and to have the same bytes for the same calls. So are a restored panel's later answers, the saves of earlier versions, and stopping the program for carrying on at any point.
- **The order** of verdicts, doubts and reports is only tested, as is the reason that a refusal gives.

The options' ranges, and the indexes and sums that aren't proved safe, are checked at run time.
