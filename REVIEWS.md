# Reviews

## 2027-01-09, of 4919cb5
I ran about 120 simulated crowds with known answers, as one list, as several and as single labels. I also tried 600 drawn panels with extreme options and frequent restores, 200,000 corrections in one list, timings at up to 1,000,000 items or 1,000 classes, and resume/main.stet on odd files. No real input gave a panic, a slow call, a verdict that the package lost, or a restored panel that differed.

Below, the options are the defaults, and there are no known answers. Judges err independently, and evenly over the wrong classes. All the items are opened first, and `close_confident()` is called at the end.

### Bugs, worst first
1. **With two classes, judges who are stuck on one class make confident verdicts wrong.**
   - Input: two equally common classes, and 20,000 items in one `label_all`. Eight judges label them all. Six are 70% right, and two always name the first class.
   - Right: about 95% or more of the confident verdicts are right, by rule 6 in NOTES.md. README.md says that two such judges "did no harm" among six good ones, and recommends this call for them. The six alone give 96% to 97%.
   - Seen: 88.9% to 94.8% over ten seeds. Lists of 500 items, one item at a time with its judges in random order, and 100,000 items were no better. With three of the eight stuck, it was 80% to 92%, and in four seeds of five no item closed as the second class. One item at a time, it was 53% to 85%, and in the worst seed a stuck judge's `accuracy` was 0.96, for a true 0.5.

2. **Where most items are of one class, a third of the confident verdicts for the others can be wrong.**
   - Input: 20 classes and 50,000 items in one `label_all`. 99% are of the first class, like a camera trap's empty frames, and the rest are spread evenly. Each has seven of 2,000 judges who are 70% right.
   - Right: a verdict that names a rare class at 0.95 or more is right about that often. Those are the verdicts that such a project is for, and README.md doesn't list them among those that are worse than the rest. Rule 6 as it's worded does hold, since 99% of all verdicts are right.
   - Seen: 63% to 67% of them were right over five seeds (433 of 646 in one), at a mean stated confidence of 0.98. Lists of 500 items gave 87% to 92%, and one item at a time 90% to 93%. With 95% in the first class, one list gave 86%.

3. **Where most items are of one class, a few judges' confusions are far out.**
   - Input: the classes sound and faulty, and 20,000 items in one `label_all`, of which 5% are faulty. Five judges who are 80% right on both classes label them all.
   - Right: `confusions` says that a judge called about 200 faulty items sound, at a rate near 0.2, since that's what they did. SPEC.md has the package learn each judge's typical confusions.
   - Seen: 1,897 to 2,497 items at a rate of 0.48 to 0.54 over five seeds, though only about 1,000 items are faulty. One item at a time, it was 760 to 1,031 at 0.36 to 0.45. Judges who are 90% right were reported at 0.42 by the list, for a true 0.1. With three judges who are 80% right, no item closed at all, though over 10,000 had three right labels.

4. **README.md's resume program loses or doubles a verdict if it runs while a line is half written.** Lines are only ever added to the end of labels.txt, as it asks. Below, ⏎ is a newline.
   - Input: run it on `one⏎one,ann,fox⏎one,bob,fox⏎one,cy,fox⏎tw`. Append `o⏎two,ann,dog⏎two,bob,dog⏎two,cy,dog⏎`, and run it again.
   - Right: "one is a fox" and "two is a dog", as one run on the finished file prints. README.md offers it as the way to lose and double no verdict.
   - Seen: just "one is a fox", with exit code 0. If the file ends in `one` in place of `tw`, and `,dee,dog⏎one,eve,dog⏎one,fay,dog⏎one,gus,dog⏎` is appended, it prints both "one is a fox" and "one is a dog". A fresh run prints only the first.

### Known gaps that could hurt a user, for the owner to decide
- **An item can close on a label that the same list retracts.** With fox, dog and cat, give the item "0" single labels: Ann fox, Cy dog, Bob fox. Then pass the list Ann cat, Cy fox. It closes as a confident fox at 0.981 from three judges, and Ann's correction is skipped. That happened for 147 of 300 item names. The same two as single labels, in the list's order, are both taken. SPEC.md says that a later label replaces the earlier one.
- **A sorted export that's passed in parts isn't mixed.** README.md says both that sorting doesn't matter to `label_all` and to pass a long log in parts. Take 20 classes, and 20,000 items sorted by true class, each with seven of 2,000 judges who are 75% right and otherwise name the next class. In lists of 1,000 items, over 90% closed, and 7% to 9% of those were right. `min_judges: 3` didn't help. One list of such a crowd's labels gave 95% to 96%.
- **A judge who fails during a list stays trusted.** A sensor that's 97% right, among four at 70%, began to guess for the last 1,000 of 10,000 items, with four classes. 87% to 91% of the verdicts on those were right, against 94% to 95% in lists of 500.
- **Test items don't help the list that they're in.** For README.md's crowd with a much harder class, 81% to 83% were right, with or without 1,000 test items in the list. They have to be labeled and closed first, and the part on lists doesn't say so.
- **A forged save can panic later.** A label's class that's changed to one out of range, with the checksum redone, restores, and then `doubts()` panics. That matters only if saves come from strangers.
- README.md's limits for a panel's first items, a crowd near to chance and one-way mistakes show in lists too, about as it says.

## 2027-01-09, second review, of 4c9b564
The code is the same as above, and I looked where that review didn't. I ran about 400 simulated setups, with two to five seeds each: the ways to give known answers, long runs of one class with a few sensors, a mix of classes that shifts, classes that come late or never, spammers, sensors that drift or fail together, other starting options, and confidences from 0.6 to 0.999. I also timed sweeps of 200,000 items and a test item with 500,000 labels, and ran resume/main.stet twice at once, through a link, and on repeated or replaced input. Nothing panicked, no call was slower than README.md allows, and the package lost no verdict.

Below, the options are the defaults, and judges err independently, and evenly over the wrong classes. Items come one at a time. Each gets its judges in random order until it closes, and is closed by hand if they run out. Ranges are over five seeds.

### Bugs, worst first
1. **With two classes and a large crowd, correct answers to items with one label can turn the confident verdicts upside down.**
   - Input: the classes sound and faulty, and 20,000 items, of which 10% are faulty. Each has up to seven of 2,000 judges who are 80% right. Whenever an item's first label is faulty, an expert checks it, and the user gives `answer` its true class before it has a second label.
   - Right: about 95% or more of the confident verdicts are right, by rule 6 in NOTES.md. Every answer was true, and the judges are good. With no answers, 98% to 99% were right, and so they were if the same items were answered after their second label. README.md says that such answers are "believed outright", but not that the user has to pick those items at random.
   - Seen: **4% to 5% were right, at a mean stated confidence of 0.99.** From about the 600th item on, the verdicts were reversed, and about 13,500 sound items closed as confidently faulty. The judges' mean `accuracy` was 0.19, for a true 0.8.
   - A few answers are enough. With equally common classes, a moderator notices one in ten of the wrong first labels, and answers those items, which is about 400 of the 20,000. Then 9% to 15% were right, against 97% to 98% without the moderator. With only about 75 such answers, the verdicts were right, but 45% to 66% of the items closed, against 90%.
   - The moderator did the same harm with 20,000 judges. The verdicts stayed right with 200 judges, with three or five classes, or after 500 typical test items of each class.

2. **After a long run of one class, a few good sensors are reported as failed, and the next class hardly ever closes.**
   - Input: two classes, and three sensors that are 90% right. There are 10,000 items of the first class, and then 10,000 of the second, as from a sorted folder or two batches of material.
   - Right: about 82% of each class close, and each sensor's `accuracy` and `recent_accuracy` are near 0.9. That's what the same labels give with the items shuffled. README.md says that the panel watches for runs "so that a new class can be learned", and that `recent_accuracy` shows a failure. Its only warning about sorted items is for mistakes that go one way.
   - Seen: **0 to 70 of the second class's 10,000 items closed,** though over 7,200 of them had three right labels. Every sensor's `accuracy` was 0.46 to 0.52, and its `recent_accuracy` 0.11 to 0.18. The verdicts that were confident were right.
   - Lists don't avoid it. Take four classes and five sensors that are 75% right. Each day's 1,000 items are of one class, the classes take turns, and each day is one `label_all` and a `close_confident()`. Over 20 days, 10% to 16% closed, against 88% with mixed days, and `accuracy` was 0.34 to 0.38. It didn't recover in 100 days.
   - The first input was fine as one list, or after 50 test items of each class. With runs of 2,000, it failed in one seed of five.

### Known gaps that could hurt a user, for the owner to decide
- **Twenty tricky test items can reverse every verdict.** README.md says to pick typical ones, but shows only what easy ones cost. Take two equally common classes, and 2,000 judges who are 80% right. First close 20 test items with ten labels each, on which they're 40% right. Of the next 20,000 items, 86% to 89% closed as confident, and **1% to 2% of those were right,** one at a time or in one list. Five classes were fine.
- **A class that stops being rare makes the verdicts overconfident.** With two classes, 30,000 items were 97% of the first, and the next 10,000 were even. On those, 89% to 90% of the confident verdicts were right with five judges who are 75% right, and 93% with seven of 2,000, over three seeds. README.md doesn't list this among its limits.
- **One bad line stops README.md's resume program for good.** That's a misspelled class, a line that opens an item that's already open, or a second blank line. Every later run exits with 1, and prints none of the stored verdicts. The error gives no line number, and adding lines, which is all that the program allows, can't mend it.
