# Notes

## Rules that must always hold
1. A judge counts once per item. A later label replaces the earlier one, which then no longer counts anywhere, however long the item has been open and even across a save. No item closes during a list on a label that the same list replaces.
2. An item that only one judge labeled teaches the panel nothing, about that judge or the crowd, unless its answer is known.
3. An item that's closed without enough confidence is always marked as unresolved.
4. Only open items are kept, in memory or in a save. No item leaves without its verdict being returned, once, whether that's in a list or after a restore.
5. A call that's refused changes nothing.
6. Confidence means what it says: of the verdicts given at 95%, about 95% or more are right, however many classes there are, whether the items come mixed or grouped by class, one at a time or all at once, and whether a few judges label much or many label little. That needs judges who err independently and are mostly better than chance, work that's dealt out fairly, and labels enough to show what the crowd is like.
7. A list that's sorted by class, judge or item gives verdicts as honest as a shuffled one, even where the user passes in many short lists of the same shape. On rare classes, it's about as honest as one item at a time.
8. True answers don't reverse a large, good crowd's verdicts. They may show that a class is harder, but never make the crowd as a whole count as no better than guessing.
9. A judge who keeps naming one class, while most others name several on the same items, doesn't make a verdict confident. A true run of one class still closes.
10. A judge who changes is soon weighed as they now are, however long their record is. Only their own credited items make their old work fade, and nothing does while they have 100 or fewer. The crowd doesn't fade. A list has no times, so this holds from one list to the next.
11. A judge's reliability and confusions describe that judge's own items alone.
12. The same calls in the same order, lists included, give the same answers and the same saved bytes in any run. Saving changes nothing, and a panel that's restored with its own options can't be told, by any later calls, from one that never stopped.
13. Every later version reads today's saves. A damaged save is refused, and no bytes make restoring panic or hang.
14. However the input of README.md's program for carrying on is cut between runs, it ends with the verdicts of one run on all of it.

Rules 6 to 10 hold within the limits that README.md gives.

## Other rules
### Items and reports
- Items, judges and classes are named by text, which is compared exactly. Opening the name of a closed item starts a new item.
- A verdict's estimate comes from the labels alone, so it may differ from a known answer. An unresolved verdict has one too, as a best guess. In a tie, it names one of the tied classes.
- A test item doesn't count toward how common each class is. `answer` on one replaces the answer that it was opened with.
- Replacing a label doesn't weigh other items again. One that was weighed while the old label stood keeps those shares until its own next label or its closing, and a verdict that was given stands.
- A judge who changes a label keeps their place among the item's first two judges.
- Reliability, confusions and agreement include open items that have two judges, apart from test items. A judge with no credit has no reliability, and there's no agreement until the first two judges of items have named at least two classes among them.
- Doubts that are equally certain to nine decimal places, and judges who are equally accurate, are listed by name. Confusions that are equally common are in the order of the panel's classes, by true class and then by label.

### The crowd and known answers
- Unresolved items teach the tables too, since learning from the confident ones alone flatters the judges.
- Each judge starts with made-up items that are labeled as the crowd would label them, which aren't part of their reliability or confusions. As judges join, those grow from `starting_weight` of each class toward 8 times that, and their accuracy moves from `starting_accuracy` toward the crowd's. Both are halfway at 100 judges, and the crowd's favorite mistakes count at any size.
- A mistake that hasn't been seen is never ruled out. A judge who calls foxes dogs is expected to call dogs foxes too, until their dogs show otherwise.
- Only a judge's first 2 × `starting_weight` × classes items count toward the crowd, with or without known answers. That goes by when the item first credited them, even if they replace their label later.
- The crowd's accuracy on a class is held near its accuracy on all of them, until known answers free it. Each judge adds up to 2 × `starting_weight` such labels for each class, however long their record is.
- Only test items are a fair sample of the crowd. They're believed where they show a class to be harder, and get no extra weight where they show it to be easier. If most of their labels are wrong, they're tricky, and no sample either.
- Known answers can take at most half of the crowd's lead over guessing, and tricky test items take none. Nor can they take it below what the other items have shown. For those two floors, the other items count as at most 70% and 65% right.

### Runs, change and stuck judges
- There's a run when the first two labels of the latest 40 items name a class well beyond its usual share. In one, any other class is only as sure as it would be if the run's class were four times as common as the commonest, and the run's class counts as at least a tenth as common.
- An item is in a run if there was one at the label that gave it a second judge, or until then at its latest label. It stays in that run, whatever labels are replaced. Test items make no run, but their first two labels count toward each class's usual share.
- A judge's items fall into stretches of 64 for each class, and their recent work is the last full stretch and whatever has come since. An item is as old as when it first credited them, even if it's relabeled, closed or answered later. Of the reports, only `recent_accuracy` leaves out old work.
- Recent work takes over only as far as it differs from the whole record, allowing for a shift in the mix of classes. The rest is then worth `starting_weight` items of each class. A small change can go unnoticed in sorted items and backlogs, since rule 6 comes before rule 10.
- A label that has waited until its stretch has faded loses weight if its judge has become far worse, and never gains any. Later labels on its item need a somewhat larger change too.
- A judge is stuck on a class if they named it on at least 15 in 16 of their latest 64 items, most of the other judges on those name several classes, and those others differed from them more than mistakes would explain. That goes by the labels alone, even on items with known answers.
- A stuck judge is still credited, and still counts toward `min_judges`, `max_judges` and an estimate's `judges`. A label that's waiting is ignored while its judge is stuck, and counts again once they're repaired.

### Lists and saves
- A list is taken one item at a time, in a mixed order. Its first 300 items are mixed with each other too, which helps a new panel, unless it names one class at least twice as often as any other.
- The mixing goes by the names of the items and judges, and by how many items the panel has credited to two or more judges. So while that count stands still, as when one judge closes every item, a name that's used again gets its judges in the same order.
- Each label that a list takes does what a single label does, except that an item waits for its last correction, even at `max_judges`. A judge's earlier labels in the list count as skipped only if their last is.
- A list is refused for an unknown class even in a label that would have been skipped or replaced. An empty list changes nothing.
- Options that aren't given anew on restoring stay as saved, and later saves have the new ones. They change no estimate or reliability. An item that's now confident closes at a label that leaves it so. One that already has `max_judges` stays open until its next label, even a replacement, which counts and closes it.
- A save is checked for damage first, then for its format, and only then are new options looked at. So a save in a newer format that's also damaged is refused as damaged.
- A save in format 1 doesn't say what its judges did lately, so they're watched for sticking from when it's restored. What it learned from answers to items with one label stays.
