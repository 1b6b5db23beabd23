# Notes

## Open questions about the spec
- **Should true answers be kept from reversing a small crowd too?** Rule 19 covers a large one. With 8 or 20 judges, twenty tricky test items can still leave 2% of the verdicts right, since an answer credits its judges, and one who's mostly wrong is read backward. Stopping that would mean disbelieving what known answers show about each judge, so for now README.md gives it as a limit.

## Rules that must always hold
1. A judge counts once per item, and a later label replaces the earlier one, which no longer counts anywhere, however long the item has been open.
2. An item that only one judge labeled teaches the panel nothing, about that judge or the crowd, unless its answer is known.
3. An item that's closed without enough confidence is always marked as unresolved.
4. Only open items are kept, and an item never leaves without a verdict.
5. A call that's refused changes nothing.
6. Confidence means what it says: of the verdicts given at 95%, about 95% or more are right, however many classes there are, whether the items come mixed or grouped by class, one at a time or all at once, and whether a few judges label much or many label little. That needs judges who err independently and are mostly better than chance, work that's dealt out fairly, and labels enough to show what the crowd is like. README.md gives the limits.
7. A judge's reliability and confusions describe that judge's own items alone.
8. A judge who changes is soon weighed as they now are, however long their record is. Only their own credited items make their old work fade, and nothing does while they have 100 or fewer. The crowd doesn't fade. A list has no times, so this holds from one list to the next.
9. A panel that's restored with its own options can't be told, by any later calls, from one that never stopped. Saving changes nothing, and the same calls in the same order give the same bytes.
10. A damaged save is refused, and never gives a panel. No bytes make restoring panic or hang.
11. Rules 1 and 4 hold across a save: a judge still counts once per item, a replaced label no longer counts, and no item leaves without a verdict. A save names no closed item.
12. Every later version reads today's saves.
13. A list of labels that's sorted by class, judge or item gives verdicts as honest as a shuffled one, even where the user passes in many short lists of the same shape.
14. The same list, given to the same panel, has the same result in any run of the program.
15. Every item that closes during a list has its verdict returned, once.
16. However the input of README.md's program for carrying on is cut between runs, it ends with the verdicts of one run on all of it.
17. No item closes during a list on a label that the same list replaces.
18. A list is about as honest on rare classes as one item at a time.
19. True answers don't reverse a large, good crowd's verdicts, within README.md's limits. They may show that a class is harder, but never make the crowd as a whole count as no better than guessing.
20. A judge who keeps naming one class, while most others name several on the same items, doesn't make a verdict confident. A true run of one class still closes. README.md gives the limits, where the labels can't tell those apart.

## Other rules
- The user opens each item, and a label or an answer for one that isn't open is refused, since its judge could otherwise count twice. Opening a name again starts a new item.
- Unresolved items teach the tables too, since learning from the confident ones alone flatters the judges.
- An item counts provisionally once it has two judges. Otherwise, when many are open, the tables would see only those that close first, whose judges agree.
- By default no item is confident until two judges have labeled it, or else a trusted judge who goes bad would never be noticed.
- Agreement is Cohen's kappa between each item's first two judges, since measures that use every label are skewed when disputed items get more.
- A label counts toward the crowd if its judge was a newcomer when the item first credited them, and a label that replaces it does too. That holds for items with known answers as well, which are also counted apart, as README.md says.
- An answer to an item that isn't a test item is never taken for a fair sample, however many labels it has. It still credits its judges.
- Where test items show that a class is harder for the crowd, they're believed, unless most of all the labels on test items are wrong. Test items that show it to be easier get no extra weight, since people tend to pick clear examples.
- Items, judges and classes are named by text, which is compared exactly.
- A verdict's estimate comes from the labels alone, so it may differ from a known answer. An unresolved verdict has one too, as a best guess. In a tie, it names one of the tied classes.
- A test item ignores `max_judges`, is never a doubt, and doesn't count toward how common each class is. `answer` on one replaces the answer that it was opened with.
- Replacing a label doesn't weigh other items again. One that was weighed while the old label stood keeps those shares until its own next label or its closing, and a verdict that was given stands. An item that arrived in a run of one class stays in it.
- An item is in a run if there was one at the label that gave it a second judge, or until then at its latest label.
- A test item is never in a run of one class. Test items make no run either, but their first two labels count toward each class's usual share.
- A judge who changes a label keeps their place among the item's first two judges.
- An item is as old, in a judge's record, as when it first credited them. Replacing its label, closing it or learning its answer doesn't make it recent again. Items with known answers fade like any others.
- Recent work takes over only as far as it differs from the whole record, even though a small change can then go unnoticed in sorted items and backlogs. Rule 6 comes before rule 8.
- A stuck judge's label is ignored only in weighing, and only if it names the class that they're stuck on. They're still credited, and still count toward `min_judges`, `max_judges` and an estimate's `judges`.
- Whether a judge is stuck goes by the labels alone, even on items with known answers, and by their latest items when an item is weighed. So a waiting label is ignored while its judge is stuck, and counts again once they're repaired.
- A save in format 1 doesn't say what its judges did lately, so they're watched for sticking from when it's restored. What it learned from answers to items with one label stays.
- Reliability, confusions and agreement include open items that have two judges, apart from test items. They leave out the starting assumption and the crowd, and a judge with no credit has no reliability.
- There's no measure of agreement until the first two judges of items have named at least two classes among them.
- Doubts that are equally certain to nine decimal places, and judges who are equally accurate, are listed by name. Confusions that are equally common are in the order of the panel's classes, by true class and then by label.
- A save is checked for damage first, then for its format, and only then are new options looked at. So a save in a newer format that's also damaged is refused as damaged.
- New options on restoring are checked together with those that stay as saved. Raising the fewest judges over the saved most is refused too.
- A list is taken one item at a time, in a mixed order. Its first 300 items are mixed with each other too, which keeps a small project's list as honest as it is in rounds, unless the list names some class at least twice as often as any other.
- Each label that a list takes does what a single label does. One whose item isn't open at its turn is skipped and counted, and isn't refused. The call opens nothing and makes no sweep.
- A list is refused whole for its first unknown class, even in a label that would have been skipped or replaced.
- Where a list has several labels by one judge for one item, only the last is taken, so that mixing can't undo rule 1. The others share its turn: they count as skipped if it's skipped, and otherwise don't.
- A label in a list that changes what its judge said before the call goes ahead of the rest. All of an item's corrections count before it can close, even at `max_judges`, and none is skipped. That's the one exception to each label doing what a single one does.
- The mixing of a list goes by the names of its items and judges, and by how many items the panel has credited to two or more judges. So while that count stands still, as when one judge closes every item, a name that's used again gets its judges in the same order.
