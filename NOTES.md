# Notes

## Rules that must always hold
1. A judge counts once per item. A later label replaces the earlier one, which then no longer counts anywhere, however long the item has been open and even across a save. No item closes during a list on a label that the same list replaces.
2. An item that only one judge labeled teaches the panel nothing, about that judge or the crowd, unless its answer is known.
3. An item that's closed without enough confidence is always marked as unresolved.
4. Only open items are kept, in memory or in a save. No item leaves without its verdict being returned, once, whether that's in a list or after a restore.
5. A call that's refused changes nothing.
6. Confidence means what it says: of the verdicts given at 95%, about 95% or more are right, however many classes there are, whether the items come mixed or grouped by class, one at a time or all at once, and whether a few judges label much or many label little. That needs judges who err independently and are mostly better than chance, work that's dealt out fairly, and labels enough to show what the crowd is like.
7. A list that's sorted by class, judge or item gives verdicts as honest as a shuffled one, even where the user passes in many short lists of the same shape. On rare classes, it's about as honest as one item at a time.
8. True answers don't reverse a large, good crowd's verdicts. They may show that a class is harder, but never make the crowd as a whole count as no better than guessing.
9. A judge who keeps naming one class, while most others name several on the same items, doesn't make a verdict confident. A true run of one class still closes.
10. A judge who changes is soon weighed as they now are, however long their record is. Only their own credited items make their old work fade, and nothing does while they have 100 or fewer. The crowd doesn't fade. A list has no times, so this holds from one list to the next.
11. A judge's reliability and confusions describe that judge's own items alone.
12. The same calls in the same order, lists included, give the same answers and the same saved bytes in any run. Saving changes nothing, and a panel that's restored with its own options can't be told, by any later calls, from one that never stopped.
13. Every later version reads today's saves. A damaged save is refused, and no bytes make restoring panic or hang.
14. However the input of README.md's program for carrying on is cut between runs, it ends with the verdicts of one run on all of it.

Rules 6 to 10 hold within the limits that README.md gives.

## Other rules
### Items and reports
- Items, judges and classes are named by text, which is compared exactly. Opening the name of a closed item starts a new item.
- A verdict's estimate comes from the labels alone, so it may differ from a known answer. An unresolved verdict has one too, as a best guess. In a tie, it names one of the tied classes.
- A test item is never a doubt, and doesn't count toward how common each class is. `answer` on one replaces the answer that it was opened with.
- Replacing a label doesn't weigh other items again. One that was weighed while the old label stood keeps those shares until its own next label or its closing, and a verdict that was given stands.
- A judge who changes a label keeps their place among the item's first two judges.
- Reliability, confusions and agreement include open items that have two judges, apart from test items. A judge with no credit has no reliability, and there's no agreement until the first two judges of items have named at least two classes among them.
- Doubts that are equally certain to nine decimal places, and judges who are equally accurate, are listed by name. Confusions that are equally common are in the order of the panel's classes, by true class and then by label.

### Weighing
- Unresolved items teach the tables too, since learning from the confident ones alone flatters the judges.
- A label counts toward the crowd if its judge was a newcomer when the item first credited them, and so does a label that replaces it. That holds for items with known answers too.
- Test items that show a class to be easier for the crowd get no extra weight, since people tend to pick clear examples.
- An item is in a run of one class if there was one at the label that gave it a second judge, or until then at its latest label. It stays in that run, whatever labels are replaced. Test items make no run, but their first two labels count toward each class's usual share.
- An item is as old, in a judge's record, as when it first credited them. Replacing its label, closing it or learning its answer doesn't make it recent again. Items with known answers fade like any others.
- Recent work takes over only as far as it differs from the whole record, even though a small change can then go unnoticed in sorted items and backlogs. Rule 6 comes before rule 10.
- Whether a judge is stuck goes by the labels alone, even on items with known answers, and by their latest items when an item is weighed. So a waiting label is ignored while its judge is stuck, and counts again once they're repaired. It still counts toward an estimate's `judges`.

### Lists and saves
- The mixing of a list goes by the names of its items and judges, and by how many items the panel has credited to two or more judges. So while that count stands still, as when one judge closes every item, a name that's used again gets its judges in the same order.
- A list is refused for an unknown class even in a label that it would have replaced.
- A save is checked for damage first, then for its format, and only then are new options looked at. So a save in a newer format that's also damaged is refused as damaged.
- A save in format 1 doesn't say what its judges did lately, so they're watched for sticking from when it's restored. What it learned from answers to items with one label stays.
