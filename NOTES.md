# Notes

## Open questions about the spec
None.

## Rules that must always hold
1. A judge counts once per item, and a later label replaces the earlier one, which no longer counts anywhere.
2. An item that only one judge labeled teaches the panel nothing, about that judge or the crowd, unless its answer is known.
3. An item that's closed without enough confidence is always marked as unresolved.
4. Only open items are kept, and an item never leaves without a verdict.
5. A call that's refused changes nothing.
6. Confidence means what it says: of the verdicts given at 95%, about 95% or more are right, in whatever order the labels arrive, and whether a few judges label much or many label little. That needs judges who err independently and are mostly better than chance, and labels enough to show what the crowd is like. README.md gives the limits.
7. A judge's reliability and confusions describe that judge's own items alone.

## Other rules
- The user opens each item, and a label or an answer for one that isn't open is refused, since its judge could otherwise count twice. Opening a name again starts a new item.
- Unresolved items teach the tables too, since learning from the confident ones alone flatters the judges.
- An item counts provisionally once it has two judges. Otherwise, when many are open, the tables would see only those that close first, whose judges agree.
- By default no item is confident until two judges have labeled it, or else a trusted judge who goes bad would never be noticed.
- Agreement is Cohen's kappa between each item's first two judges, since measures that use every label are skewed when disputed items get more.
- A label counts toward the crowd if its judge was a newcomer when the item first credited them, and a label that replaces it does too. Items with known answers count like any others.
- Items, judges and classes are named by text, which is compared exactly.
- A verdict's estimate comes from the labels alone, so it may differ from a known answer. An unresolved verdict has one too, as a best guess. In a tie, it names one of the tied classes.
- A test item ignores `max_judges`, is never a doubt, and doesn't count toward how common each class is. `answer` on one replaces the answer that it was opened with.
- Replacing a label doesn't weigh other items again. One that was weighed while the old label stood keeps those shares until its own next label or its closing, and a verdict that was given stands.
- A judge who changes a label keeps their place among the item's first two judges.
- Reliability, confusions and agreement include open items that have two judges, apart from test items. They leave out the starting assumption and the crowd, and a judge with no credit has no reliability.
- There's no measure of agreement until the first two judges of items have named at least two classes among them.
- Doubts that are equally certain to nine decimal places, and judges who are equally accurate, are listed by name. Confusions that are equally common are in the order of the panel's classes, by true class and then by label.
