# Notes

## Open questions about the spec
- **What happens to a label that arrives after its item has closed?** Only open items are kept, so it would look like the first label of a new item, and its judge could count twice. So the user opens each item, and a label or an answer for one that isn't open is refused. Opening a name again starts a new item.
- **Do unresolved items teach the tables?** The spec only says that confident ones do. Here every closed item with two or more judges does, shared among the classes by how likely each is. Learning only from confident items flatters the judges: in a simulation, it made the panel 98% sure of judges who tossed coins.
- **Does an item teach anything before it closes?** The spec folds an item in when it closes. Here it counts provisionally once it has two judges, and closing replaces that with the final result. Otherwise, when many items are open, those whose judges agree close first and are all that the tables see: in a simulation, 85% of the items that coin tossers labeled then closed as confident.
- **May one trusted judge close an item alone?** By default no item counts as confident until two judges have labeled it. Lone items teach nothing, so otherwise a trusted judge who goes bad is never noticed, and reliability is measured on the hard items alone: in a simulation, judges who were 97% right were reported as low as 87%. `min_judges: 1` allows it.
- **Which measure of agreement?** Cohen's kappa between each item's first two judges. Measures that use every label are skewed when disputed items get more labels than others, and can then find agreement among coin tossers.

## Rules that must always hold
1. A judge counts once per item, and a later label replaces the earlier one.
2. No judge gains credit from an item that nobody else labeled, unless its answer is known.
3. An item that's closed without enough confidence is always marked as unresolved.
4. Only open items are kept, and an item never leaves without a verdict.
5. A call that's refused changes nothing.
6. Confidence means what it says: of the verdicts given at 95%, about 95% or more are right, in whatever order the labels arrive, if the judges err independently and are mostly better than chance.

## Other rules
- Items, judges and classes are named by text, which is compared exactly.
- A verdict's estimate comes from the labels alone, so it may differ from a known answer. An unresolved verdict has one too, as a best guess. In a tie, it names one of the tied classes.
- A test item ignores `max_judges`, is never a doubt, and doesn't count toward how common each class is. `answer` on one replaces the answer that it was opened with.
- A judge who changes a label keeps their place among the item's first two judges.
- Reliability, confusions and agreement include open items that have two judges, apart from test items. They leave out the starting assumption, and a judge with no credit has no reliability.
- There's no measure of agreement until the first two judges of items have named at least two classes among them.
- Doubts that are equally certain, and judges who are equally accurate, are listed by name.
