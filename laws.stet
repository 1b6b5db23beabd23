// What's proved about several calls together, and the lemmas that the calls' own proofs use.

part of credence

// Nothing but a judge's own table goes into what's reported about them.
pub proof fn reports_ignore_others(one: Panel, other: Panel, judge: Str) {
  require one.classes == other.classes
  require identical(one.experience.records.get(judge), other.experience.records.get(judge))

  claim identical(one.reliability(judge), other.reliability(judge))
  claim identical(one.confusions(judge), other.confusions(judge))
}

// A save gives back all that the panel held, with the new options. A copy has every number the same
// to the bit, and every Map in the same order.
pub proof fn restoring_undoes_saving(panel: Panel, new_options: NewOptions) {
  spec options = new_options.applied_to(panel.options)

  claim if has_most_under_fewest(options) {
    Panel.restore(panel.save(), new_options) fails BadSetup.max_below_min
  } else {
    spec restored = Panel.restore(panel.save(), new_options)
    restored.classes == panel.classes
      and identical(restored.options, options)
      and bytes.is_copy(restored.items, panel.items)
      and bytes.is_copy(restored.experience, panel.experience)
  }
}

// This goes by the size in the envelope, so it doesn't rest on the checksum's luck.
pub proof fn a_save_of_another_size_is_refused(panel: Panel, other: [u8], new_options: NewOptions) {
  spec save = panel.save()

  claim if other.size != save.size and (save.starts_with(other) or other.starts_with(save)) {
    Panel.restore(other, new_options) fails BadSave.damaged
  }
}

// This is the Panel's claim about every count, for a judge's count of items.
proof fn counts_credits(panel: Panel, judge: Str) {
  claim panel.experience.items_of(judge)
    == inherited(panel.origin, :judge(judge, :items), panel.experience.newcomer_limit())
      + panel.closed.count(entry => may_credit(entry, judge))
      + panel.items.values().count(item => may_credit(item.entry(), judge))

  spec tally = Tally.judge(judge, :items)
  spec limit = panel.experience.newcomer_limit()
  prove panel.closed.sum(entry => entry.gain(tally, limit))
    == panel.closed.count(entry => may_credit(entry, judge))
  prove panel.items.values().sum(item => item.entry().gain(tally, limit))
    == panel.items.values().count(item => may_credit(item.entry(), judge))
}

// One turn of `label_all` keeps two of its loop's invariants.
proof fn keeps_to_the_list(
  start: Panel,
  before: Panel,
  after: Panel,
  labels: [Label],
  at: Int,
  verdicts: [Verdict],
  closing: Verdict?,
) {
  require identical(after.options, before.options) and after.classes == before.classes
  require mixing.is_last(labels, at)
  require start.positions.get(labels[at].class) is some(class)
    and takes_label(before, after, labels[at].item, labels[at].judge, class, closing)
  require takes_only_last(start, before, labels, verdicts) and accounts_for(start, before, verdicts)

  spec all = if closing is some(verdict) { verdicts + [verdict] } else { copy verdicts }

  claim takes_only_last(start, after, labels, all)
  claim accounts_for(start, after, all)
}
