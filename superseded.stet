// Terms and laws that are kept for the programs that already use them. They all hold, but each
// names a wider or clearer one to rely on instead.

part of hierarchy

// Use `accounts_for` and `mends`. This only covers sets that were arranged with no allowance.
pub spec fn Hierarchy.arranges(self, sets: [NamedSet<Item>], on_conflict: OnConflict) -> Bool {
  @accounts_for(sets, on_conflict) and @mends(sets, 0)
}

// Use `are_in_outcome_order`. This is another name for it, and has nothing to do with choices.
pub spec fn follow<Item: Owned>(names: [Text], outcomes: Map<Text, Outcome<Item>>) -> Bool {
  are_in_outcome_order(names, outcomes)
}

// Use `same_choices_agree`. This only covers two arrangements with the same `on_conflict`.
pub proof fn Hierarchy.weaker_sets_change_no_mend(
  self,
  sets: [NamedSet<Item>],
  ranking: [Size],
  other: Hierarchy<Item>,
  others: [NamedSet<Item>],
  other_ranking: [Size],
  on_conflict: OnConflict,
  allowance: Int,
  count: Size,
) {
  require @accounts_for(sets, on_conflict) and other.accounts_for(others, on_conflict)
  require @mends(sets, allowance) and other.mends(others, allowance)
  require share_strongest(sets, ranking, others, other_ranking, count)
  require choose_alike(sets, ranking, others, other_ranking, on_conflict, on_conflict, count)
  claim every rank in 0..count { @agrees_with(other, sets[ranking[rank]].name) }

  @same_choices_agree(
    sets, ranking, other, others, other_ranking, on_conflict, on_conflict, allowance, count,
  )
}

// Use `same_choices_agree`. Despite its name, this is the narrowest law on weaker sets: it only
// covers two arrangements with the same `on_conflict` and no allowance.
pub proof fn Hierarchy.weaker_sets_change_nothing(
  self,
  sets: [NamedSet<Item>],
  ranking: [Size],
  other: Hierarchy<Item>,
  others: [NamedSet<Item>],
  other_ranking: [Size],
  on_conflict: OnConflict,
  count: Size,
) {
  require @arranges(sets, on_conflict) and other.arranges(others, on_conflict)
  require share_strongest(sets, ranking, others, other_ranking, count)
  require choose_alike(sets, ranking, others, other_ranking, on_conflict, on_conflict, count)
  claim every rank in 0..count { @agrees_with(other, sets[ranking[rank]].name) }

  @weaker_sets_change_no_mend(sets, ranking, other, others, other_ranking, on_conflict, 0, count)
}
