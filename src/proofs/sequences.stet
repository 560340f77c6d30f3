// The lemmas that the claims about sequences rest on.
part of sequences

// `after` is `rest` with one more step or sequence, which runs from `first` to `last`.
pub spec fn is_placement(rest: Plan, after: Plan, first: Minute, last: Minute) -> Bool {
  after.row(first) is not none and goes_with(after, first, last) and every at: Minute {
    if goes_with(after, first, at) {
      first <= at <= last and rest.row(at) is none
    } else {
      after.row(at) == rest.row(at)
    }
  }
}

pub proof fn placement_splits_unless_free(rest: Plan, after: Plan, first: Minute, last: Minute) {
  require splits_none(rest), is_placement(rest, after, first, last)

  claim splits_none(after) == is_free(rest, first, last)
}

proof fn shift_splits_unless_free(
  before: Plan,
  rest: Plan,
  after: Plan,
  from: Minute,
  group: [Minute],
  shift: Int,
) {
  require splits_none(before), lists_group(before, from, group)
  require is_removal(before, rest, from), is_shift(before, after, from, shift)

  claim splits_none(rest)
  claim splits_none(after) == is_free(rest, group[0] + shift, group[group.size - 1] + shift)

  prove every at: Minute {
    if goes_with(before, from, at) { group[0] <= at <= group[group.size - 1] }
  }

  placement_splits_unless_free(rest, after, group[0] + shift, group[group.size - 1] + shift)
}
