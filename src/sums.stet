// Lemmas about weighted sums.

// If each item that has any weight is in one group, and has that group's value, then a weighted sum
// can be added up by groups.
pub proof fn regroup<Group: Exact, Item: Exact>(
  groups: [Group],
  group_weight: fn(Group) -> Int,
  group_value: fn(Group) -> Int,
  items: [Item],
  weight: fn(Item) -> Int,
  value: fn(Item) -> Int,
  holds: fn(Group, Item) -> Bool,
) {
  require every group in groups {
    group_weight(group) == items.sum(item => if holds(group, item) { weight(item) } else { 0 })
  }

  require every item in items {
    weight(item) == 0 or groups.count(group => holds(group, item)) == 1
  }

  require every group in groups {
    every item in items {
      if holds(group, item) { group_value(group) == value(item) }
    }
  }

  claim groups.sum(group => group_weight(group) * group_value(group))
    == items.sum(item => weight(item) * value(item))

  prove every group in groups {
    group_weight(group) * group_value(group)
      == items.sum(item => if holds(group, item) { weight(item) * value(item) } else { 0 })
  } by {
    sum_scaled(
      items,
      group_value(group),
      item => if holds(group, item) { weight(item) } else { 0 },
      item => if holds(group, item) { weight(item) * value(item) } else { 0 },
    )
  }

  sum_by_rows_or_columns(
    groups,
    items,
    (group, item) => if holds(group, item) { weight(item) * value(item) } else { 0 },
    group => group_weight(group) * group_value(group),
    item => weight(item) * value(item),
  )
}
