import ./helpers { at, four_a_day }

// The midnight forecast's last launch is at 03:00, and it's due at 04:00.
fn group_at(now: Duration, began: Duration, is_published: Bool = false) -> Group {
  group(four_a_day(), at(0h), at(began), at(now), is_published)
}

test "a forecast is early until its last launch, and then urgent until it's due" {
  expect group_at(3h - 1us, began: 3h - 1us) == :early
  expect group_at(3h, began: 3h) == :urgent
  expect group_at(4h - 1us, began: 4h - 1us) == :urgent
  expect group_at(4h, began: 4h) == :behind
}

test "a run that began before its forecast was due stays urgent" {
  expect group_at(5h, began: each(2h, 4h - 1us)) == :urgent
  expect group_at(5h, began: 4h) == :behind
}

test "a published forecast is a rerun at any time" {
  now = each(1h, 3h, 5h)
  expect group_at(now, began: now, is_published: true) == :rerun
}

test "the group comes first, and then the period" {
  in_order: List<(Group, Duration)> = [
    (:urgent, -6h),
    (:urgent, 6h),
    (:early, -6h),
    (:early, 6h),
    (:behind, 6h),
    (:behind, -6h),
    (:rerun, 6h),
    (:rerun, -6h),
  ]

  expect in_order.reversed().sorted_by(((kind, start)) => kind.rank(at(start))) == in_order
}

test "only an urgent forecast displaces anything but a rerun" {
  displaced = Group.all.map(wanting => Group.all.filter(running => may_displace(wanting, running)))
  expect displaced == [[:early, :behind, :rerun], [:rerun], [:rerun], []]
}
