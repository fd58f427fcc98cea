import ./rounding { pinned_members }
import ./samples { Sketch, Style, family_of, fixed, member }
import ./targets { targets_for }

fn movable_in(family: Family, rules: Rules) -> Set<Int> {
  targets = targets_for(family, rules)
  Router(family, targets, rules).movable()
}

test "a pinned listing is never movable" (sketches: List<Sketch>) {
  style = each(Style.all)
  family = family_of(sketches, style)
  expect not movable_in(family, style.rules())
    .has_any(Set.of(pinned_members(family, style.rules()).keys()))
}

test "two listings that are each in the other's way are neither pinned nor movable" {
  family =
    Family([member(:fair, 1200, floor: 1000), member(:good, 800), fixed(member(:like_new, 1100))])
  rules = Rules { end_in_9: true }
  expect pinned_members(family, rules).keys() == [2] and movable_in(family, rules).is_empty()
}
