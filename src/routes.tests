import ./rounding { pinned_members }
import ./samples { Sketch, Style, family_of, fixed, member }
import ./targets { targets_for }

fn movable_in(family: Family, pricing: Pricing) -> Set<Int> {
  targets = targets_for(family, pricing)
  Router(family, targets, pricing).movable()
}

test "a pinned listing is never movable" (sketches: List<Sketch>) {
  style = each(Style.all)
  family = family_of(sketches, style)
  expect not movable_in(family, style.pricing())
    .has_any(Set.of(pinned_members(family, style.pricing()).keys()))
}

test "two listings that are each in the other's way are neither pinned nor movable" {
  family =
    Family([member(:fair, 1200, floor: 1000), member(:good, 800), fixed(member(:like_new, 1100))])
  pricing = Pricing { end_in_9: true }
  expect pinned_members(family, pricing).keys() == [2] and movable_in(family, pricing).is_empty()
}
