fn part_with(kind: Kind) -> Part {
  var part = Part.new()
  part.deliver(1)
  part.add_objection(Objection { raised_on: 2, kind })
  part
}

test "a part holds up the review until it's delivered" {
  var part = Part.new()
  expect part.holds_up_review() and not part.is_under_review()
  part.deliver(1)
  expect not part.holds_up_review() and part.is_under_review()
}

test "a valid objection holds up the review until it's fixed or withdrawn" {
  var part = part_with(each(Kind.defect, Kind.change_request))
  part.deliver(3)
  expect part.holds_up_review()

  outcome = each(Outcome.all)
  part.close_objection(0, Closure { day: 4, outcome })
  expect not part.holds_up_review()
  expect part.delivered_on == if outcome is :fixed { 4 } else { 3 }
}

test "an extra request, an early objection or one after acceptance holds nothing up" {
  part = part_with(each(Kind.extra_request, Kind.before_delivery, Kind.after_acceptance))
  expect not part.holds_up_review() and not part.has_fixes_owed()
}

test "an accepted part stays closed, but its defects still hold up the review" {
  var part = part_with(:defect)
  part.accept(Acceptance { day: 3, basis: :live_use })
  expect part.has_fixes_owed() and part.holds_up_review()

  part.deliver(4)
  part.close_objection(0, Closure { day: 5, outcome: :fixed })
  part.accept(Acceptance { day: 6, basis: :sign_off })
  expect part.delivered_on == 1 and part.acceptance == Acceptance { day: 3, basis: :live_use }
}
