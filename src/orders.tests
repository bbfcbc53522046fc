test "a cut on one ride withers a vine on another" {
  var park = small_park(sound)
  expect park.carry_out(:cut(carousel_post)) == [on_swing(5)]
  expect (park.cash, park.days_left) == (200, 5)
  expect park.carry_out(:cut(on_swing(5))) fails :no_stem(_)
}

test "a thick stem takes two days" {
  var park = small_park(sound)
  for _ in 0..3 { park.vines.thicken(carousel_post) }
  expect park.job_for(:cut(carousel_post)).days == 1
  park.vines.thicken(carousel_post)
  expect park.job_for(:cut(carousel_post)).days == 2
}

test "an inspection reveals one ride, and isn't sold twice" {
  var park = small_park(sound)
  _ = park.carry_out(:inspect(:swingboats))
  expect park.frames[:swingboats].members.map(member => member.wood.survey?.at_least else 0)
    == sound
  expect park.frames[:carousel].members.all(member => member.wood.survey is none)
  expect park.carry_out(:inspect(:swingboats)) fails :nothing_to_learn(_)
  expect (park.cash, park.days_left) == (185, 5)
}

test "a prop goes in under a vine, but new timber needs it cut first" {
  var park = small_park(sound)
  _ = park.carry_out(:prop(swing(5)))
  expect park.carry_out(:prop(swing(5))) fails :has_prop(_)
  expect park.carry_out(:timber(swing(5))) fails :vine_in_the_way(_)

  _ = park.carry_out(:cut(on_swing(5)))
  _ = park.carry_out(:timber(swing(5)))
  expect park.member(swing(5)).wood.strength == 12 and not park.member(swing(5)).is_propped
  expect (park.cash, park.days_left) == (135, 2)
}

test "what's down can't be propped, or built on" {
  var park = without_vines(small_park([9, 9, 0, 0, 0]))
  _ = park.frames[:swingboats].settle(Map())
  expect park.carry_out(:prop(swing(3))) fails :is_down(_)
  expect park.carry_out(:timber(swing(1))) fails :nothing_to_rest_on(_)
  _ = park.carry_out(:timber(swing(3)))
  _ = park.carry_out(:timber(swing(1)))
  expect (park.cash, park.days_left) == (20, 0)
}

test "the last dollar and the last day can be spent, and no more" {
  var park = Park { ..small_park(sound), cash: 15, days_left: 1 }
  expect park.carry_out(:timber(swing(1))) fails :too_few_days(:timber)
  _ = park.carry_out(:prop(swing(1)))
  expect (park.cash, park.days_left) == (0, 0)

  park.days_left = 6
  expect park.carry_out(:prop(swing(2))) fails :too_little_cash(:prop)
}
