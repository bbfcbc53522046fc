const c4 = MemberId { ride: :carousel, at: 3 }

test "case and spacing don't matter" {
  expect parse(each("cut C4", "  CUT\tc4 ")) == :order(:cut(:member(c4)))
  expect parse("cut Lake") == :order(:cut(:trunk(:lake)))
  expect parse(each("inspect w", "inspect wheel", "inspect Big  Wheel")) == :order(:inspect(:wheel))
}

test "wherever a ride is named, each of its names will do, in capitals or not" {
  (ride, names) = each(
    (Ride.swingboats, "S,Swingboats"),
    (Ride.carousel, "C,Carousel"),
    (Ride.helter_skelter, "H,Helter-skelter,Helter Skelter,Helter \t skelter,helter_skelter"),
    (Ride.wheel, "W,Big Wheel,Wheel"),
    (Ride.coaster, "R,Roller Coaster,Coaster"),
  )
  for name in names.split(',') {
    for typed in ["{name}", name.lower_ascii(), name.upper_ascii()] {
      expect parse("look {typed}") == :look(ride)
      expect parse("inspect {typed}") == :order(:inspect(ride))
    }
  }
}

expect parse("look {each("helter", "skelter", "helter skelter h")}") fails :no_ride

test "a member has to exist" {
  expect parse("prop c8") == :order(:prop(MemberId { ride: :carousel, at: 7 }))
  name = each("", "c", "c0", "c9", "c-1", "c4 c5", "x1", "well", "c99999999999999999999")
  expect parse("timber {name}") fails :no_member
}

test "each mistake gets its own message" {
  expect parse(each("", "dance")) fails :unknown_command
  expect parse("next 5") fails :extra_words
  expect parse("inspect") fails :no_ride
  expect parse("cut carousel") fails :no_site
}

expect parse("look h") == :look(:helter_skelter) and parse("look") == :board

test "every order can be spelled so that it reads back" {
  ride = each(Ride.all)
  var orders: List<Order> = [:inspect(ride), :cut(:trunk(each(Root.all)))]
  for id in ride.member_ids() { orders.extend([:cut(:member(id)), :prop(id), :timber(id)]) }
  for order in orders { expect parse(spell(order)) == :order(order) }
}

test "a plan's steps have commas between them, with or without spaces" {
  expect parse(
    each("plan prop C4, cut lake", "PLAN\tprop c4,cut Lake", " plan prop c4 , cut lake ")
  ) == :plan(:add([:prop(c4), :cut(:trunk(:lake))]))
  expect parse(
    "plan {each("next", "plan", ",", "prop S1,", ",prop S1", "prop S1,,prop S2")}"
  ) fails :no_step
  expect parse("plan prop S1 prop S2") fails :no_member
}
