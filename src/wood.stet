// How strong a piece of wood is, and what the player knows about that.

pub data Survey { at_least: Size, at_most: Size }

pub type Wood {
  pub readonly strength: Size,
  pub readonly survey: Survey?,
  // The most that it has borne when its ride opened, less 1 for each week under a vine since.
  load_borne: Size = 0,
}
  claim @load_borne <= @strength
  // A survey is never wrong, however old it is.
  claim if @survey is some(survey) { survey.at_least <= @strength <= survey.at_most }

// Wood that came with the park, and has never been looked at.
pub fn Wood.weathered(strength: Size) -> Wood { Wood { strength, survey: none } }

pub fn Wood.inspected(self) -> Wood {
  Wood { ..self, survey: Survey { at_least: @strength, at_most: @strength } }
}

// The wood once the player has seen it bear a load, because its ride opened.
pub fn Wood.after_bearing(self, load: Size) -> Wood {
  proved require load <= @strength

  Wood { ..self, load_borne: max(@load_borne, load) }
}

// The least that the player knows the strength to be, from a survey or from its ride's openings.
pub fn Wood.least_strength(self) -> Size {
  claim result <= @strength

  max(@survey?.at_least else 0, @load_borne)
}

pub type Forecast = holds | may_snap | snaps | unknown

// What the player can tell about a load, from the survey and from openings.
pub fn Wood.forecast(self, load: Size) -> Forecast {
  claim if result == :holds { load <= @strength }
  claim (result == :holds) == @is_known_to_bear(load)
  claim if result == :snaps { load > @strength }

  if @is_known_to_bear(load) { return :holds }
  survey = @survey else return :unknown
  if load <= survey.at_most { :may_snap } else { :snaps }
}

pub fn Wood.is_known_to_bear(self, load: Size) -> Bool {
  claim if result { load <= @strength }

  load <= @least_strength()
}

// The wood after a week under a vine. The player can't see whether it weakened, so what's known
// allows for that either way.
pub fn Wood.after_week_of_rot(self, weakens: Bool) -> Wood {
  Wood {
    strength: if weakens { one_less(@strength) } else { @strength },
    survey: @survey.map(survey => Survey { ..survey, at_least: one_less(survey.at_least) }),
    load_borne: one_less(@load_borne),
  }
}

// Wood can't be weaker than nothing.
fn one_less(strength: Size) -> Size { max(strength - 1, 0) }

test "a survey grows vaguer each week, whether or not the wood weakens" {
  wood = Wood.weathered(9).inspected().after_week_of_rot(true).after_week_of_rot(false)
  expect wood.strength == 8
  expect wood.survey == Survey { at_least: 7, at_most: 9 }
  expect wood.inspected().survey == Survey { at_least: 8, at_most: 8 }
}

expect Wood.weathered(0).after_week_of_rot(true) == Wood.weathered(0)

test "a forecast is only sure outside the survey's range" {
  wood = Wood.weathered(9).inspected().after_week_of_rot(true)
  expect [8, 9, 10].map(load => wood.forecast(Size(load))) == [:holds, :may_snap, :snaps]
  expect Wood.weathered(9).forecast(1) == :unknown
}

test "wood is known to bear the most that it has borne, less one for each week under a vine" {
  wood = Wood.weathered(9).after_bearing(7).after_bearing(3).after_week_of_rot(each(true, false))
  expect wood.is_known_to_bear(6) and not wood.is_known_to_bear(7)
  expect wood.forecast(6) == :holds and wood.forecast(7) == :unknown
}
