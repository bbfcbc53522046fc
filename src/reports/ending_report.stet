// The last words of a game that's won or lost.
import ../layout
import ../park { Ending, Park }
import ../rides { Ride }

pub fn describe(park: Park, how: Ending, par: Int) -> List<Text> {
  weeks = park.week - 1
  match how {
    :reopened => [
      "THE FAIRGROUND IS OPEN!",
      "The organ wheezes into life, and the queue runs all the way down to the lake.",
      "It took you {weeks} weeks, and you have ${park.cash} in the tin.",
      if weeks < par {
        "The foreman had reckoned on {par}, and takes his hat off to you."
      } else if weeks == par {
        "That's just what the foreman had reckoned on."
      } else {
        "The foreman mutters that it could have been done in {par}."
      },
    ]
    :out_of_time => {
      open = Ride.all.count(ride => park.is_open(ride))
      farewell = "You had {open} of the {Ride.all.size} rides open. The gates are chained, and the vines have all winter."
      ["THE SEASON IS OVER"] + layout.wrap("", farewell)
    }
  }
}
