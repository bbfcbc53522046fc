// Parks for other tests to start from, and ways to change what the game itself never would.
import ./wood { Wood }

pub fn swing(number: Size) -> MemberId { MemberId { ride: :swingboats, at: number - 1 } }
pub fn on_swing(number: Size) -> Site { :member(swing(number)) }

pub const carousel_post = Site.member(MemberId { ride: :carousel, at: 5 })

// The Swingboats have these strengths, and the other rides are as good as new. One thin vine runs
// from the well to C6, and from there to S5.
//
//     +--S1--+--S2--+
//     S3     S4     S5
pub fn small_park(strengths: [Size]) -> Park {
  var frames = Map.of(Ride.all, ride => (ride, ride.as_built())), network = Vines()
  frames[:swingboats] = Frame(Ride.swingboats.members(at => strengths[at]))
  network.grow_trunk(:well)
  network.reach(:trunk(:well), carousel_post)
  network.reach(carousel_post, on_swing(5))
  Park { frames, vines: network, rng: random.new(0) }
}

pub fn with_purse(park: Park, cash: Size, days_left: Size) -> Park {
  Park { ..park, cash, days_left }
}

pub fn without_vines(park: Park) -> Park { Park { ..park, vines: Vines() } }

pub fn rot(edit park: Park, id: MemberId, weakens: Bool) {
  park.frames[id.ride].rot(id.at, weakens)
}

pub fn swap_wood(edit park: Park, id: MemberId, wood: Wood) {
  frame.swap_wood(edit park.frames[id.ride], id.at, wood)
}

pub const sound: List<Size> = [10, 10, 7, 12, 7]
