// The state of a game.
import random { Rng }
import ./frame {
  Fall, Frame, Grips, Member, after_falls, has_same_wreckage, is_surveyed_as_sound, is_true_account,
  needs_no_vines,
}
import ./growth { Frames, is_on_wreckage }
import ./rides { MemberId, Ride }
import ./ruin
import ./vines { Site, Vines }
import ./wood { Survey }

part orders, week, takings, proofs/week

pub const season_weeks = 20
pub const starting_cash = 200
pub const days_per_week = 6

pub type Park {
  pub readonly frames: Frames,
  pub readonly vines: Vines,
  pub readonly week: Int = 1,
  pub readonly cash: Int = starting_cash,
  pub readonly days_left: Int = days_per_week,
  // The members whose wood sagged in the last report, and hasn't been replaced since.
  pub readonly sagged: List<MemberId> = [],
  last_week: List<RideReport> = [],
  rng: Rng,
}
  claim @cash >= 0 and 0 <= @days_left <= days_per_week
  claim @frames.keys() == Ride.all
  // No stem lives on a member that's down.
  claim every site, _ in @vines.stems { not is_on_wreckage(@frames, site) }
  // Nothing falls until the week ends, whatever the crew does.
  claim every method except [end_week] {
    every ride, frame in old @frames {
      every at, member in frame.members {
        if member.is_standing() { @frames[ride].members[at].is_standing() }
      }
    }
  }

pub fn Park.new(take rng: Rng) -> Park {
  ruin.Ruin { frames, vines } = ruin.generate(edit rng)
  Park { frames, vines, rng }
}

pub fn Park.member(self, id: MemberId) -> read Member { @frames[id.ride].members[id.at] }

pub fn Park.grips_on(self, ride: Ride) -> Grips { growth.grips_on(@vines, ride) }

// What each member of a ride carries as things stand, with no riders.
pub fn Park.loads_now(self, ride: Ride) -> List<Size> {
  @frames[ride].loads_at_rest(@grips_on(ride))
}
