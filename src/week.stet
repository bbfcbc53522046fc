// The end of a week: frames settle, sound rides open, and the vines rot the wood and grow.
part of park

// Sightseers pay this at the gate even when every ride is shut, so the player is never stuck.
pub const gate_money = 20

// Each visitor pays a dollar, and each prop on a ride puts this many of them off.
pub const visitors_lost_per_prop = 2

// The chance that a member under a vine loses a hundredweight of strength in a week.
const rot_chance = 0.4

pub type Verdict =
  | open(visitors: Size)
  | has_fallen_members
  | blocked(beams: List<MemberId>)
  | too_weak

pub data RideReport { ride: Ride, verdict: Verdict, falls: List<Fall>, sagging: List<MemberId> }

pub data WeekReport {
  week: Int,
  rides: List<RideReport>,
  takings: Size,
  withered: List<Site>,  // The stems that were cut off when others were torn by a fall.
  sprouted: List<Site>,
}

pub type Ending = reopened | out_of_time

pub fn RideReport.visitors(self) -> Size {
  if @verdict is :open(visitors) { visitors } else { 0 }
}

pub fn Park.is_open(self, ride: Ride) -> Bool { @last_report_on(ride)?.verdict is some(:open(_)) }

fn Park.last_report_on(self, ride: Ride) -> read RideReport? {
  @last_week.first_where(report => report.ride == ride)
}

pub fn Park.ending(self) -> Ending? {
  if Ride.all.all(ride => @is_open(ride)) { return :reopened }
  if @week > season_weeks { :out_of_time } else { none }
}

// Whether a ride is whole, can carry its riders with no help from vines, and has none on a beam.
pub spec fn is_ready(ride: Ride, members: [Member], network: Vines) -> Bool {
  needs_no_vines(members) and every at: Size {
    not growth.is_blocked(network, members, MemberId { ride, at })
  }
}

// What anyone can see will keep a ride shut, however strong its wood is.
fn visible_fault(ride: Ride, frame: Frame, network: Vines) -> Verdict? {
  if not frame.members.all(member => member.is_standing()) { return :has_fallen_members }
  beams = growth.blocked_beams(network, ride, frame)
  if beams.is_empty() { none } else { :blocked(beams) }
}

fn verdict_on(ride: Ride, frame: Frame, network: Vines) -> Verdict {
  claim (result is :open(_)) == is_ready(ride, frame.members, network)

  if visible_fault(ride, frame, network) is some(fault) { return fault }
  if not frame.stands_unaided() { return :too_weak }
  :open(ride.visitors - visitors_lost_per_prop * frame.members.count(member => member.is_propped))
}

fn run_ride(ride: Ride, edit frame: Frame, network: Vines) -> RideReport {
  claim result.ride == ride
  claim is_true_account(old frame.members, growth.grips_on(network, ride), result.falls)
  claim frame.members == after_falls(old frame.members, result.falls)
  claim (result.verdict is :open(_)) == is_ready(ride, old frame.members, network)
  claim if result.verdict is :open(_) { needs_no_vines(old frame.members) and frame == old frame }

  grips = growth.grips_on(network, ride)
  falls = frame.settle(grips)
  RideReport {
    ride,
    verdict: verdict_on(ride, frame, network),
    falls,
    sagging: frame.sagging(grips).map(at => MemberId { ride, at }),
  }
}

// Every ride settles with the vines as the player left them. A stem that's torn by a fall, or
// withers because of one, is first missed a week later, which leaves time to react.
fn run_rides(edit frames: Frames, network: Vines) -> List<RideReport> {
  claim frames.keys() == (old frames).keys() and result.map(report => report.ride) == frames.keys()
  claim every report in result {
    members = (old frames)[report.ride].members
    is_true_account(members, growth.grips_on(network, report.ride), report.falls)
      and frames[report.ride].members == after_falls(members, report.falls)
  }

  claim every report in result {
    (report.verdict is :open(_))
      == is_ready(report.ride, (old frames)[report.ride].members, network)
  }

  claim every report in result {
    if report.verdict is :open(_) {
      report.verdict == verdict_on(report.ride, (old frames)[report.ride], network)
    }
  }

  var reports = List<RideReport>()
  for ride, edit frame in frames { reports.push(run_ride(ride, edit frame, network)) }
  reports
}

fn stems_on_wreckage(frames: Frames, network: Vines) -> List<Site> {
  claim every site: Site {
    result.has(site) == (network.has(site) and is_on_wreckage(frames, site))
  }

  network.stems.keys()
    .filter(site => site is :member(id) and not frames[id.ride].members[id.at].is_standing())
}

// Whether every member is as it was, but for its wood.
spec fn differs_only_in_wood(frames: Frames, before: Frames) -> Bool {
  frames.keys() == before.keys() and every ride, frame in frames {
    has_same_wreckage(frame.members, before[ride].members) and every at, member in frame.members {
      member == Member { ..before[ride].members[at], wood: member.wood }
    }
  }
}

// The wood of each ride that opened has shown what it can bear.
fn record_openings(edit frames: Frames, reports: [RideReport]) {
  proved require every report in reports {
    if report.verdict is :open(_) {
      frames.get(report.ride) is some(frame) and needs_no_vines(frame.members)
    }
  }

  claim differs_only_in_wood(frames, old frames)

  for ride, edit frame in frames {
    has_opened = reports.any(report => report.ride == ride and report.verdict is :open(_))
    if has_opened { frame.note_opening() }
  }
}

fn rot_under_vines(edit frames: Frames, network: Vines, edit rng: Rng) {
  claim differs_only_in_wood(frames, old frames)

  for site, _ in network.stems {
    if site is :member(id) { frames[id.ride].rot(id.at, weakens: rng.chance(rot_chance)) }
  }
}

// The stems whose members stood `before`, and are down `after`.
pub spec fn torn_stems(network: Vines, before: Frames, after: Frames) -> [Site] {
  network.stems.keys()
    .filter(site => is_on_wreckage(after, site) and not is_on_wreckage(before, site))
}

// Whether the stem was alive, wasn't torn, and still has a chain of such stems to a root.
pub spec fn survives(network: Vines, torn: [Site], site: Site) -> Bool {
  vines.is_fed(network.stems, network.joins, torn, site)
}

pub fn Park.end_week(edit self) -> WeekReport {
  claim result.rides.map(report => report.ride) == Ride.all

  // Every snap in the report really happened, under the load that it gives, and the members that
  // fall this week are just those that it names.
  claim every report in result.rides {
    members = (old @frames)[report.ride].members
    is_true_account(members, growth.grips_on(old @vines, report.ride), report.falls)
      and has_same_wreckage(@frames[report.ride].members, after_falls(members, report.falls))
  }

  // A member that's left standing keeps its prop. Only its wood can have changed.
  claim every ride, frame in @frames {
    every at, member in frame.members {
      if member.is_standing() {
        member == Member { ..(old @frames)[ride].members[at], wood: member.wood }
      }
    }
  }

  // Every ride that's ready opens, and no other does. So a ride only takes visitors if it stands,
  // with them aboard, without help from vines.
  claim every report in result.rides {
    (report.verdict is :open(_))
      == is_ready(report.ride, (old @frames)[report.ride].members, old @vines)
  }

  claim every ride: Ride {
    @is_open(ride) == is_ready(ride, (old @frames)[ride].members, old @vines)
  }

  // The player wins just when every ride was ready.
  claim (@ending() == :reopened)
    == every ride: Ride { is_ready(ride, (old @frames)[ride].members, old @vines) }

  // The stems that are lost are just those that a fall tore, and those that this left without a
  // root. A new shoot may take the place of one.
  claim every site: Site {
    torn_now = torn_stems(old @vines, old @frames, @frames)
    survived = survives(old @vines, torn_now, site)
    @vines.has(site) == (survived or result.sprouted.has(site))
      and not (survived and result.sprouted.has(site))
      and result.withered.has(site)
        == ((old @vines).has(site) and not survived and not torn_now.has(site))
  }

  // A week in which nothing falls kills no stem, whatever rots or grows.
  claim if result.rides.all(report => report.falls.is_empty()) {
    every site, _ in old @vines.stems { @vines.has(site) and not result.sprouted.has(site) }
  }

  claim @cash == old @cash + gate_money + result.rides.sum(report => report.visitors())

  // Each ride that was promised opens with just those visitors, and all the promised money comes.
  claim every report in result.rides {
    if (old self).sure_visitors(report.ride) is some(visitors) { report.verdict == :open(visitors) }
  }

  claim @cash >= old @cash + (old self).sure_takings()

  reports = run_rides(edit @frames, @vines)
  takings = gate_money + reports.sum(report => report.visitors())
  proof promises_add_up(old self, reports)

  spec settled = @frames
  torn = stems_on_wreckage(@frames, @vines)
  prove if reports.all(report => report.falls.is_empty()) { torn.is_empty() } by {
    prove every ride, frame in settled { frame.members == (old @frames)[ride].members }
  }

  withered = @vines.sever(torn)

  // The rot comes second, so that it takes its toll of what this week's openings have shown.
  record_openings(edit @frames, reports)
  spec recorded = @frames
  rot_under_vines(edit @frames, @vines, edit @rng)
  proof only_wood_has_changed(settled, recorded, @frames)
  proof found_stems_are_torn(old @vines, old @frames, settled, @frames, torn)
  prove every site, _ in @vines.stems { not is_on_wreckage(@frames, site) }

  sprouted = growth.grow(edit @vines, @frames, edit @rng)
  report = WeekReport { week: @week, rides: reports, takings, withered, sprouted }
  @cash += takings
  @week += 1
  @days_left = days_per_week
  @sagged = reports.flat_map(news => news.sagging)
  @last_week = reports
  report
}
