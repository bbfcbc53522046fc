// Lemmas about the end of a week.
part of park

// No stem was on wreckage before, and rot brings nothing down. So the stems that are found on
// wreckage once the frames have settled are just those that this week's falls tore.
proof fn found_stems_are_torn(
  network: Vines,
  before: Frames,
  settled: Frames,
  after: Frames,
  found: [Site],
) {
  require every site, _ in network.stems { not is_on_wreckage(before, site) }
  require every site: Site { is_on_wreckage(after, site) == is_on_wreckage(settled, site) }
  require every site: Site {
    found.has(site) == (network.stems.has(site) and is_on_wreckage(settled, site))
  }

  spec torn = torn_stems(network, before, after)
  claim every site: Site { found.has(site) == torn.has(site) }
  claim every site: Site {
    survives(network, found, site) == survives(network, torn, site)
  }
}

// If each ride pays at least what was promised for it, so do they all together.
proof fn promises_add_up(park: Park, reports: [RideReport]) {
  require reports.map(report => report.ride) == Ride.all
  require every report in reports {
    (park.sure_visitors(report.ride) else 0) <= report.visitors()
  }

  claim park.sure_takings() <= gate_money + reports.sum(report => report.visitors())

  sum_le(reports, report => park.sure_visitors(report.ride) else 0, report => report.visitors())
}

// Two changes to the wood alone add up to one, which brings nothing down.
proof fn only_wood_has_changed(first: Frames, second: Frames, third: Frames) {
  require differs_only_in_wood(second, first) and differs_only_in_wood(third, second)
  claim differs_only_in_wood(third, first)
  claim every site: Site { is_on_wreckage(third, site) == is_on_wreckage(first, site) }
}
