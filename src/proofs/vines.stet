// Lemmas about lifelines.
part of vines

spec fn has_trunks(stems: Stems, cut: [Site], fed: Set<Site>) -> Bool {
  every root: Root {
    if stems.has(:trunk(root)) and not cut.has(:trunk(root)) { fed.has(:trunk(root)) }
  }
}

spec fn leads_out(stems: Stems, cut: [Site], fed: Set<Site>, source: Site, next: Site) -> Bool {
  fed.has(source) and not fed.has(next) and stems.has(next) and not cut.has(next)
}

spec fn is_closed(stems: Stems, joins: [Join], cut: [Site], fed: Set<Site>) -> Bool {
  every join in joins {
    not leads_out(stems, cut, fed, join.0, join.1)
      and not leads_out(stems, cut, fed, join.1, join.0)
  }
}

proof fn feeds_its_end(stems: Stems, joins: [Join], cut: [Site], route: Route) {
  require is_lifeline(stems, joins, cut, route.path)
  claim is_fed(stems, joins, cut, route.path[route.path.size - 1])
}

proof fn trunk_is_fed(stems: Stems, joins: [Join], cut: [Site], root: Root) {
  claim if stems.has(:trunk(root)) and not cut.has(:trunk(root)) {
    is_fed(stems, joins, cut, :trunk(root))
  }

  if stems.has(:trunk(root)) and not cut.has(:trunk(root)) {
    feeds_its_end(stems, joins, cut, Route { path: [:trunk(root)] })
  }
}

proof fn sap_flows_on(stems: Stems, joins: [Join], cut: [Site], source: Site, next: Site) {
  require is_fed(stems, joins, cut, source) and stems.has(next) and not cut.has(next)
  require joins.has((source, next)) or joins.has((next, source))
  claim is_fed(stems, joins, cut, next)

  prove every route: Route {
    if is_lifeline(stems, joins, cut, route.path) and route.path[route.path.size - 1] == source {
      is_fed(stems, joins, cut, next)
    }
  } by {
    feeds_its_end(stems, joins, cut, Route { path: route.path + [next] })
  }
}

proof fn lifeline_stays_inside(
  stems: Stems,
  joins: [Join],
  cut: [Site],
  fed: Set<Site>,
  path: [Site],
  at: Int,
) {
  require has_trunks(stems, cut, fed) and is_closed(stems, joins, cut, fed)
  require is_lifeline(stems, joins, cut, path) and 0 <= at < path.size
  claim fed.has(path[at])
  decreases at

  if at > 0 { lifeline_stays_inside(stems, joins, cut, fed, path, at - 1) }
}

proof fn growth_keeps_fed(stems: Stems, joins: [Join], more_stems: Stems, more_joins: [Join]) {
  require every site, _ in stems { more_stems.has(site) }
  require every join in joins { more_joins.has(join) }
  claim every site: Site {
    if is_fed(stems, joins, [], site) { is_fed(more_stems, more_joins, [], site) }
  }
}

// Every stem along a survivor's lifeline survives too, so the lifeline is still there afterward.
proof fn survivor_is_fed(
  stems: Stems,
  joins: [Join],
  cut: [Site],
  stems_left: Stems,
  joins_left: [Join],
  site: Site,
) {
  require every other: Site {
    if is_fed(stems, joins, cut, other) { stems_left.has(other) }
  }

  require every join in joins {
    if stems_left.has(join.0) and stems_left.has(join.1) { joins_left.has(join) }
  }

  require is_fed(stems, joins, cut, site)
  claim is_fed(stems_left, joins_left, [], site)

  prove every route: Route {
    if is_lifeline(stems, joins, cut, route.path) {
      is_lifeline(stems_left, joins_left, [], route.path)
    }
  } by {
    prove every at in 0..route.path.size { stems_left.has(route.path[at]) } by {
      feeds_its_end(stems, joins, cut, Route { path: route.path[..at + 1] })
    }
  }
}
