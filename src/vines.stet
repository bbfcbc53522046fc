// The living vines: a network of stems, whose sap flows both ways through each join.
import ./rides { MemberId }

part proofs/vines

// The roots lie beyond the fence, where the crew can't reach them.
pub type Root = well | lake | railway

// Where a stem can grow. A trunk is the stem that comes straight from a root.
pub type Site = trunk(Root) | member(MemberId)

pub fn Site.label(self) -> Text {
  match self {
    :trunk(root) => root.name
    :member(id) => id.label()
  }
}

// The hundredweight that a stem can carry.
pub const max_grip = 6
pub type Grip = Int where 1 <= it <= max_grip

pub type Stems = Map<Site, Grip>
pub type Join = (Site, Site)

pub type Vines { pub readonly stems: Stems = Map(), pub readonly joins: List<Join> = [] }
  // No stem lives on without a root.
  claim every site, _ in @stems { is_fed(@stems, @joins, [], site) }
  // No join outlives either of its stems, so one that grows back can't be fed by an old join.
  claim every join in @joins { @stems.has(join.0) and @stems.has(join.1) }
  // Stems only die, and only come apart, when something is severed.
  claim every method except [sever] {
    (every site, _ in old @stems { @stems.has(site) })
      and every join in old @joins { @joins.has(join) }
  }

pub fn Vines.new() -> Vines { Vines {} }

// A chain of living stems that starts at a trunk, and passes through none of those in `cut`.
pub spec fn is_lifeline(stems: Stems, joins: [Join], cut: [Site], path: [Site]) -> Bool {
  path.size > 0
    and path[0] is :trunk(_)
    and (every at in 0..path.size { stems.has(path[at]) and not cut.has(path[at]) })
    and every at in 1..path.size {
      joins.has((path[at - 1], path[at])) or joins.has((path[at], path[at - 1]))
    }
}

// A wrapper that lets a claim range over paths of any length.
pub spec data Route { path: List<Site> }

// Whether sap from any root would still reach the site, if the stems in `cut` were gone.
pub spec fn is_fed(stems: Stems, joins: [Join], cut: [Site], site: Site) -> Bool {
  any route: Route {
    is_lifeline(stems, joins, cut, route.path) and route.path[route.path.size - 1] == site
  }
}

pub fn Vines.has(self, site: Site) -> Bool { @stems.has(site) }

pub fn Vines.are_joined(self, a: Site, b: Site) -> Bool { @joins.has((a, b)) or @joins.has((b, a)) }

fn Vines.still_fed(self, cut: [Site]) -> Set<Site> {
  claim every site: Site { result.has(site) == is_fed(@stems, @joins, cut, site) }

  var fed = Set<Site>()
  for root in Root.all {
    proof trunk_is_fed(@stems, @joins, cut, root)
    if @has(:trunk(root)) and not cut.has(:trunk(root)) { fed.add(:trunk(root)) }
  }

  loop {
    invariant every site in fed { is_fed(@stems, @joins, cut, site) }
    invariant has_trunks(@stems, cut, fed)

    (source, next) = @next_to_feed(fed, cut) else break
    proof sap_flows_on(@stems, @joins, cut, source, next)
    fed.add(next)
  }

  prove every route: Route {
    if is_lifeline(@stems, @joins, cut, route.path) { fed.has(route.path[route.path.size - 1]) }
  } by {
    lifeline_stays_inside(@stems, @joins, cut, fed, route.path, route.path.size - 1)
  }

  fed
}

// Finds a join that leads from a fed stem to one that isn't yet known to be.
fn Vines.next_to_feed(self, fed: Set<Site>, cut: [Site]) -> Join? {
  claim match result {
    some((source, next)) => @are_joined(source, next) and leads_out(@stems, cut, fed, source, next)
    none => is_closed(@stems, @joins, cut, fed)
  }

  for (a, b) in @joins {
    for (source, next) in [(a, b), (b, a)] {
      if fed.has(source) and not fed.has(next) and @has(next) and not cut.has(next) {
        return (source, next)
      }
    }
  }

  none
}

// The stems that would wither if those in `cut` were severed.
pub fn Vines.withered_by(self, cut: [Site]) -> List<Site> {
  claim every site: Site {
    result.has(site) == (@has(site) and not cut.has(site) and not is_fed(@stems, @joins, cut, site))
  }

  fed = @still_fed(cut)
  @stems.keys().filter(site => not fed.has(site) and not cut.has(site))
}

// Severs the stems in `cut`, and returns the others that wither.
pub fn Vines.sever(edit self, cut: [Site]) -> List<Site> {
  claim every site: Site {
    @stems.get(site)
      == if is_fed(old @stems, old @joins, cut, site) { (old @stems).get(site) } else { none }
  }

  claim every site: Site {
    result.has(site) == ((old self).has(site) and not @has(site) and not cut.has(site))
  }

  // The stems that are left are joined just as they were.
  claim every join: Join {
    @joins.has(join) == ((old @joins).has(join) and @has(join.0) and @has(join.1))
  }

  withered = @withered_by(cut)
  fed = @still_fed(cut)
  @stems.retain((site, _) => fed.has(site))
  @joins.retain(((a, b)) => fed.has(a) and fed.has(b))
  prove every site: Site { @stems.has(site) == fed.has(site) }
  prove every join in old @joins {
    if @stems.has(join.0) and @stems.has(join.1) { @joins.has(join) }
  }

  prove every site, _ in @stems { is_fed(@stems, @joins, [], site) } by {
    survivor_is_fed(old @stems, old @joins, cut, @stems, @joins, site)
  }

  withered
}

pub fn Vines.grow_trunk(edit self, root: Root) {
  require not @has(:trunk(root))

  @stems[:trunk(root)] = 1
  proof trunk_is_fed(@stems, @joins, [], root)
  proof growth_keeps_fed(old @stems, old @joins, @stems, @joins)
}

// Grows from one stem to a site. A stem that's already there is grafted on, and so gains a second
// source of sap.
pub fn Vines.reach(edit self, source: Site, site: Site) {
  require @has(source)

  if not @has(site) { @stems[site] = 1 }
  if not (@joins.has((source, site)) or @joins.has((site, source))) { @joins.push((source, site)) }
  proof growth_keeps_fed(old @stems, old @joins, @stems, @joins)
  proof sap_flows_on(@stems, @joins, [], source, site)
}

pub fn Vines.thicken(edit self, site: Site) {
  require @has(site)

  if @stems[site] < max_grip { @stems[site] += 1 }
}
