// Draws the vines as a family tree for each root.
import ./layout
import ./vines { Root, Site, Vines }

// Hangs each stem from a neighbor that's on its shortest way to a root.
fn parents(network: Vines) -> Map<Site, Site> {
  var parent_of = Map<Site, Site>()
  var waiting = Deque<Site>()
  for site, _ in network.stems {
    if site is :trunk(_) { waiting.push_back(site) }
  }

  while waiting.pop_front() is some(parent) {
    for site, _ in network.stems {
      if site is :member(_) and not parent_of.has(site) and network.are_joined(parent, site) {
        parent_of[site] = parent
        waiting.push_back(site)
      }
    }
  }

  parent_of
}

// A stem and all that hangs from it, branching to the right.
fn branch(site: Site, parent_of: Map<Site, Site>) -> List<Text> {
  label = site.label()
  children = parent_of.filter_map((child, parent) => if parent == site { child } else { none })
  if children.is_empty() { return [label] }

  var lines = List<Text>()
  indent = " ".repeat(label.size)
  for at, child in children {
    is_last = at == children.size - 1
    for row, line in branch(child, parent_of) {
      lead = if children.size == 1 {
        if row == 0 { "{label}-" } else { "{indent} " }
      } else if row > 0 {
        if is_last { "{indent}   " } else { "{indent} | " }
      } else if at == 0 {
        "{label}-+-"
      } else {
        if is_last { "{indent} `-" } else { "{indent} |-" }
      }

      lines.push("{lead}{line}")
    }
  }

  lines
}

pub fn draw(network: Vines) -> List<Text> {
  parent_of = parents(network)
  var lines: List<Text> = ["THE VINES, from their roots outward"]
  for root in Root.all {
    tree = if network.has(:trunk(root)) {
      branch(:trunk(root), parent_of)
    } else {
      ["{root.name} (cut, for now)"]
    }

    for line in tree { lines.push("  {line}") }
  }

  grafts = network.joins.filter(((a, b)) => parent_of.get(a) != b and parent_of.get(b) != a)
  if not grafts.is_empty() {
    pairs = grafts.map(((a, b)) => "{a.label()}={b.label()}")
    lines.append(layout.wrap("  Grafts, which carry sap both ways: ", pairs.join(" ")))
  }

  lines
}
