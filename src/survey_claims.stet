// What an inventory has of a survey, by the names that are written in each. `Network.new` claims
// what these require of the network.
part of inventory

// The connection is between the two ports that the survey's entry names, in either order.
spec fn is_between(pair: Pair, link: Link, end: Connection) -> Bool {
  from = End { device: link.from.device, port: link.from.port }
  to = End { device: end.device, port: end.port }
  (pair.from == from and pair.to == to) or (pair.from == to and pair.to == from)
}

spec fn has_confirmed(link: Link, pair: Pair) -> Bool {
  opaque
  any end in link.to { is_between(pair, link, end) and end.basis is :surveyed }
}

pub proof fn confirmed_links_are_made(net: Network, survey: Survey, pair: Pair) {
  require net.follows(survey), survey.links.has(pair)
  claim if build(net) returns found {
    any link in found.links { has_confirmed(link, pair) }
  }

  if build(net) returns found and links.connect(net) returns wiring {
    prove any at: Size {
      net.pairs.partner(at) is some(other)
        and pairs.is_entry_for(pair, net.devices, net.ports, at, other)
    }

    prove any link in wiring.links { is_made_for(net, link, pair) }
    if wiring.links.find_where(link => is_made_for(net, link, pair)) is some(at) {
      export_is_confirmed(net, found.links[at], wiring.links[at], pair)
    }
  }
}

spec fn is_made_for(net: Network, link: links.Link, pair: Pair) -> Bool {
  any member in link.members {
    pairs.is_entry_for(pair, net.devices, net.ports, member, link.anchor)
      and choices.is_confirmed(net, member, link.anchor)
  }
}

proof fn export_is_confirmed(net: Network, exported: Link, link: links.Link, pair: Pair) {
  require is_export_of(net, exported, link), is_made_for(net, link, pair)
  claim has_confirmed(exported, pair)
}

// The link joins no struck pair, and only its confirmed connections say `surveyed`.
spec fn obeys(link: Link, survey: Survey) -> Bool {
  opaque
  every end in link.to {
    (every pair in survey.not_links { not is_between(pair, link, end) })
      and if end.basis is :surveyed or evidence.mentions(end.evidence, :surveyed) {
        any pair in survey.links { is_between(pair, link, end) }
      } else {
        true
      }
  }
}

pub proof fn no_link_defies_the_survey(net: Network, survey: Survey) {
  require net.follows(survey), pairs.have_distinct_names(net.devices, net.ports)
  claim if build(net) returns found {
    every link in found.links { obeys(link, survey) }
  }

  if build(net) returns found and links.connect(net) returns wiring {
    prove every at in 0..found.links.size { obeys(found.links[at], survey) } by {
      export_obeys(net, survey, found.links[at], wiring.links[at])
    }
  }
}

proof fn export_obeys(net: Network, survey: Survey, exported: Link, link: links.Link) {
  require net.pairs.follow(survey, net.devices, net.ports)
  require pairs.have_distinct_names(net.devices, net.ports), is_export_of(net, exported, link)
  require every member in link.members { not choices.is_struck(net, member, link.anchor) }
  claim obeys(exported, survey)

  prove every at, end in exported.to {
    every pair: Pair {
      is_between(pair, exported, end)
        == pairs.is_entry_for(pair, net.devices, net.ports, link.members[at], link.anchor)
    }
  }
}

// A surveyed site is in the inventory, and just the devices that the survey lists are at it.
pub proof fn surveyed_sites_are_kept(net: Network, survey: Survey, given: surveys.Site) {
  require net.follows(survey), survey.sites.has(given)
  claim if build(net) returns found {
    given.devices.size > 0 and every name in given.devices {
      any site in found.sites { site.name == given.name and site.devices.has(name) }
    }
  }

  claim if build(net) returns found {
    every device in found.devices {
      (device.site == given.name) == given.devices.has(device.name)
    }
  }

  prove every name in given.devices {
    any device in net.devices { device.dump.name == name }
  }

  if build(net) returns found {
    prove every at in 0..found.devices.size {
      (found.devices[at].site == given.name) == given.devices.has(found.devices[at].name)
    } by {
      network.site_name_is_the_surveys(net, survey, given, at)
    }
  }
}
