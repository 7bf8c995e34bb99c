// Puts into words why two ports were linked, so that a volunteer can check it.
import ./leads
import ./network { Network }

pub type Kind = surveyed | joined | heard | same_ssid | same_subnet | same_site

pub data Evidence { kind: Kind, detail: Text }

pub spec fn mentions(found: [Evidence], kind: Kind) -> Bool {
  any each in found { each.kind == kind }
}

// Each kind of evidence is given if it's true of the two ports, and only then.
pub spec fn is_truthful(found: [Evidence], anchor: network.Port, member: network.Port) -> Bool {
  mentions(found, :joined)
      == (anchor.settings.kind is :ap and leads.either_marks_spec(member.settings, anchor.settings))
    and mentions(found, :heard) == leads.either_hears_spec(member.settings, anchor.settings)
    and mentions(found, :same_ssid) == leads.is_hub_of(anchor.settings, member.settings)
    and mentions(found, :same_subnet) == leads.have_telling_addresses_spec(member, anchor)
    and mentions(found, :same_site) == (member.site == anchor.site)
}

pub fn collect(net: Network, anchor: Size, member: Size) -> List<Evidence> {
  claim is_truthful(result, net.ports[anchor], net.ports[member])
  claim mentions(result, :surveyed) == (net.pairs.partner(member) == anchor)

  (first, second) = (net.ports[anchor], net.ports[member])
  var found = List<Evidence>()
  if net.pairs.partner(member) == anchor { found.push(confirmation(net.pairs.note(member))) }
  if first.settings.kind is :ap and leads.either_marks(second, first) {
    found.push(joining(net, member, anchor))
  }

  if leads.hears(first, second) { found.push(hearing(net, anchor, member)) }
  if leads.hears(second, first) { found.push(hearing(net, member, anchor)) }

  if first.settings.kind is :ap
      and first.settings.ssid is some(ssid)
      and leads.has_same_ssid(second, first) {
    found.push(Evidence { kind: :same_ssid, detail: "both are on the network {ssid}" })
  }

  subnets = shared_subnets(first, second)
  prove mentions(subnets, :same_subnet) == (subnets.size > 0)
  found.append(subnets)
  if first.site == second.site {
    found.push(Evidence { kind: :same_site, detail: "both are at {net.site_name(first.site)}" })
  }

  found
}

fn confirmation(note: Text?) -> Evidence {
  detail: Text = if note is some(text) and not text.is_blank() {
    text
  } else {
    "confirmed by the survey"
  }

  Evidence { kind: :surveyed, detail }
}

fn joining(net: Network, station: Size, hub: Size) -> Evidence {
  Evidence { kind: :joined, detail: "{net.port_label(station)} has joined {net.port_label(hub)}" }
}

fn hearing(net: Network, listener: Size, speaker: Size) -> Evidence {
  Evidence { kind: :heard, detail: "{net.port_label(listener)} hears {net.port_label(speaker)}" }
}

fn shared_subnets(first: network.Port, second: network.Port) -> List<Evidence> {
  claim every each in result { each.kind is :same_subnet }
  claim (result.size > 0) == leads.have_telling_addresses_spec(second, first)

  var found = List<Evidence>()
  for own in first.settings.addresses {
    for theirs in second.settings.addresses {
      if leads.are_telling(first, own, second, theirs) {
        found.push_unique(Evidence {
          kind: :same_subnet,
          detail: "{own.host} and {theirs.host} are on {own.subnet}",
        })
      }
    }
  }

  found
}
