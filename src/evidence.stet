// Puts into words why two ports were linked, so that a volunteer can check it.
import ./leads
import ./network { Network }

pub type Kind = heard | same_ssid | same_subnet | same_site

pub data Evidence { kind: Kind, detail: Text }

pub fn collect(net: Network, anchor: Size, member: Size) -> List<Evidence> {
  (first, second) = (net.ports[anchor], net.ports[member])
  var found = List<Evidence>()
  if leads.hears(first, second) { found.push(hearing(net, anchor, member)) }
  if leads.hears(second, first) { found.push(hearing(net, member, anchor)) }

  if first.settings.kind is :ap
      and first.settings.ssid is some(ssid)
      and leads.has_same_ssid(second, first) {
    found.push(Evidence { kind: :same_ssid, detail: "both are on the network {ssid}" })
  }

  for own in first.settings.addresses {
    for theirs in second.settings.addresses {
      if leads.is_telling(first, own, second, theirs) {
        found.push(Evidence {
          kind: :same_subnet,
          detail: "{own.host} and {theirs.host} are on {own.subnet}",
        })
      }
    }
  }

  if first.site == second.site {
    found.push(Evidence { kind: :same_site, detail: "both are at {net.site_name(first.site)}" })
  }

  found
}

fn hearing(net: Network, listener: Size, speaker: Size) -> Evidence {
  Evidence { kind: :heard, detail: "{net.port_label(listener)} hears {net.port_label(speaker)}" }
}
