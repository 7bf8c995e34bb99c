// Rules that hold of any generated village's inventory, and need no model to check.
import random
import ./inventory { Device, Inventory, Link, Site, Unconnected }
import ./network { Network }
import ./villages { inventory_of }

test "each port is listed once, in the one link that it names or in none" (seed: u64) {
  village = each(villages.draw(seed), villages.draw_surveyed(seed), villages.draw_marked(seed))
  found = inventory_of(village)
  expect found.ports.map(port => (port.device, port.name))
    == village.ports.map(port => ("d{port.device}", "{port.number}"))

  ends = found.links.flat_map(link => {
    link.to.map(end => (end.port, link.name)) + [(link.from.port, link.name)]
  })

  for port in found.ports {
    expect ends.filter(end => end.0 == port.name).map(end => end.1)
      == if port.link is some(name) { [name] } else { [] }
    expect (port.link is none) != (port.unconnected is none)
  }
}

test "each connection has more evidence than being near" (seed: u64) {
  for link in inventory_of(villages.draw(seed)).links {
    for end in link.to {
      expect end.evidence.any(each => each.kind is not :same_site)
      expect (end.basis is :heard) == end.evidence.any(each => each.kind is :heard)
    }
  }
}

test "no connection gives the same evidence twice" {
  for seed in 0..1000 {
    for end in inventory_of(villages.draw(u64(seed))).links.flat_map(link => link.to) {
      expect Set.of(end.evidence.map(each => each.detail)).size == end.evidence.size
    }
  }
}

// The radio links, without the numbers that they share with cables, and what's said of each radio.
fn radio_side(found: Inventory) -> (List<Link>, List<Unconnected?>) {
  radio_links = found.links.filter(link => link.shape is not :cable)
  radios = found.ports.filter(port => port.kind is :ap | :station)
  (radio_links.map(link => Link { ..link, name: "" }), radios.map(port => port.unconnected))
}

test "the rules on cables change no radio link" {
  has_survey = each(false, true)
  for seed in 0..2000 {
    village = if has_survey { villages.draw_surveyed(u64(seed)) } else { villages.draw(u64(seed)) }
    var uncabled = copy village
    uncabled.confirmed.retain((ends, _) => village.ports[ends.0].kind is not :ethernet)
    for edit port in uncabled.ports {
      if port.kind is :ethernet { port.kind = :other }
    }

    expect radio_side(inventory_of(village)) == radio_side(inventory_of(uncabled))
  }
}

// The sites, the cables without the numbers that they share with radio links, and what's said of
// each port that's no radio.
fn wired_side(found: Inventory) -> (List<Site>, List<Device>, List<Link>, List<Unconnected?>) {
  cables = found.links.filter(link => link.shape is :cable).map(link => Link { ..link, name: "" })
  wired = found.ports.filter(port => port.kind is :ethernet | :other)
  (copy found.sites, copy found.devices, cables, wired.map(port => port.unconnected))
}

test "marks change no cable and no site" {
  for seed in 0..3000 {
    village = villages.draw_marked(u64(seed))
    var unmarked = copy village
    for edit port in unmarked.ports { port.marked.clear() }
    expect wired_side(inventory_of(village)) == wired_side(inventory_of(unmarked))
  }
}

test "the order of the dumps doesn't matter" (seed: u64) {
  village = each(villages.draw(seed), villages.draw_marked(seed))
  var shuffled = village.to_dumps(), rng = random.new(seed)
  rng.shuffle(edit shuffled)
  expect inventory.build(Network(shuffled, village.reach, village.to_survey())).to_json()
    == inventory_of(village).to_json()
}

test "no order in a survey matters" (seed: u64) {
  village = each(villages.draw_surveyed(seed), villages.draw_marked(seed))
  var survey = village.to_survey(), rng = random.new(seed)
  rng.shuffle(edit survey.sites)
  rng.shuffle(edit survey.links)
  rng.shuffle(edit survey.not_links)
  for edit site in survey.sites { rng.shuffle(edit site.devices) }
  for edit pair in survey.links { swap(edit pair.from, edit pair.to) }
  for edit pair in survey.not_links { swap(edit pair.from, edit pair.to) }
  expect inventory.build(Network(village.to_dumps(), village.reach, survey)).to_json()
    == inventory_of(village).to_json()
}
