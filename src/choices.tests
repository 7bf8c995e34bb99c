import ./dumps { Dump }
import ./samples { ap, device, scanner, station }

// What the first port of "home" decides, with the names of its candidates.
fn decision(all_dumps: [Dump]) -> Text {
  net = Network(all_dumps)
  at = net.ports.find_where(port => net.device_name(port.device) == "home") else panic("no home")
  decided = decide(net, at)
  names = decided.candidates.map(other => net.ports[other].settings.name).join(" ")
  match decided.choice {
    :sure(other) => "joins {net.ports[other].settings.name}"
    :unsure(doubt) => "{doubt.name} [{names}]"
  }
}

// A home with a hub 100 m away and another 5 km away, all on one network name.
fn between_hubs(home_hears: [Int], near_hears: [Int] = [], far_hears: [Int] = []) -> Text {
  decision([
    device("home", 0, [station(9, "village", home_hears)]),
    device("hub-1", 100, [ap(1, "village", near_hears)]),
    device("hub-2", 5000, [ap(2, "village", far_hears)]),
  ])
}

test "being nearer doesn't settle a tie between hubs" {
  expect between_hubs([]) == "several_hubs [ap1 ap2]"
  expect between_hubs([1, 2]) == "several_hubs [ap1 ap2]"
  expect between_hubs([1], far_hears: [9]) == "several_hubs [ap1 ap2]"
  expect between_hubs([1, 2], near_hears: [9]) == "several_hubs [ap1 ap2]"
}

test "hearing just one hub settles it, in either direction" {
  expect between_hubs([2]) == "joins ap2"
  expect between_hubs([], far_hears: [9]) == "joins ap2"
}

test "a network name is enough within range, and being heard is enough beyond it" {
  home = device("home", 0, [station(9, "village")])
  expect decision([home, device("hub", 29_990, [ap(1, "village")])]) == "joins ap1"
  expect decision([home, device("hub", 30_010, [ap(1, "village")])]) == "no_candidate []"
  expect decision([home, device("hub", 30_010, [ap(1, "village", [9])])]) == "joins ap1"
}

test "a hub without coordinates can't be ruled out" {
  expect decision([
    device("home", 0, [station(9, "village")]),
    device("hub-1", 100, [ap(1, "village")]),
    device("hub-2", none, [ap(2, "village")]),
  ]) == "several_hubs [ap1 ap2]"
}

test "a radio that's heard on another network, or on none, is no candidate" {
  (mine, theirs) = each(("village", "Village"), ("", ""), (" ", " "), ("\t\u{a0}", "\t\u{a0}"))
  expect decision([device("home", 0, [station(9, mine, [1])]), device("hub", 50, [ap(1, theirs)])])
    == "no_candidate []"
}

test "a network name that has spaces in it is compared exactly" {
  home = device("home", 0, [station(9, " my village")])
  expect decision([home, device("hub", 50, [ap(1, " my village")])]) == "joins ap1"
  expect decision([home, device("hub", 50, [ap(1, "my village")])]) == "no_candidate []"
}

test "a repeater doesn't join itself, and stations don't join each other" {
  expect decision([
    device("home", 0, [station(9, "village", [1, 8]), ap(1, "village")]),
    device("next-door", 50, [station(8, "village")]),
  ]) == "no_candidate []"
}

test "no guess is made for a station that hears only others" {
  hub = device("hub", 50, [ap(1, "x")])
  expect decision([device("home", 0, [scanner(9, "x", [(7, "cafe")])]), hub])
    == "hears_others [ap1]"

  // Without a name, the other radio is a second candidate, which has no dump.
  expect decision([device("home", 0, [station(9, "x", [7])]), hub]) == "several_hubs [ap1]"
}
