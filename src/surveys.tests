// Reading a survey, and refusing one whose sites are wrong. survey_effects.tests has what a good
// one does.
import ./network { Network }
import ./samples { device }

// What's wrong with a survey of these devices.
fn problems(survey: Survey) -> List<Text> {
  _ = Network([device("barn", 0), device("hill", 900)], survey: survey) catch e {
    return e.problems
  }

  []
}

// Each site is a name, and its devices with spaces between them.
fn of_sites(sites: [(Str, Str)]) -> Survey {
  Survey {
    sites: sites.map(((name, devices)) => Site {
      name,
      devices: devices.words().map(word => copy word),
    }),
  }
}

test "each list is optional, and an unknown field is refused at any depth" {
  expect parse(each(`{}`, `{"sites": [], "links": [], "not_links": []}`)) == Survey {}
  expect parse(
    each(
      "",
      "[]",
      `{"site": []}`,
      `{"sites": [{"devices": ["barn"]}]}`,
      `{"not_links": [{"from": {"device": "a", "port": "b"}}]}`,
      `{"not_links": [{"from": {"device": "a", "port": "b", "mac": ""}, "to": {"device": "c", "port": "d"}}]}`,
      `{"sites": [{"name": "Barn", "devices": ["barn"], "note": "red"}]}`,
    )
  ) fails json.Error { .. }
}

test "a site needs devices, and a name of its own" {
  expect problems(of_sites([("Mast", ""), ("Mast", ""), (" ", "barn"), ("site-x", "hill")])) == [
    `the site "Mast" has no devices`,
    `two sites are named "Mast"`,
    "the site of [barn] has a blank name",
    `the site "site-x" can't have a name that begins with site-`,
  ]

  expect problems(of_sites([("Site-x", "barn"), ("site", "hill")])).is_empty()
}

test "a site's devices are dumped, and listed once" {
  expect problems(of_sites([("A", "barn Hill hill barn"), ("B", "hill")])) == [
    "no dump has the device Hill",
    `the device barn is listed twice, in "A" and "A"`,
    `the device hill is listed twice, in "A" and "B"`,
  ]
}

test "a blank name is just one that no dump has" {
  sites = [Site { name: "A", devices: [""] }]
  blank = End { device: " ", port: "" }
  links = [Pair { from: blank, to: End { ..blank, device: "barn" } }]
  expect problems(Survey { sites, links })
    == ["no dump has the device ", "no dump has the device  ", "the device barn has no port "]
}
