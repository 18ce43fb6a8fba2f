const short_grace = Policy {
  name: "short",
  soft_limit: 55,
  hard_limit: 100,
  grace_length: 1,
  recovery_window: 2,
}

test "each policy has a panel with its own usage, beside the demand" {
  tight = Policy { ..short_grace, name: "tight", hard_limit: 55 }
  panels = draw("User 1", "", [short_grace, tight], [0, 100]).split_text("class='panel'").list()
  expect panels.size == 3
  expect panels[1].contains(">short<") and panels[2].contains(">tight<")
  expect panels[1].contains("class='usage' points='0.0,170.0 540.0,15.5'")
  expect panels[2].contains("class='usage' points='0.0,170.0 540.0,85.0'")
  expect not panels[1].contains("class='demand'")
  expect panels[2].contains("class='demand' points='0.0,170.0 540.0,15.5'")
  expect panels[1].contains("class='soft_limit' x2='1080' y1='85.0'")
  expect panels[1].contains("class='hard_limit' x2='1080' y1='15.5'")
}

test "a limit far above the demand doesn't flatten the plot" {
  svg = draw("", "", [short_grace], [30])
  expect svg.contains("class='soft_limit' x2='1080'")
  expect not svg.contains("class='hard_limit' x2='1080'")
  expect svg.contains("hard 100 B")
}

test "a user with no data can be drawn" {
  expect draw("", "", [short_grace], [0]).contains("points='0.0,170.0'")
}

test "a policy's name can't add markup" {
  svg = draw("", "", [Policy { ..short_grace, name: "<b>R&D" }], [1])
  expect svg.contains("&lt;b&gt;R&amp;D")
}
