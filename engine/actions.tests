const chop: Action<Text, Text> = Action { name: "chop", requires: ["axe"], adds: ["wood"] }

const burn: Action<Text, Text> = Action {
  name: "burn",
  requires: ["wood"],
  adds: ["fire"],
  removes: ["wood"],
}

test "steps reach a goal only in an order that meets their preconditions" {
  expect reaches([chop, burn], ["axe"], ["fire"])
  expect not reaches([burn, chop], ["axe"], ["fire"])
  expect not reaches([chop, burn], [], ["fire"])
}

test "a fact that was removed is gone, for later steps and for the goal" {
  expect not reaches([chop, burn, burn], ["axe"], ["fire"])
  expect not reaches([chop, burn], ["axe"], ["fire", "wood"])
  expect reaches([chop, burn, chop], ["axe"], ["fire", "wood"])
}

test "no steps reach just what holds at the start" {
  steps = List<Action<Text, Text>>()
  expect reaches(steps, ["axe"], ["axe"]) and reaches(steps, [], [])
  expect not reaches(steps, ["axe"], ["wood"])
}

test "a fact that's both removed and added holds afterward" {
  renew = Action<Text, Text> { name: "renew", adds: ["lease"], removes: ["lease"] }
  expect reaches([renew], ["lease"], ["lease"])
}
