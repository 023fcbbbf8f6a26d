// Well-known planning problems of any size, for the tests and the benchmark.
import planner { Action, Margin, Mode, Outcome, Plan, Planner, default_budget }
import random

pub data Puzzle {
  title: Text,
  actions: List<Action<Text, Text>> = [],
  start: List<Text> = [],
  goal: List<Text> = [],
}

// Makes a planner for its actions, and asks that for its goal.
pub fn Puzzle.ask(
  self,
  mode: Mode,
  budget: Size = default_budget,
  margin: Margin = 0,
  current: [Action<Text, Text>] = [],
) -> Outcome<Text, Text> {
  Planner(@actions).plan(@start, @goal, mode, budget, margin, current)
}

// Asks for a plan, and panics if it gets any other answer.
pub fn Puzzle.solve(
  self,
  mode: Mode,
  budget: Size = default_budget,
  margin: Margin = 0,
  current: [Action<Text, Text>] = [],
) -> Plan<Text, Text> {
  :found(plan) = @ask(mode, budget, margin, current) else panic("no plan for {@title}")
  plan
}

// Adds an action that keeps some of the facts that it requires, and uses up the rest.
fn Puzzle.allow(edit self, keeps: List<Text>, spends: List<Text>, adds: List<Text>, cost: u32 = 1) {
  @actions.push(Action { name: adds[0], requires: keeps + spends, adds, removes: spends, cost })
}

// A robot with two hands carries balls to the next room. An even number takes 3 * balls - 1 steps.
pub fn gripper(balls: Size) -> Puzzle {
  var puzzle = Puzzle { title: "gripper, {balls} balls", start: ["robot a", "free l", "free r"] }
  puzzle.allow([], ["robot a"], ["robot b"])
  puzzle.allow([], ["robot b"], ["robot a"])
  for ball in 0..balls {
    puzzle.start.push("{ball} in a")
    puzzle.goal.push("{ball} in b")
    for room in ["a", "b"] {
      for hand in ["l", "r"] {
        puzzle.allow(["robot {room}"], ["{ball} in {room}", "free {hand}"], ["{ball} in {hand}"])
        puzzle.allow(["robot {room}"], ["{ball} in {hand}"], ["{ball} in {room}", "free {hand}"])
      }
    }
  }

  puzzle
}

// One hand restacks a shuffled tower of blocks in order.
pub fn blocks(count: Size, seed: u64) -> Puzzle {
  var rng = random.new(seed), tower = List.filled_by(count, block => block)
  rng.shuffle(edit tower)
  var puzzle = Puzzle {
    title: "blocks, {count} high",
    start: ["free", "{tower[0]} on table", "clear {tower[count - 1]}"],
  }

  for level in 1..count {
    puzzle.start.push("{tower[level]} on {tower[level - 1]}")
    puzzle.goal.push("{level} on {level - 1}")
  }

  for a in 0..count {
    puzzle.allow([], ["{a} on table", "clear {a}", "free"], ["holding {a}"])
    puzzle.allow([], ["holding {a}"], ["{a} on table", "clear {a}", "free"])
    for b in 0..count {
      if a == b { continue }
      puzzle.allow([], ["{a} on {b}", "clear {a}", "free"], ["holding {a}", "clear {b}"])
      puzzle.allow([], ["holding {a}", "clear {b}"], ["{a} on {b}", "clear {a}", "free"])
    }
  }

  puzzle
}

// Two vans deliver parcels around a ring of eight towns, on roads of different lengths.
pub fn deliveries(parcels: Size, seed: u64) -> Puzzle {
  var rng = random.new(seed)
  var puzzle = Puzzle { title: "deliveries, {parcels} parcels", start: ["red at 0", "blue at 4"] }
  for parcel in 0..parcels {
    puzzle.start.push("{parcel} at {rng.below(8)}")
    puzzle.goal.push("{parcel} at {rng.below(8)}")
  }

  for town in 0..8 {
    next = (town + 1) % 8
    length = u32(2 + rng.below(8))
    for van in ["red", "blue"] {
      puzzle.allow([], ["{van} at {town}"], ["{van} at {next}"], length)
      puzzle.allow([], ["{van} at {next}"], ["{van} at {town}"], length)
      for parcel in 0..parcels {
        puzzle.allow(["{van} at {town}"], ["{parcel} at {town}"], ["{parcel} in {van}"])
        puzzle.allow(["{van} at {town}"], ["{parcel} in {van}"], ["{parcel} at {town}"])
      }
    }
  }

  puzzle
}

// A walk between opposite corners of a square, which takes 2 * (side - 1) steps.
pub fn grid(side: Size) -> Puzzle {
  var puzzle = Puzzle {
    title: "grid, {side} by {side}",
    start: ["0,0"],
    goal: ["{side - 1},{side - 1}"],
  }

  for a in 0..side {
    for b in 1..side {
      puzzle.allow([], ["{a},{b - 1}"], ["{a},{b}"])
      puzzle.allow([], ["{a},{b}"], ["{a},{b - 1}"])
      puzzle.allow([], ["{b - 1},{a}"], ["{b},{a}"])
      puzzle.allow([], ["{b},{a}"], ["{b - 1},{a}"])
    }
  }

  puzzle
}

// A character fetches an item from each of this many places, and comes home. The least costs are
// 148 for 8 items, 168 for 10 and 232 for 20.
pub fn round(items: Size) -> Puzzle {
  var puzzle = Puzzle { title: "round, {items} items", start: ["at 0"] }
  places = List.filled_by(items + 1, n => (17 * n % 50, 7 * n * n % 47))
  for from, (x, y) in places {
    for to, (to_x, to_y) in places {
      if to == from { continue }
      puzzle.allow([], ["at {from}"], ["at {to}"], u32((x - to_x).abs() + (y - to_y).abs()))
    }
  }

  for place in 1..=items {
    puzzle.allow(["at {place}"], [], ["item {place}"])
    puzzle.goal.push("item {place}")
  }

  puzzle.goal.push("at 0")
  puzzle
}

// Returns the steps of a round that walk from a place to each of these in turn, take its item, and
// then walk home.
pub fn Puzzle.tour(self, from: Int, places: [Int]) -> List<Action<Text, Text>> {
  var steps = List<Action<Text, Text>>(), at = from
  for place in places {
    steps += [@action_at(at, "at {place}"), @action_at(place, "item {place}")]
    at = place
  }

  steps + [@action_at(at, "at 0")]
}

fn Puzzle.action_at(self, place: Int, name: Str) -> Action<Text, Text> {
  @actions.first_where(action => action.name == name and action.requires.has("at {place}"))
    else panic("a round has no {name} at {place}")
}

// Every package has to be installed, each after up to three others. That takes a step for each.
pub fn installs(packages: Size, cost: u32) -> Puzzle {
  var rng = random.new(1), puzzle = Puzzle { title: "installs, {packages} packages" }
  for package in 0..packages {
    needs = List.filled_by(min(package, rng.below(4)), _ => "{rng.below(package)}")
    puzzle.allow(needs, [], ["{package}"], cost)
    puzzle.goal.push("{package}")
  }

  puzzle
}

// Every package has to be installed, each on top of the one before. Any can be uninstalled again.
pub fn layers(packages: Size) -> Puzzle {
  var puzzle = Puzzle { title: "layers, {packages} packages" }
  for package in 0..packages {
    puzzle.allow(if package == 0 { [] } else { ["{package - 1}"] }, [], ["{package}"])
    puzzle.allow([], ["{package}"], ["{package} is gone"])
    puzzle.goal.push("{package}")
  }

  puzzle
}

// Adds two servers that each take the only port, and a site that would need both.
pub fn Puzzle.with_servers(self) -> Puzzle {
  var puzzle = Puzzle { ..self, start: @start + ["port"] }
  puzzle.allow([], ["port"], ["proxy"])
  puzzle.allow([], ["port"], ["wiki"])
  puzzle.allow(["proxy", "wiki"], [], ["site"])
  puzzle
}

// Adds facts to the end of the goal.
pub fn Puzzle.wanting(self, facts: List<Text>) -> Puzzle {
  Puzzle { ..self, title: "{@title}, wanting {facts}", goal: @goal + facts }
}

// Each app needs a base system, which takes as many upgrades as there are apps.
pub fn apps(count: Size) -> Puzzle {
  var puzzle = Puzzle { title: "apps, {count} on one base", start: ["base 0"] }
  for app in 0..count {
    puzzle.allow([], ["base {app}"], ["base {app + 1}"])
    puzzle.allow(["base {count}"], [], ["app {app}"])
    puzzle.goal.push("app {app}")
  }

  puzzle
}

// Every file has to be fetched, in any order, from any one of this many mirrors.
pub fn downloads(files: Size, mirrors: Size) -> Puzzle {
  var puzzle = Puzzle { title: "downloads, {files} files from {mirrors} mirrors" }
  for file in 0..files {
    for _ in 0..mirrors { puzzle.allow([], [], ["{file}"]) }
    puzzle.goal.push("{file}")
  }

  puzzle
}

// Replaces the goal with one last step that requires all of it.
pub fn Puzzle.bundled(self) -> Puzzle {
  var puzzle = Puzzle { ..self, title: "{@title}, bundled", goal: ["bundle"] }
  puzzle.allow(@goal, [], ["bundle"])
  puzzle
}

// Gives the actions these costs in turn, over and over.
pub fn Puzzle.priced(self, costs: List<u32>) -> Puzzle {
  var puzzle = Puzzle { ..self, title: "{@title}, at costs of {costs}" }
  for at, edit action in puzzle.actions { action.cost = costs[at % costs.size] }
  puzzle
}

// Each service has to be stopped, upgraded and started again, at a cost of 7.
pub fn services(count: Size) -> Puzzle {
  var puzzle = Puzzle { title: "services, {count} to upgrade" }
  for service in 0..count {
    puzzle.allow([], ["{service} up"], ["{service} down"])
    puzzle.allow([], ["{service} down"], ["{service} up"])
    puzzle.allow(["{service} down"], ["{service} old"], ["{service} new"], 5)
    puzzle.start += ["{service} up", "{service} old"]
    puzzle.goal += ["{service} up", "{service} new"]
  }

  puzzle
}

// Each service is upgraded by hand, which takes two more steps first, or with a tool that they
// share.
pub fn services_by_hand_or_tool(count: Size) -> Puzzle {
  var puzzle = Puzzle { title: "services, {count} to upgrade by hand or tool" }
  for service in 0..count {
    puzzle.allow([], ["{service} up"], ["{service} down"])
    puzzle.allow([], ["{service} down"], ["{service} up"])
    puzzle.allow([], [], ["{service} fetched"])
    puzzle.allow(["{service} fetched"], [], ["{service} unpacked"])
    puzzle.allow(["{service} down", "{service} unpacked"], [], ["{service} new"])
    puzzle.allow(["{service} down", "tool"], [], ["{service} new"])
    puzzle.start.push("{service} up")
    puzzle.goal += ["{service} up", "{service} new"]
  }

  puzzle
}

// Puts an action first that adds the tool at this cost.
pub fn Puzzle.with_tool(self, cost: u32) -> Puzzle {
  buy = Action<Text, Text> { name: "buy", adds: ["tool"], cost }
  Puzzle { ..self, title: "{@title}, with a tool for {cost}", actions: [buy] + @actions }
}

// Makes each action whose name ends like this require an index, which one step adds at a cost of 2.
pub fn Puzzle.with_index(self, ending: Str) -> Puzzle {
  var puzzle = Puzzle { ..self, title: "{@title}, with an index" }
  for edit action in puzzle.actions {
    if action.name.ends_with(ending) { action.requires.push("index") }
  }

  puzzle.allow([], [], ["index"], 2)
  puzzle
}

// Adds a way to a fact that ends with this cost, after free steps that put the quick mode off it.
pub fn Puzzle.allow_slowly(edit self, fact: Text, cost: u32, free_steps: Size = 5) {
  var needs = List<Text>()
  for stage in 0..free_steps {
    @actions.push(Action { name: "prepare", requires: needs, adds: ["{fact} {stage}"], cost: 0 })
    needs = ["{fact} {stage}"]
  }

  @actions.push(Action { name: "finish", requires: needs, adds: [fact], cost })
}

// Puts files at the front of the goal. Each costs 1 with the index, or 2 without it, after this
// many free steps. So a file's cheapest plan does without the index, unless something else gets it.
pub fn Puzzle.with_files(self, count: Size, free_steps: Size = 0) -> Puzzle {
  files = List.filled_by(count, n => "file {n}")
  var puzzle = Puzzle { ..self, title: "{@title}, with {count} files", goal: files + @goal }
  for file in files {
    puzzle.allow(["index"], [], [file])
    puzzle.allow_slowly(file, 2, free_steps)
  }

  puzzle
}

// Has every action list what it adds this many times over.
pub fn Puzzle.repeating_adds(self, times: Size) -> Puzzle {
  var puzzle = Puzzle { ..self, title: "{@title}, with what's added listed {times} times" }
  for edit action in puzzle.actions {
    action.adds = List.filled(times, action.adds).flat_map(facts => facts)
  }

  puzzle
}
