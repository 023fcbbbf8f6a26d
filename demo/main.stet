// A villager plans a supper, replans when the world changes, and learns why some wishes can't come
// true. Her facts and her actions' names are variants, so a misspelled one doesn't compile.
import planner { Action, Planner, reaches }

type Place = home | forest | river | market
type Item = coin | axe | rod | wood | fish | pie | supper
type Fact = at(Place) | has(Item) | fire_is_lit
type Deed = walk(Place) | buy(Item) | chop_wood | catch_fish | light_fire | cook

const distances: List<(Place, u32)> = [(:forest, 3), (:river, 2), (:market, 6)]

fn village() -> Planner<Deed, Fact> {
  var actions: List<Action<Deed, Fact>> = [
    Action { name: :chop_wood, requires: [:at(:forest), :has(:axe)], adds: [:has(:wood)], cost: 2 },
    Action { name: :catch_fish, requires: [:at(:river), :has(:rod)], adds: [:has(:fish)], cost: 4 },
    Action {
      name: :light_fire,
      requires: [:at(:home), :has(:wood)],
      adds: [:fire_is_lit],
      removes: [:has(:wood)],
    },
    Action {
      name: :cook,
      requires: [:at(:home), :fire_is_lit, :has(:fish)],
      adds: [:has(:supper)],
      removes: [:has(:fish)],
    },
    buy(:rod),
    buy(:pie),
  ]

  for (place, distance) in distances {
    actions.push(walk(:home, place, distance))
    actions.push(walk(place, :home, distance))
  }

  Planner(actions)
}

fn walk(from: Place, to: Place, cost: u32) -> Action<Deed, Fact> {
  Action { name: :walk(to), requires: [:at(from)], adds: [:at(to)], removes: [:at(from)], cost }
}

fn buy(item: Item) -> Action<Deed, Fact> {
  Action {
    name: :buy(item),
    requires: [:at(:market), :has(:coin)],
    adds: [:has(item)],
    removes: [:has(:coin)],
  }
}

// Prints how a wish can come true or why it can't, and returns the steps if there are any.
fn think(
  villager: Planner<Deed, Fact>,
  world: Set<Fact>,
  wish: [Fact],
) -> List<Action<Deed, Fact>> {
  Console.print("She wishes for {wish}.")
  match villager.plan(world.keys(), wish, :cheapest) {
    :found(plan) => {
      Console.print("  For a cost of {plan.cost}: {plan.steps.map(step => step.name)}")
      return plan.steps
    }
    :unreachable(facts, :exact) => Console.print("  Nothing she can do gives her {facts}.")
    :conflict(facts, :exact) => Console.print("  She has to choose among {facts}.")
    :unreachable(_, :inexact) | :conflict(_, :inexact) => {
      Console.print("  There's no way, but she needs longer to tell just why.")
    }
    :out_of_budget => Console.print("  She can't tell yet whether there's a way.")
  }

  []
}

fn main() {
  villager = village()
  supper: List<Fact> = [:has(:supper)]
  var world = Set<Fact>.of([:at(:home), :has(:axe), :has(:rod), :has(:coin)])
  steps = think(villager, world, supper)

  steps[0].apply(edit world)
  world.swap_remove(:has(:rod))
  Console.print("After her first step, her rod breaks.")
  if not reaches(steps[1..], world.keys(), supper) { _ = think(villager, world, supper) }

  _ = think(villager, world, [:has(:supper), :has(:wood), :has(:pie)])
  world.swap_remove(:has(:coin))
  Console.print("Then she loses her coin.")
  _ = think(villager, world, [:fire_is_lit, :has(:pie)])
}
