# How the planner searches
[README.md](README.md) explains the words that this page uses, and [LIMITS.md](LIMITS.md) says where the search does badly.

## Parts
The planner drops the actions that can't matter to the goal, and those that couldn't run from this start even if nothing were ever removed, just as if they weren't declared.

It searches the goal's unrelated parts one at a time, so their states add up and don't multiply. Two parts are unrelated when no action that serves one adds or removes a fact that the other's actions or goal facts mention. They may all require the same facts, if nothing removes those, and each holds at the start or comes from one earlier step that they all need. Parts that turn out to be related are searched again together.

For a first plan, the quick and best modes also keep apart the parts that share only an optional tool which nothing removes, whatever it costs. Each is usually searched twice, in case another gets the tool meanwhile. So 500 services take 7,000 states with a dear tool, and 2,500 with none.

## The modes
The planner estimates how far a state is from the goal by pretending that nothing is ever removed.
- The quick mode follows the length of such a plan, made from the cheap ways. If that goes badly, it starts again as if all costs were equal, and then swaps steps for cheaper ones that would do.
- The cheapest mode runs A* on a lower bound that counts no cost twice. Among free actions, it heads for the goal as the quick mode does.
- The best mode starts from the quick mode's plan for the whole goal. Then the parts that could be cheaper take a state each in turn, so a hard one doesn't hold up an easy one. Half of a part's states go to the cheapest mode's search, which raises the floor, and half to one that dives for cheaper plans.

Last, every mode takes detours and loops out of the plan.

## How fast it is
| Problem, from bench/main.stet | Actions | Mode | Steps | States | Time |
|-|-:|-|-:|-:|-:|
| Restacking 20 blocks | 800 | quick | 92 | 1,429 | 35 ms |
| Delivering 200 parcels | 6,432 | quick | 380 | 1,350 | 0.3 s |
| Restacking 8 blocks | 128 | cheapest | 28 | 18,968 | 0.2 s |
| Installing 1,000 packages | 1,000 | cheapest | 1,000 | 1,000 | 5 ms |
| Crossing a 100 by 100 grid | 39,600 | cheapest | 198 | 198 | 0.9 s |

## What a larger budget buys
These are costs and floors from bench/main.stet. In a round, a character fetches an item from each of several places and comes home.

| Mode and budget | A round of 10 | A round of 20 | Delivering 50 parcels |
|-|-|-|-|
| `:quick` | 788, in 75 states | 1,560, in 250 states | 292, in 445 states |
| `:best`, 1,000 | 196, floor 143 | 270, floor 149 | 292, floor 95 |
| `:best`, 5,000 | 168, floor 168, in 3,492 states | 244, floor 170 | 171, floor 95 |
| `:best`, 20,000 | The same | 232, floor 178 | 171, floor 95 |
| `:best`, 100,000 | The same | 232, floor 188, in 2.6 s | 171, floor 96, in 19 s |
| `:cheapest`, 100,000 | 168, in 1,709 states | Out of budget, in 2.3 s | Out of budget, in 21 s |

The floor rises far more slowly than the cost falls, so a plan is often better than its floor suggests. The least for a round of 20 is 232. With a margin of 50, that round stops at 246 after 3,725 states.

Current steps help most on a small budget. Two steps into a round of 20, with 214 left to pay, the best mode keeps that plan with a budget of 100 or 500. Without `current`, it's out of budget at 100, and gives 1,542 at 500.
