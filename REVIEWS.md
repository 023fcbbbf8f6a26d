# Reviews
These describe the commits that they name. Bugs 1, 3, 4, 6 and 7 have since been fixed, as have the inputs of bug 2. README.md gives the limits behind bugs 2, 5 and 8.

## 2027-01-07, at 269932c
Three bugs. None is a plan that doesn't work, a wrong floor or false blame. Budgets are the default, and costs are 1, unless they're given.

Tried, through callers that aren't committed:
- The best mode at each of up to 250 budgets, with margins, and with and without poor current steps, on about 60,000 drawn problems whose parts share tools, and on 500 from `draw_parts_with_tools`. A larger budget never did worse, and it never stopped late.
- Equal costs against drawn ones, and the best mode against the cheapest, on 3,000 from `draw_parts_with_tools`, and on setups with a known answer where only one price changes.
- Current steps for a goal that already holds, or with their facts reordered. The largest budget and margin. The benchmark, README.md's example of planning again from another package, and the limits below.

### Bugs
The first two use this setup of 500 services. Each service i starts with `i up`, and the goal lists `i up` and `i new` for each in turn. The actions that make `tool` come first, and then these for each service:

| Action | Requires | Adds | Removes |
|-|-|-|-|
| stop | `i up` | `i down` | `i up` |
| start | `i down` | `i up` | `i down` |
| fetch | | `i fetched` | |
| unpack | `i fetched` | `i unpacked` | |
| by hand | `i down`, `i unpacked` | `i new` | |
| by tool | `i down`, `tool` | `i new` | |

**1. Raising the price of one optional tool takes the quick and best modes from a plan in milliseconds to none.**
- Input: the setup, with one action that requires nothing and adds `tool` at a cost of 5.
- Right answer: a plan, in a few thousand states. NOTES.md says of the quick mode, "What it solves easily at equal costs, it solves at any costs." With the tool at a cost of 1 it takes 1,501 states and 27 ms, and with no way to the tool it takes 3,500. README.md says that searching related parts together "can take a few times their states".
- What it did: `:out_of_budget` in both modes, after 100,000 states and 22 s. With 100 services, the quick mode goes from 301 states to 10,058.
- It also happens with 15 parts. Take 15 copies of `blocks(6, 1).bundled()`, each with its own facts, and make the goal that each bundle is shipped. That takes one step which also requires `crane`, or a chain of three that don't, and nothing in either is removed. With the crane at a cost of 1 to 3, the quick mode needs 842 states. At 4 or 5 it's `:out_of_budget`.

**2. The best mode gives no plan where the cheapest mode finds one at once.**
- Input: the setup, with `tool` added by the last of a chain of five free actions, each of which requires what the one before adds.
- Right answer: a plan that costs 1,500, which the cheapest mode finds in 3,013 states and 30 ms. NOTES.md says of the best mode, "What the cheapest mode solves, it solves as cheaply within a few times the states". README.md offers it for when "you need a plan either way", and says that the quick mode takes "the fewest states".
- What it did: `:out_of_budget` in the best and quick modes, after 100,000 states and 22 s. That does keep NOTES.md's other rule, that the best mode answers as the quick mode does if that finds no plan.
- Small problems show it too. `draw_parts_with_tools` in tests/unrelated.tests gives these, of 120 to 144 actions, with seeds 1411, 1929, 2027, 2188, 2252 and 2889. The cheapest mode needs 412 to 2,047 states, and the best mode is `:out_of_budget`. With seed 1506, they need 82 and 60,987.

**3. With current steps, a goal that already holds can get a plan that undoes it and does it again.**
- Input: `stop db` requires and removes `db up`, and adds `db down`. `stop web` does the same for `web`. `start both` requires and removes `db down` and `web down`, and adds `db up` and `web up`. The start and the goal are both `db up` and `web up`, and `current` is those three steps.
- Right answer: no steps. NOTES.md says, "A goal that's empty or already holds gets a plan with no steps", and that plan would meet the ticket too. Every mode gives it without `current`.
- What it did: the quick mode gives all three steps, at a cost of 3. If they're free, so does the best mode.
- A user gets there by planning again. Add `patch`, which requires both to be down, and put `patched` in the goal. If someone else patches first, handing back the four steps gives a plan that stops and starts both servers for nothing.

### For the owner to decide
README.md or NOTES.md names each of these gaps. Each was tried, and could hurt a user.
- **A budget of 0 doesn't make a call quick.** Handing back the 60,000 steps of `installs(60_000, 1)` takes the quick mode 38 s, with no state visited.
- **One last step that requires everything is slow.** `installs(20_000, 1).bundled()` takes the quick mode 144 s, and `downloads(2000, 2).bundled()` takes the cheapest mode 11 s.
- **It can also leave a small problem unanswered.** `services(9).bundled()` is `:out_of_budget` in the cheapest mode. So is the quick mode on two servers that want one port, bundled with 20 files. With 100 mirrors for each file, the run took about 500 MB.
- **An optional tool can do the same to the cheapest mode.** Just six of bug 1's services are `:out_of_budget`, and take 39 states with the tool at a cost of 1.
- **A plainly impossible goal may never be called so.** `blocks(8, 1).wanting(["0 on 7"])` is `:out_of_budget` in every mode.
- **Current steps are dropped without a word if their facts come in another order** (NOTES.md, question 1). A plan for `gripper(2)` with each `requires` reversed gives `:out_of_budget` at a budget of 0.
- **Improving one part reorders another** (NOTES.md, question 2). Two characters' tours took a step each in turn. Once the second's got cheaper, all of her steps came after all of the first's.

## 2027-01-07, at d2bf302
Five more bugs, numbered on from those above. Each is an answer that's missing, inexact or slow, and none is a false one. Budgets are the default, and costs are 1, unless they're given. The puzzles are from bench/puzzles.stet.

Tried, through callers that aren't committed, where the review above didn't look:
- The states and time that blame takes, beside hard parts, behind a shared step, with thousands of culprits, and with the goal shuffled.
- Changes that shouldn't matter: adding an action that can never run, repeating a list's facts, and adding a misspelled goal fact. Uneven costs on hundreds of unrelated parts.
- These showed nothing wrong: facts that are tuples, records, bytes, trees, optionals or odd text, with NaN for names. Every cost at 0, 1 or the largest. Repeats in `requires` or the goal. The best mode's time against the cheapest's, on thousands of parts.

### Bugs
**4. Actions that can never run turn a small, easy problem into `:out_of_budget`.**
- Input: `services(9)`, and for each service i a `patch` that requires `root` and adds `i new`. Then add `sudo`, which requires `password` and adds `root`. Nothing adds `password`, and it isn't in the start. That's 37 actions.
- Right answer: 27 steps at a cost of 63, which the cheapest mode finds in 27 states without `sudo`. Neither `sudo` nor a `patch` could run even if nothing were ever removed, so they change no plan and no state. README.md's definition of unrelated parts doesn't speak of such actions, but it says that the planner "drops the actions that can't matter to the goal", and a test is named "an action that can never run doesn't tie the parts together".
- What it did: the cheapest mode is `:out_of_budget`. The best mode spends all 100,000 states, where it needed 36, and ends with a floor of 59.
- One action is enough. To `services(9)`, add just `restore`, which adds every `i up`, and requires a `backup` that nothing adds. The answers are the same.
- The quick mode fails too. Take 15 copies of `blocks(6, 1)`, each with its own facts, and with an action that requires the shared fact `crane` and adds that copy's goal facts. That takes 810 states. Add an action that adds `crane`, and requires a `permit` that nothing adds, and the quick and best modes are `:out_of_budget`.
- A user gets there by keeping one planner for all worlds, as README.md advises, and asking it about a world that lacks something.

**5. Blame multiplies a shared step's states by the number of parts.**
- Input: `apps(200).with_servers()`, where each app also requires `site`. That's 403 actions.
- Right answer: all 200 apps as `:unreachable`, marked exact, in a few thousand states. One app alone is ruled out in about 600, and if `wiki` needs no port, the whole plan takes 403. NOTES.md says that unrelated parts "add to the states that a call needs, and don't multiply them. That goes for … blame." README.md says to allow about 3 times a plan's states, or 40 for a long setup.
- What it did: every mode names 165 apps, marked inexact. Exact blame takes about 120,000 states, or 300 times the plan's. With `apps(400)` it names 82, and needs about 480,000.
- It also happens when the shared step is possible. Take the actions and start of `blocks(20, 1).bundled()`, and 70 chains of 200 steps, each of which requires the one before, or `bundle` for the first. The goal is each chain's last fact, which takes the quick mode 15,430 states. Add the servers, with `proxy` and `wiki` in the goal, and it gives an inexact conflict of all 72 facts. The right answer is those two. Listing `bundle` in the goal doesn't help.

**6. One misspelled goal fact turns a call of a second into one of minutes.**
- Input: the actions of `layers(20_000)`, with all its packages in the start. Each of 20,000 apps is added by an action that requires package `19999`. The goal is every app and `typo`, in the quick mode.
- Right answer: `typo` as `:unreachable`, in a few seconds. Without `typo`, the plan takes 1.1 s. Without the uninstall actions, which no plan uses, this same answer takes 57 ms. README.md's limits on time don't cover it, since each part has one action and no plan is returned.
- What it did: the right answer after 153 s. With 1,000, 2,000 and 4,000 of each, it takes 0.5, 1.5 and 6 s.

**7. Repeating a fact in `adds` can lose the answer, or make it 300 times slower.**
- Input: `installs(30, 1).with_servers().wanting(["proxy", "wiki"]).bundled()`, with each action's `adds` listed twice over, as in `["7", "7"]`. That's 34 actions. A tool would get such lists by joining a package's name to what it provides.
- Right answer: `bundle` as `:unreachable`, marked exact, which takes the quick mode 32 states without the repeats. NOTES.md says that "a list may repeat a fact", and the actions mean just the same. README.md's limit is for facts that have several ways to them, and each of these has one.
- What it did: `:out_of_budget` in every mode.
- With the same repeats, the cheapest mode takes 137 s on `installs(4000, 1).bundled()`. It takes 0.4 s without them.

**8. Uneven costs can use up the quick mode's budget on parts that share nothing.** Unlike bug 1, this needs no tool.
- Input: 400 copies of `blocks(8, 2).priced([1, 10, 100])`, each with its own facts.
- Right answer: a plan. At equal costs it takes 16,000 states, which is 40 for each tower. NOTES.md says, "What it solves easily at equal costs, it solves at any costs." README.md says that uneven costs add states "up to 10,000 in all". If that's meant for each part's search, a user can't tell how much to allow for a call.
- What it did: `:out_of_budget` in the quick and best modes. It needs 108,000 states, so the costs added 92,000. With 50 towers they add 11,500.

### For the owner to decide
Nothing beyond the list above, which I didn't try again.
