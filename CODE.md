# The code
There are two planners, which give the same plan. One goes a tick at a time, and takes any scenario. The other plans a *window* of ticks at once, which is far faster, but only takes some ([SPEED.md](SPEED.md) says which). Each is tested against the other, so keep both.

Neither planner imports the other, and src/shared/ imports neither. They meet only in src/play.stet and in tests.

| In src/ | The command |
|-|-|
| main, input | The options, and reading the input on all cores |
| warnings, crowding | What's unsafe about the input |
| play, report | Handing the scenario to the planners, and adding up what happens |

| In src/shared/ | What belongs to neither planner |
|-|-|
| cluster | `Rack`, `Code` and `Capacity` |
| scenario, stripe_lines, layout, vectors | What a planner is given, and how that's parsed |
| steps, plan_lines | What a planner reports, and how that's written in the plan |
| samples, erasure, field | Rebuilding real bytes |
| bits | Small sets of numbers |

| In src/ticks/ | Planning a tick at a time |
|-|-|
| play_ticks | The loop over ticks. Start here. |
| planner | One repair's destination and helpers |
| placement, links, headroom, tournament | Where the shards are, and what the links have left |
| outages, census | The offline racks and their graces, and the count of stripes at each margin |
| backlog, cohorts, stalls, backoff, sketch, buckets, steady, screen | The search for the next stripe that may be able to start |
| choices | What it means that a repair can start, for the claims |

| In src/windows/ | Planning in windows |
|-|-|
| play_windows | The loop over windows, and when to change over to ticks. Start here. |
| window, stripes | One window's stripes, in order |
| timetable, frames | The links of each tick in a window |
| openings, ceilings, misses | The search for the next tick that a stripe may fit in |
| vector_planner, shape | One repair's destination and helpers |
| journal, fingerprint, printer | Printing a window's repairs |
| ways, counting | What it means that a repair can start, and counts of lanes, for the claims |

Each planner's lemmas are in its proofs/ folder. Like choices, ways and counting, they aren't built into the program.

## The tests
A module's own tests are beside it. README.md says what's proved and what's only tested.

| Where | What |
|-|-|
| src/main.tests | The command's files, streams and exit codes, and the helpers that run it |
| src/tests/: plans, warnings, sample_data, outages, spare | The command's whole output, by subject |
| src/tests/inputs.tests | Helpers that write and parse a scenario |
| src/play.tests | One planner against the other |
| src/tests/audit.tests | Both planners and the model, against a brute force |
| src/tests/limits.tests | Both planners against the model, at the edges of what windows take |
| test/model.stet, test/clusters.stet | The plain model, and random clusters for it |
| test/large_plans.stet | The built program against the model |
| test/*.sh | The built program, mostly at full size. helpers.sh checks a plan's hash. |
| slow/against_model.sh | The model on test/windows.sh's first five scenarios. Run it by hand before you change their hashes. |

The model, the brute force, choices.stet, ways.stet and the other spec functions repeat the rules on purpose. Don't merge them with the code that they check, or with each other, since one slip would then change both.
