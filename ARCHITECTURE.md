# Finding your way in the code

## What goes where
**The package's code that runs is in the top folder, and what's only for the prover is in proofs/.**
So x.stet has types and functions with their claims, and every `spec fn` and `proof fn` of that
module is in proofs/x.stet.

proofs/promises/ is about `shorten` as a whole. It defines the terms of its claims, and proves them
from those of the stages: meaning.stet for safety and the table, former_names_stay.stet and
unchanged_script.stet for releases, and brevity.stet for short names. Stet writes proofs/found/.

## The stages, in order
shortnames.stet is what callers import, and renaming.stet takes a tree through stages 2 to 8. Those
marked * only run when there's an earlier table.

| | Module | What it does |
|-|-|-|
| 1 | scope | Checks that the list of scopes is a tree. |
| 2 | needs | Finds the names that each scope needs, and how often each is written. |
| 3 | layout | Decides which names are left alone, and numbers the other variables. |
| 4* | matching | Matches scopes with the earlier release's, and finds the former names. |
| 5* | reclaiming | Lets variables claim their former names, and decides which stay. |
| 6* | setting_aside | Takes out the variables whose names stay, so that only the rest are named. |
| 7 | naming | Lists the names of the alphabet, and chooses among them by rank: |
| 7a | proposing | Proposes a first rank for each variable. |
| 7b | placement | Gives each variable the first rank that's free. |
| 7c | exchanging | Lets busy names change places with shorter ones. If any did, 7b runs again. |
| 8* | changes | Lists the variables that are now written differently. |
| 9 | name_table | Holds the originals, and saves, opens and looks them up. |

Large random trees took up to six rounds of 7b and 7c. With an alphabet of two characters they took
up to nine, and with a single one about thirty.

A slim copy is made later, by slimming, with the help of depth_first and surroundings.

The other modules are tools. alphabet numbers the names that can be spelled, and a *rank* is a
position among those that aren't reserved. board and page find a rank that's free in many scopes at
once. grouping gathers the variables that share a rank, obstacles tracks the ranks that an exchange
needn't try, and totals adds without overflow.

## The tests
Stet runs .tests files and scripts differently, which is why there's both a tests/ and a test/.

| Where | What's there | How it's run |
|-|-|-|
| x.tests | Tests of x.stet, which can see its private names. | `stet test` |
| tests/ | Tests of the package as a caller sees it, with examples and slow models. trees.tests has their helpers. | `stet test` |
| test/ | Scripts, which are built and then time the largest inputs. helpers/ has what they share. | `stet test --scripts` |
| slow/ | import.sh, which releases README.md's examples in a new program. | By hand, after a proof changes |

| In tests/ | What it tries |
|-|-|
| rules, large_trees | Safety and short names, against models, on small and large trees |
| releases, former_names | One release after another, by example and against a model |
| slim_copies, slim_rules | Slim copies, by example and against a model |
| saved_tables | Saving and opening tables |
| blocks, hoisting | README.md's advice on languages that need more care |

Never merge a spec function or a model with the code that it checks, however alike they look. One
slip would then change both.
