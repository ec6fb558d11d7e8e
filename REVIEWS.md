# Reviews

## 2027-01-09, at 9070b33
The tuner gave no wrong answer. But many programs that import it can't be released.

### Bugs
For each, make a new project, put the program in src/main.stet, and run `stet add PATH_TO_THIS_FOLDER local/penalties`, as the README says. All were seen with an empty `STET_CACHE`. In this folder, `stet release` passes.

**1. Since the last ticket, a program that reports, moves or adds a constraint can fail to release.**
```stet
import local/penalties { Constraint, Tuner }

fn main() {
  var t = Tuner<Int>.new([Constraint {}])
  _ = t.report(0, 0, [1], true)
}
```
- **Right:** `stet release` writes out/main, as it does with the package at 0558879, just before that ticket. SPEC.md asks for "a package that other programs import", and NOTES.md says that a program that compiled before a change still does.
- **Seen:** `release: FAILED: the claim at deps/local.penalties/penalties.stet:318 isn't proved.` Nothing is built. `stet build` works.

These fail too, in place of that `report`. All but the last release at 0558879.

| Call | The claim that "isn't proved" |
|-|-|
| `report_position(0, true)` | penalties.stet:318 |
| `set_position(0, [])` or `try_move(0, [])` | penalties.stet:111 |
| `make_move(0, [])` | position.stet:56 |
| `add_constraint(Constraint {})`, and so **the README's third example** | penalties.stet:111 |

A user's `stet prove` now fails in the same way, at penalties.stet:111, if the program calls `set_position` under `must terminate`, or claims that `score(cost, [0])` returns `cost`. Both pass at 0558879.

**2. The README's second example, the five exams, can't be released.**
- **Right:** `stet release` writes a program that prints `slots [2, 0, 1, 0, 1] cost 600`, as `stet build` does. The first example releases.
- **Seen:** `FAILED: 5 errors. Nothing was built.` They're an overflow and four indexes that are unproved, at moves.stet:51, 128 and 238: "This is in package `local/penalties`. Its author needs to fix it." This fails at 0558879 too, so it's older than bug 1.

**3. A user's `stet prove --thorough` can fail on one of the package's lemmas.** Take bug 1's program, put `must terminate` at the top, and make the call `set_position(0, []) catch _ { return }`.
- **Right:** it passes, since the program is sound and the user can't mend the package.
- **Seen:** `the claim at deps/local.penalties/proofs/sums.stet:40 isn't proved`, at 0558879 too. Some runs of `stet release` stopped at that line as well, such as the third example's after `stet prove deps`.

### For the owner to decide
- **An addition loses the best,** which is NOTES.md's open question. Report a valid candidate at 10, add a constraint, and report a valid one at 1,000: the best now costs 1,000. SPEC.md says that only a cheaper one replaces it. A search that adds a constraint late can end with no best at all.
- **The README's way to keep the best also restarts the fading.** It says to report the old best again, and warns only about the tallies. With weights of 250 and 39 and 6 dry rounds, add a constraint, report the dead end 1, 0, 0 and end the round: that gives 300, 39, 100 and 7 dry rounds. If the old best is reported after the addition, it gives 300, 32, 83 and 0. A search that does this in every round never runs out of patience, and never gives up by `dry_rounds`.
- **Default weights can outgrow a large violation.** A dead end with a violation of 10,000,000,000 in each round is refused as too large after 88 rounds. A refused report counts for nothing, so the weight stays there until the search reports something else.
- **A program under `must not panic` can't call `report`,** because the count could overflow after 2^63 reports. That isn't new.

### What else was tried
- 750,000 random calls, against a Python model written from the README with exact fractions. They mixed every call, with ties, faulty lists, additions in mid-round, the ends of Int's range, extreme settings, and from 0 to about 4,000 constraints. Every answer and refusal matched.
- Speed, with up to 4 million constraints that were added late and broken, pairs with evenly spaced numbers, and a large candidate that ties. Times grew about in proportion, and the README's 0.2 seconds held.
- Bad settings, by editing a field and from JSON, a patience of 0, and writing to a tuner's fields. All were refused.
- Candidates that hold floats, Maps and functions, and changing one after it became the best. The best kept its own copy.

## 2027-01-09, a second review, at b8de967
No new bug. The code is as it was in the review above, and its bugs are still open: the README's second and third examples still can't be released. From an empty cache, both stopped at proofs/sums.stet:40 this time.

### For the owner to decide
- **A search can stop for good on a problem that has a valid candidate.** While fading is held, weights only rise. Once those of the broken constraints are at `max_weight`, `end_round` changes nothing, and a local search stays at the same dead end. That follows the rules, and the README says that no setting is sure to find a valid candidate. But it only warns of weights at their bounds for "a problem with no valid candidate", so a user could take this for one.
  - **Input:** `timetable_exams` in tests/many_constraints.tests, whose problems all have a valid timetable, with 120 exams, 1,000 clashes, `random.new(7)` and the default settings.
  - **Seen:** no weight changes after round 10,256. At round 30,000 there's no best, and three constraints are broken, each at 1,000,000,000. With a `max_weight` of 10^16, round 14,466 ends valid.
  - **With 300 exams, 4 slots and 1,260 clashes,** seeds 1 to 10 all stop like that, between rounds 6,400 and 7,300. A `max_weight` of 10^16 only puts it off to about round 14,000. A `step_percent` of 4 solves three of them, and the other seven stop later.
  - Should the weights come down together when they reach their bounds, or should the README say how to notice this and start again?

### What else was tried
- **Problems built from a known answer.** Of 80 timetables, up to 680 exams and 30,000 clashes, the defaults found a valid one for all but the 11 above. In 40 of them the caller kept its own scores from the returned changes, and those matched `make_move` at every step.
- **A routing search that adds each forbidden loop as it meets it,** on 30 maps of 12 towns. After every report, the best was a whole tour, and the cheapest since the last addition. It ended at the true optimum on 3 maps, and within 25% of it on the rest.
- **Other targets.** 200,000 random calls gave the same answers and refusals from `stet build`, `stet run`, `--lib js` and `--lib wasm`. They had numbers near 2^32, 2^53 and 2^63.
- **"Today's calls mustn't get noticeably slower."** `score`, `report`, `end_round` and `new` were timed against 869cfdf and 0558879, and setting, trying, making and reporting a position and `tallies` against 0558879, with up to a million constraints. Only `new` was clearly slower than at 869cfdf, by some 20 ns with one constraint. Ending rounds of 30,000 constraints takes 7% more instructions than at 0558879, which is lost in the noise.
- **Older programs,** against four versions of the package: a tuner in a constant, `new` as a function value, `uses nothing`, each `must` line, and generated settings in a user's test. Each compiles now if it did before. One answer differs: since tallies left `Penalty`, a report that breaks nothing leaves `penalties` equal to what it was.
- **Sharing and borrowing.** Eight tasks made 400,000 reports to one tuner through a shared port, and none was lost. Passing a tuner its own best or its own settings, and moving while looping over `broken_constraints()`, took no longer with ten times the constraints.
- **Shipping.** `stet publish` and a user's `stet prove deps` pass. In a user's project, the demo releases, and so does the first example, also with a Text as its candidate or a List as its violations.
