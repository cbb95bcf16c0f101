# Reviews

## 2027-01-07, at 66a17eb: no bug found
What was tried:
- **7,000 drawn scenarios** against a new model, written for this review. The plan, report, warnings and exit code all matched. They mixed spares, outages, every event, codes up to 256 wide, up to 300 racks, capacities at each boundary, ticks near 10^18, odd rack names, racks declared late, comments, tabs, CR LF, pipes and several files.
- **1,400 larger ones**, of up to 70,000 stripes, 4,094 racks and 3,000 events. Each gave the same plan when it was made to go a tick at a time.
- **Over 120 runs of a million stripes**, most with a spare that was slow, failed, late, offline or the only rack that could receive. All took under 30 s and 120 MB, but for the case in question 3.
- **Files and arguments:** bad lines, a byte order mark, a 100 MB comment, a link, a folder, a file shortened or replaced while it's read, a full disk, the plan piped back in, and 2 GB of `--data`.

### For the owner to decide
None of these breaks a written rule.

1. **Should a stripe at margin 0 pay for filling the spare?** No repair waits *for* the spare, but the extra transfers to it can use up a link that the next repair needed:

       code 2 2
       limit 2
       rack a up 1 down 9
       rack b up 1 down 9
       rack s up 9 down 9
       stripe a b - -
       stripe a b - -

   Both stripes leave margin 0 in tick 0. With `spare s`, stripe 1 stays there until tick 1. At full size the cost was small: `mixed` with a spare of 2,000 ends in tick 4,086 and not 4,066.
2. **Is it fine that the spare becomes the costliest rack to lose?** The limit holds for each stripe, but nothing bounds how many stripes the spare gets. Add `rack s up 2000 down 2000` and `spare s` to `mixed`, and it gets 920,910 shards, about four times an average rack's share. If s, r1 and r2 then fail together, 728 stripes are lost. Without the `spare` line, 6 are, or 533 if r4 fails in place of s. This bears on NOTES.md's open question, and is a reason to keep the limit.
3. **Does "under 30 s" assume four idle cores?** `mixed` or `throttled`, with a disk lost in each of 500 ticks two apart, takes about 12 s alone, as README.md's 25 ms a tick implies. It took 39 s while three other runs shared the cores. With 600 such ticks it changes over to a tick at a time, and takes 7 s alone.

One known gap was seen again, and the owner has already accepted it: input has no end mark. `mixed` without its last line, the failure, reports nothing lost and no repairs.
