# Reviews

## 2027-01-07, at 66a17eb: no bug found
What was tried:
- **7,000 drawn scenarios** against a new model, written for this review. The plan, report, warnings and exit code all matched. They mixed spares, outages, every event, codes up to 256 wide, up to 300 racks, capacities at each boundary, ticks near 10^18, odd rack names, racks declared late, comments, tabs, CR LF, pipes and several files.
- **1,400 larger ones**, of up to 70,000 stripes, 4,094 racks and 3,000 events. Each gave the same plan when it was made to go a tick at a time.
- **Over 120 runs of a million stripes**, most with a spare that was slow, failed, late, offline or the only rack that could receive. All took under 30 s and 120 MB, but for the case in question 3.
- **Files and arguments:** bad lines, a byte order mark, a 100 MB comment, a link, a folder, a file shortened or replaced while it's read, a full disk, the plan piped back in, and 2 GB of `--data`.

### For the owner to decide
None of these breaks a written rule.

1. **Should a stripe at margin 0 pay for filling the spare?** No repair waits *for* the spare, but the extra transfers to it can use up a link that the next repair needed:

       code 2 2
       limit 2
       rack a up 1 down 9
       rack b up 1 down 9
       rack s up 9 down 9
       stripe a b - -
       stripe a b - -

   Both stripes leave margin 0 in tick 0. With `spare s`, stripe 1 stays there until tick 1. At full size the cost was small: `mixed` with a spare of 2,000 ends in tick 4,086 and not 4,066.
2. **Is it fine that the spare becomes the costliest rack to lose?** The limit holds for each stripe, but nothing bounds how many stripes the spare gets. Add `rack s up 2000 down 2000` and `spare s` to `mixed`, and it gets 920,910 shards, about four times an average rack's share. If s, r1 and r2 then fail together, 728 stripes are lost. Without the `spare` line, 6 are, or 533 if r4 fails in place of s. This bears on NOTES.md's open question, and is a reason to keep the limit.
3. **Does "under 30 s" assume four idle cores?** `mixed` or `throttled`, with a disk lost in each of 500 ticks two apart, takes about 12 s alone, as README.md's 25 ms a tick implies. It took 39 s while three other runs shared the cores. With 600 such ticks it changes over to a tick at a time, and takes 7 s alone.

One known gap was seen again, and the owner has already accepted it: input has no end mark. `mixed` without its last line, the failure, reports nothing lost and no repairs.

## 2027-01-07, at 322ff60: one bug, of speed
What was tried, where the last review didn't look:
- **370 runs of a million stripes whose placements have a pattern:** pods of racks, rings, long runs of one placement, and clusters that have grown, with events, outages and spares. None panicked or took over 150 MB. Seven took over 30 s, four at a time, and the slowest led to the bug below.
- **400 such scenarios** of up to 140,000 stripes and 1,000 racks, in windows and a tick at a time. The output was the same both ways, with 5,000 samples.
- **Where the output goes:** a reader that stalls, a non-blocking pipe, a socket and a terminal. Also one to three cores, and a processor without AVX-512, under valgrind. `mixed`'s plan was the same each time.
- **Odd streams and samples:** closed standard streams, named pipes for the scenario and for `--data`, and `--samples` from 0 to all 1.2 million of `mixed`'s repairs, which all matched.

No wrong answer was found.

### Bug: racks that take no part turn seconds into minutes, once there are over 256
The input is a pool of stripes that's kept in 30 racks of a cluster of 300, and one of the 30 fails:

    examples/generate.sh 1000000 17 3 1 30 40 > tmp/pool.txt
    for r in $(seq 30 299); do echo "rack r$r up 40 down 40"; done >> tmp/pool.txt
    echo 'at 0 fail r0' >> tmp/pool.txt
    tmp/triage --plan tmp/pool.txt > /dev/null

**It should take seconds.** NOTES.md promises under 30 s for a million stripes, even with a wide code or a spare, and about twice the time for twice the stripes. README.md's exceptions don't cover it: the uplinks carry 40, the code is 17+3, and the 30 racks alone take 2 s. With 256 racks, the program prints the very same plan in 9 s.

**It took 108 s**, and 8 minutes for two million. These times are on four idle cores, and the racks beyond 256 change nothing in the output:

| Racks in all | 500,000 stripes | A million | Two million |
|-|-|-|-|
| 256 | 2 s | 9 s | 51 s |
| 270 | | 21 s | |
| 300 | 27 s | **108 s** | **488 s** |

Even with 256 racks, twice the stripes take five times as long, where README.md allows three.

It's no better if the other racks hold stripes of their own, which are whole. It also happens with 10+4, if there's a spare: use `1000000 10 4 1 24 40`, racks r24 to r299, and `spare r299`. That takes 49 s, against 0.2 s without the `spare` line, and 8 s with 256 racks and `spare r255`. The first input took 28 s with links that carry 200, and a few seconds with its stripes shared evenly among ten such pools.
