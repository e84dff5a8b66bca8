# Reviews

## 2027-01-07, at d01b4a3
**No bug found.**

### What I tried
- 3,000 random recordings against a separate model in Python, with three real filters: gaps, repeats,
  `--mirror`, 1 to 17 jobs, lengths from 1 to 10^18, extreme positions, and comments of up to 256 KiB
  that move the ends of reads. Each result, list, exit code and count of repeats matched.
- 150 recordings with a filter that fails on long reruns. With 1, 3 and 16 jobs, each ended the same way.
- Odd text and numbers, and lines cut short. Links, FIFOs, a reset socket, closed streams, a limit on
  file size, two runs with one `--out`, and a recording that's emptied or renamed over during the run.
- Filters that crash, print too much or too little, or leave a process. Signals, SIGKILL and `nohup`.
  A slow input and a slow reader of the list, each with `--timeout`.
- A week from a pipe: 3.1 s, and 3.2 s with 412 repeats at each midnight. Also 40,000 gaps, 500 jobs,
  and `--mirror` at its limits. I didn't run slow/months.sh.

### For the owner to decide
Each of these follows your rules, or is a limit that README.md or NOTES.md names. But each ends with
exit code 0 and no warning. Below, `recording` is what examples/tremor.awk prints.

1. **A start can be accepted with its jump still there.** Over a run-up that's far too short, a slow
   filter moves so little that the try and its check run agree.
   `--mirror --run-up 100 --tolerance 1500 awk -f examples/highpass.awk` on `recording` accepts both
   starts, and writes 47536 at position 0. Once settled, that filter stays within 1,200. The default
   run-up does the same for a slower filter: with 0.999999 in place of 0.9995, `--mirror --tolerance 300`
   writes 49502. The ticket's rule is followed, but its "an accepted start means that the filter has
   settled" doesn't follow from it. Is a caution in README.md enough, or should the check be stricter?
2. **A recording that's piped in can be replaced by its result.** `cat day.txt | seamless -o day.txt
   sed s/^/9/` destroys the raw samples. README.md now advises `cat day-*.txt |`, so a slip in `--out`
   could cost a day file. Should replacing a file that exists need a flag?
3. **If the command before the pipe fails, a short or empty result replaces a good one.**
   `cat missing.txt | seamless -o out cat` empties `out`. `zcat good.gz bad.gz | …` saves just the first
   file's samples, and lists no gap. Should an empty recording be refused, or the expected end be an option?
4. **A recording that's edited in place during the run gives a mixture.** I overwrote 3,000,000 samples
   by `dd conv=notrunc`, and the result had old values up to line 783,000 and new ones after it. Lines
   that are appended during the run are left out. Should a run fail if its file has changed?
5. **`cat` can hide a day file that's cut short,** if the next begins with a blank line. Joining
   `1 50000\n2 50` and `\n1 50000\n2 50001\n3 50002\n` with `--repeats 5` gives 50 for position 2. The
   repeat has the right value, but values aren't compared. Should the summary count repeats that differ?
6. **Accepted seams can still be far from an uncut run.** On the first 100,000 lines of `recording`,
   `--stretch 100 --overlap 100 --run-up 8000 --tolerance 50` with the example filter accepts every seam,
   and is up to 915 off. And a filter that echoes each sample 10 later loses the echo of a spike 5 before
   a seam, if the signal is otherwise flat, with `--run-up 2 --overlap 3`. README.md warns of both. Is that enough?

The open question in NOTES.md stands. `1 2 6 4` with `--repeats 3` is refused at line 4, so nothing is lost.
