# Reviews

## 2027-01-07, at d01b4a3
**No bug found.**

### What I tried
- 3,000 random recordings against a separate model in Python, with three real filters: gaps, repeats,
  `--mirror`, 1 to 17 jobs, lengths from 1 to 10^18, extreme positions, and comments of up to 256 KiB
  that move the ends of reads. Each result, list, exit code and count of repeats matched.
- 150 recordings with a filter that fails on long reruns. With 1, 3 and 16 jobs, each ended the same way.
- Odd text and numbers, and lines cut short. Links, FIFOs, a reset socket, closed streams, a limit on
  file size, two runs with one `--out`, and a recording that's emptied or renamed over during the run.
- Filters that crash, print too much or too little, or leave a process. Signals, SIGKILL and `nohup`.
  A slow input and a slow reader of the list, each with `--timeout`.
- A week from a pipe: 3.1 s, and 3.2 s with 412 repeats at each midnight. Also 40,000 gaps, 500 jobs,
  and `--mirror` at its limits. I didn't run slow/months.sh.

### For the owner to decide
Each of these follows your rules, or is a limit that README.md or NOTES.md names. But each ends with
exit code 0 and no warning. Below, `recording` is what examples/tremor.awk prints.

1. **A start can be accepted with its jump still there.** Over a run-up that's far too short, a slow
   filter moves so little that the try and its check run agree.
   `--mirror --run-up 100 --tolerance 1500 awk -f examples/highpass.awk` on `recording` accepts both
   starts, and writes 47536 at position 0. Once settled, that filter stays within 1,200. The default
   run-up does the same for a slower filter: with 0.999999 in place of 0.9995, `--mirror --tolerance 300`
   writes 49502. The ticket's rule is followed, but its "an accepted start means that the filter has
   settled" doesn't follow from it. Is a caution in README.md enough, or should the check be stricter?
2. **A recording that's piped in can be replaced by its result.** `cat day.txt | seamless -o day.txt
   sed s/^/9/` destroys the raw samples. README.md now advises `cat day-*.txt |`, so a slip in `--out`
   could cost a day file. Should replacing a file that exists need a flag?
3. **If the command before the pipe fails, a short or empty result replaces a good one.**
   `cat missing.txt | seamless -o out cat` empties `out`. `zcat good.gz bad.gz | …` saves just the first
   file's samples, and lists no gap. Should an empty recording be refused, or the expected end be an option?
4. **A recording that's edited in place during the run gives a mixture.** I overwrote 3,000,000 samples
   by `dd conv=notrunc`, and the result had old values up to line 783,000 and new ones after it. Lines
   that are appended during the run are left out. Should a run fail if its file has changed?
5. **`cat` can hide a day file that's cut short,** if the next begins with a blank line. Joining
   `1 50000\n2 50` and `\n1 50000\n2 50001\n3 50002\n` with `--repeats 5` gives 50 for position 2. The
   repeat has the right value, but values aren't compared. Should the summary count repeats that differ?
6. **Accepted seams can still be far from an uncut run.** On the first 100,000 lines of `recording`,
   `--stretch 100 --overlap 100 --run-up 8000 --tolerance 50` with the example filter accepts every seam,
   and is up to 915 off. And a filter that echoes each sample 10 later loses the echo of a spike 5 before
   a seam, if the signal is otherwise flat, with `--run-up 2 --overlap 3`. README.md warns of both. Is that enough?

The open question in NOTES.md stands. `1 2 6 4` with `--repeats 3` is refused at line 4, so nothing is lost.

## 2027-01-07, again, at 1a675ac
**No bug found.** I looked where the review above didn't. Its six limits and the open question stand.

### What I tried
- Errors and delays put into system calls by `strace`: a full disk, bad reads, failed syncs and renames,
  and no more processes, threads or pipes. The result was always the old one or the whole new one. A
  thread that can't start gives exit code 102, and may leave the hidden file. Two errors that Linux
  doesn't give hung the run: EINTR from a `waitid` that doesn't wait, and EIO from an eventfd.
- 120 random recordings with a filter that hangs on every run that `--jobs 1` doesn't make. With 2, 3
  and 8 jobs, each gave the same result, list and summary, and none waited for a hung filter.
- 160 runs that were suspended and resumed 3,000 times in all, and 300 pipelines signaled as a group,
  where the input ends as the signal comes. Filters that ignore signals or stop themselves.
- A terminal: Ctrl-C, Ctrl-Z, Ctrl-D, and a filter that asks for a password. Ignored SIGCHLD, blocked
  signals, no environment, one CPU, `ulimit -v`, and seamless as its own filter.
- Arguments that look like options or aren't UTF-8, and odd paths for `--out`.
- A day with every line twice (0.9 s at most), with 2,879 gaps, and with up to 65,536 jobs. A week with
  a filter that never settles (23 s, 354 MB). slow/months.sh passes.

### For the owner to decide
Each follows your rules. Items 7 to 10 end with exit code 0 and no warning.

7. **A filter that prints 0 while it warms up can lose a quake at an accepted seam, with the default
   options.** This trigger prints 1 for a sample that's far above the mean of the last two minutes:

       awk 'BEGIN { for (p = 0; p < 600000; p++)
         print p, 50000 + int(800 * sin(p / 8)) + 20000 * (p >= 501200 && p < 501700) }' > quake
       seamless -i quake -o out awk '{ s += $1 - w[NR % 12000]; w[NR % 12000] = $1
         print (NR >= 12000 && $1 - s / 12000 > 5000) }'

   An uncut run marks 500 samples, and so does `--run-up 12000`. This marks none, since both sides are
   0 all through the overlap. Starts do the same. With `print (NR < 12000 ? 0 : int(s / 12000))`,
   `--mirror` accepts both starts of `recording`, and each jumps from 0 to 50000 after 1,999 samples.
   Unlike in items 1 and 6, the tolerance is 0 and the recording is never flat. Should README.md say that
   `--run-up` has to cover such a warm-up? Should an overlap whose outputs never change be reported?
8. **Options after the filter go to the filter.** If it ignores them, `seamless -o out ./filter --mirror`
   mirrors nothing. With `-i recording` there and no standard input, as under cron, `out` is emptied.
   README.md shows the order, and item 3's refusal of an empty recording would catch the worse case.
9. **Nothing checks a filter across a gap.** Given `1 10\n3 30\n`, the filter
   `sh -c 'cat > scratch; sleep 0.2; cat scratch'` gave 30 at both positions, since its runs share one
   folder. `--jobs 1` gives 10 and 30. Likewise, a script that's replaced during the run filters the
   later parts in the new way. Should README.md say that a filter has to be safe to run in parallel?
10. **Two last lines that may lack a line feed can cost a sample.** `cat` joins `1 10\n2 20\n# the end`
    and `3 30\n4 40\n` so that position 3 is in the comment, and it's listed as `gap 3 3`. And a filter
    that's cut off in its last line but exits with 0 is believed: `head -c 2` turns `1 50000\n` into
    `1 50`. Should those two lines need their line feeds too?
11. **A stalled disk can be blamed on the filter.** With one write of the result held up for 3 s by
    `strace`, `--timeout 2s cat` on a day's samples ends with exit code 3 and "it timed out". Without the
    stall it passes. NOTES.md says that the limit goes by the clock. Should such a stall count?
