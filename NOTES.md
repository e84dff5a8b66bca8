# Notes

## Rules that must always hold
1. Every sample that I recorded has exactly one filtered sample, at the same position.
2. A seam is accepted only when both sides agree within my tolerance. Every other seam is flagged.
3. No stretch ever reaches across a gap in my recording, and every real gap is listed.
4. A seam is flagged only after the longest run-up that I allow has been tried.
5. I get the same result and exit code however many jobs I ask for, and whichever filter finishes first.
6. A run that fails or is stopped leaves no partial result, and no filter still running.
7. A value is never taken from a line of my recording that has no line feed, wherever a read happens
   to end.
8. No run-up is longer than a `--max-run-up` that I gave.
9. A filter is fed only the samples of one part and their mirror images, each in its right place,
   wherever a read happens to end.
10. With `--mirror`, a start is accepted only when the run that's written agrees with its check run
    within my tolerance. Every other start is flagged.
11. A mirrored sample has no output.
12. The result and the list are just what they would be if the skipped lines weren't in my recording,
    wherever a read happens to end.
13. No filter is fed a value from a skipped line.
14. A flat try is accepted only with the longest run-up.
15. The bad line that's reported is the recording's first, wherever a read happens to end.

## Other rules that a user would notice
- A recording and a filter have just the text forms that README.md gives. Timestamps and miniSEED
  have to be converted first.
- Gaps aren't filled. Without `--mirror`, only the gap is listed, and not the filter's fresh start
  after it or at the start of the recording.
- With `--mirror`, the summary always counts starts.
- With `--repeats` above 0, the summary always counts the skipped lines, after any starts.
- A start's try and then its check run take turns in one of the `--jobs`. Each has its own `--timeout`.
  The next try only begins once they've been compared.
- A failed filter's message gives the positions of recorded samples only, and counts the mirrored ones.
- Flat means exactly equal, whatever the tolerance. Only the try's own outputs count, and not those
  of its neighbor or its check run.
- An unsettled seam isn't blended. What's written is the result of the longest run-up.
- Values have 64 bits, and positions at most 18 digits. Either may be negative.
- A recording may have blank lines, lines that are `#` comments, tabs and CR LF. A line may have up
  to 256 KiB, counting its line feed. A longer one is refused as too long, even if it never gets one.
- What's before the first sample or after the last is no gap.
- The first try that's accepted is the one that's kept. Only the run-up is widened.
- The seam after an unsettled one is judged like any other, against the run that was written.
- With several jobs, a rerun may start before it's known to be needed. If it fails or times out, the
  run only fails once it turns out to be needed. If it isn't needed, it's stopped.
- A filter's failure, or a bad line, only ends the run once the stretches before it are written, as
  with one job. So an earlier filter that hangs holds it up, unless there's a `--timeout`.
- The recording is read up to 8 MiB at a time. A bad line comes before the failure of any filter
  whose stretch needs the read that it's in.
- How many filters the limit on open files has room for is worked out once, at the start, and isn't
  reported. It leaves out the files that are open by then, and two for each CPU. One filter is always
  tried. Without /proc, `--jobs` is taken as it is.
- A filter isn't retried after it fails. It also fails if a process that it started is still running
  5 seconds after it ends, or if it prints over 256 bytes for each sample. Its standard error is
  passed on.
- `--out` has to be a regular file or /dev/null, and can't be the recording or the file that the list
  is printed to. A recording that comes through a pipe can't be recognized.
- If the recording has changed, that's reported in place of any other error but a filter's failure,
  since a change can look like a bad line. It's only looked for once the run ends or fails.
- `--out` is replaced all at once, at the end. After a signal other than SIGINT, SIGTERM or SIGHUP,
  a hidden temporary file may stay beside it until the next run.
- `--timeout` goes by the clock, so it includes time for which the run is suspended.
- The list is printed as the run goes. If it can't be printed, the run fails.
