# Notes

## Rules that must always hold
1. Every sample that I recorded has exactly one filtered sample, at the same position. A mirrored
   sample has none.
2. A seam is accepted only when both sides agree within my tolerance. With `--mirror`, a start is
   accepted only when the try that's written agrees with its check run in the same way. A flat try
   is accepted only with the longest run-up. Every other seam or mirrored start is flagged, and only
   after the longest run-up that I allow has been tried.
3. No stretch ever reaches across a gap in my recording. A filter is fed only the samples of one part
   and their mirror images, each in its right place, wherever a read happens to end.
4. Every real gap is listed.
5. No run-up is longer than a `--max-run-up` that I gave.
6. I get the same result and exit code however many jobs I ask for, and whichever filter finishes first.
7. A run that fails or is stopped leaves no partial result, and no filter still running.
8. A value is never taken from a line of my recording that has no line feed, wherever a read happens
   to end.
9. What the filters are fed, the result and the list are just what they would be if the skipped lines
   weren't in my recording, wherever a read happens to end.
10. The bad line that's reported is the recording's first, wherever a read happens to end.

## Other rules that a user would notice
- Values have 64 bits, and positions at most 18 digits. Either may be negative.
- A recording may have tabs and CR LF. A line may have up to 256 KiB, counting its line feed. A longer
  one is refused as too long, even if it never gets one.
- What's before the first sample or after the last is no gap.
- The first try that's accepted is the one that's written. The seam after an unsettled one is judged
  like any other, against the try that was written.
- Flat means exactly equal, whatever the tolerance. Only the try's own outputs count, and not those
  of its neighbor or its check run.
- A start's try and then its check run take turns in one of the `--jobs`. Each has its own `--timeout`.
  The next try only begins once they've been compared.
- With several jobs, a rerun may start before it's known to be needed. If it fails or times out, the
  run only fails once it turns out to be needed. If it isn't needed, it's stopped.
- A filter isn't retried after it fails. It also fails if a process that it started is still running
  5 seconds after it ends, or if it prints over 256 bytes for each sample. Its standard error is
  passed on.
- A failed filter's message gives the positions of recorded samples only, and counts the mirrored ones.
- `--timeout` goes by the clock, so it includes time for which the run is suspended.
- A filter's failure, or a bad line, only ends the run once the stretches before it are written, as
  with one job. So an earlier filter that hangs holds it up, unless there's a `--timeout`.
- The recording is read up to 8 MiB at a time. A bad line comes before the failure of any filter
  whose stretch needs the read that it's in.
- If the recording has changed, that's reported in place of any other error but a filter's failure,
  since a change can look like a bad line. It's only looked for once the run ends or fails.
- How many filters the limit on open files has room for is worked out once, at the start, and isn't
  reported. It leaves out the files that are open by then, and two for each CPU. One filter is always
  tried. Without /proc, `--jobs` is taken as it is.
- `--out` has to be a regular file or /dev/null. It's replaced all at once, at the end. After a signal
  other than SIGINT, SIGTERM or SIGHUP, a hidden temporary file may stay beside it until the next run.
- The list is printed as the run goes. If it can't be printed, the run fails.
- The summary always counts starts with `--mirror`, and then skipped lines with `--repeats` above 0,
  even if there are none.
