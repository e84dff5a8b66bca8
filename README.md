# seamless

`seamless` is for volcano watchers who reprocess months of ground vibration with a signal filter.
Running the filter on several stretches of the recording at once is much faster than one long run.
But most filters need time to settle, so a careless cut leaves a jump that looks like an earthquake.
This program makes the cuts, checks each one, and writes one continuous result. It also lists the
recording's gaps, and the cuts where the filter never settled. It runs on Linux.

## How it works
A *recording* is a series of samples, each with a position and a value. Positions that are left out
are a *gap*, and a *part* is all of the recording between two gaps or ends.

The program cuts each part into *stretches*. The place where two stretches meet is a *seam*, and the
place where a part begins is a *start*. Each stretch goes to its own copy of your filter, which is
fed these samples, as far as the part has them:

    | run-up | stretch | overlap | look-ahead |

- The *run-up* is the samples before the stretch, which give the filter time to settle.
- The *overlap* is the first samples after the stretch. The next stretch covers them too, so this is
  where the two sides of a seam are compared.
- The *look-ahead* is for a filter that uses later samples, such as a centered window.

Only the outputs for the stretch itself go into the result.

Filtering a stretch with one run-up is a *try*, and any try after the first is a *rerun*. If the two
sides of a seam agree within your tolerance, the seam is *accepted*. If they don't, the later stretch
is rerun with twice the run-up. If they still disagree with the longest run-up, the seam is *flagged*
as unsettled, and that try is written as it is, with no blending. A try that only agrees on a constant
is rerun too, as "Flat overlaps" explains.

Gaps are listed, and are never filled. The filter has no run-up at a start, so its result may jump
there, and that isn't flagged unless you ask for `--mirror`.

## Try it
Run these commands from this folder. They build the program, make up two hours of tremor, and pass
that through a filter that removes the sensor's offset.

    stet build -o tmp/seamless
    awk -f examples/tremor.awk > tmp/recording
    tmp/seamless -i tmp/recording -o tmp/filtered --stretch 100000 --tolerance 1 \
        awk -f examples/highpass.awk

The result is now in tmp/filtered. The program prints the list on standard output, and a summary on
standard error:

    gap 450000 455999
    seamless: 714,000 samples, 1 gap, 6 seams accepted (longest run-up 40000), 0 unsettled

If you put `--max-run-up 20000` before `awk`, the filter can't settle. The list then has lines such
as this one:

    unsettled 100000 difference 3 run-up 20000

## Using it

    seamless [OPTIONS] --out RESULT FILTER [ARGUMENT...]

Give the options first, since everything after FILTER is passed to the filter.

- **The recording** comes from `--in`, or else from standard input. It's text, with a line
  `POSITION VALUE` for each sample, and both are integers. Positions count samples, and have to rise,
  apart from what `--repeats` allows. Blank lines and lines that begin with `#` are passed over.
  Timestamps and miniSEED have to be converted first.
- **The filter** is any program that reads an integer on each line, and prints one for each. Its
  last line needs no line feed. **It has to be safe to run in parallel.** Several copies run at once
  in the same folder, so a fixed scratch file would mix up their samples, and that may not be noticed.
- **The result** has the same form as the recording, with one output at each sample's position.
- **The list** has `gap FIRST LAST` for missing positions, and `unsettled POSITION …` for a seam just
  before that position. With `--mirror`, it has `unsettled-start POSITION …` for a start there.
- **The exit code** is 0 if nothing is unsettled, and 1 if the result has unsettled seams or starts. It's
  2 for a bad option, recording or file, and 3 if the filter failed. Those two leave no partial result.
  If several things are wrong, it's the one that `--jobs 1` would meet first.

Lengths are in samples.

| Option | Default | Meaning |
|-|-|-|
| `-i`, `--in` | standard input | The recording |
| `-o`, `--out` | required | Where to save the result |
| `--stretch` | 500000 | The length of each stretch |
| `--run-up` | 10000 | The first try's run-up |
| `--max-run-up` | 640000 | The longest run-up to try before a seam is flagged |
| `--overlap` | 1000 | How many samples are compared at each seam |
| `--tolerance` | 0 | The largest difference allowed in any of them |
| `--look-ahead` | 0 | The length of the look-ahead |
| `-j`, `--jobs` | one for each CPU | The most filters that run at once |
| `--timeout` | none | The time limit for each filter process, such as `5m` |
| `--mirror` | off | Let the filter settle at each start, and judge it (see "Mirroring") |
| `--repeats` | 0 | How many positions the recording may step back over (see "Day files that overlap") |

If you give just one of `--run-up` and `--max-run-up`, the other's default gives way to it where they
would clash. If you give both, `--run-up` can't be the larger.

## Choosing the lengths
Each rerun costs a whole stretch, so pass the summary's longest run-up as `--run-up` next time.

Agreement is only seen in the overlap, so make that longer than a cycle of your slowest signal, and
than any flat spell. The tolerance limits the jump at each seam, and not the distance from an uncut
run. Those jumps can add up, so keep `--stretch` longer than your filter takes to settle.

Memory grows with `--jobs` and the lengths, and not with the recording. On four cores, three months
at 100 Hz went through `cat` in 48 s and 142 MB (slow/months.sh).

## Flat overlaps
Many filters print a constant while they warm up, so agreeing on one shows nothing. A try is *flat*
if two or more samples are compared, and its outputs for them are all equal. If a flat try agrees,
the next goes straight to the longest run-up that the options and the recording allow. That one is
accepted if it agrees, flat or not. A flat try that disagrees is doubled like any other. The same
goes for starts with `--mirror`.

**The cost** is one more try at each such seam, with the longest run-up. For a trigger that's mostly
0, or a dead sensor, that's nearly every seam. With the defaults, the filter is then fed over three
times as many samples, and far more with a short `--stretch`. To skip the first try, give `--run-up`
and `--max-run-up` the same length.

**The longest run-up has to cover the filter's warm-up.** If it doesn't, a flat seam or start is still
accepted, and a quake just after it can be lost with no warning. With `--overlap 1`, no try is flat.

## Mirroring
In the example under "Try it", the result jumps to about 50,000 at each of the two starts, since the
filter has no run-up there. `--mirror` continues each part both ways, by reflection in its first and
last samples, so that no run-up or look-ahead is cut short:

    … a b c b [a b c] b a b c …

Only recorded samples have a result. With `--mirror`, the example's result stays within 1,200:

    tmp/seamless -i tmp/recording -o tmp/filtered --stretch 100000 --tolerance 1 --mirror \
        awk -f examples/highpass.awk

The summary then counts the starts too:

    gap 450000 455999
    seamless: 714,000 samples, 1 gap, 6 seams accepted (longest run-up 40000), 0 unsettled; 2 starts accepted (longest run-up 80000), 0 unsettled

Each start tries the same run-ups as a seam does. It has no neighbor, so each try is compared with a
*check run*, which has half of its run-up, over the part's first `--overlap` samples. The first try
that agrees within `--tolerance` is written, unless it's flat and a longer one is allowed. If the
longest disagrees too, it's written, and the start is flagged with a line such as this one:

    unsettled-start 456000 difference 3 run-up 40000

**Mirrored samples are a guess.** An accepted start means that the filter has settled, and not that
it gives what it would have given without the gap.

Settling is judged only by the check run. If the run-up is far too short, a slow filter can move less
than the tolerance, and be accepted with its jump still there. So keep `--tolerance` small, and
`--run-up` near the time that your filter takes to settle.

A check run has to settle too, so a start may need twice the run-up that a seam does. With `--mirror`,
none of `--run-up`, `--max-run-up` and `--look-ahead` can be above 10000000.

## Day files that overlap
If each file begins with the last samples of the one before, join them as they are:

    cat day-*.txt | seamless -o filtered --repeats 1000 awk -f examples/highpass.awk

`--repeats N` skips a line that repeats one of the N positions up to the highest so far. So after
position 100, `--repeats 3` covers 98, 99 and 100. The summary then ends with a count, such as
`; 2,472 repeats skipped`. Skipped lines aren't among its samples, and don't change the exit code.

**Values aren't compared.** The first line for a position supplies its value, even if a repeat differs.

A repeat has to be well formed, with its line feed, and counts in line numbers. A line that steps
back further is refused. So is one that steps back into a gap or before the first sample, since it
repeats nothing, and skipping it would lose a sample. To tell those apart, the gaps in the last N
positions are kept in memory.

## Files and pipes
- **Copy a file that's still growing first.** If the recording is a regular file, and its size or
  modification time changes before the last filter ends, the run fails. A change that keeps both size
  and time can't be seen, and nor can one behind a pipe. Renaming another file over it does no harm.
- **A recording that's cut short can't always be noticed.** A last line with no line feed is refused,
  unless it's blank or a comment. A recording with no samples is refused too, even if it has blank
  lines or comments. But a cut exactly between two lines can't be seen. So if a command that pipes the
  recording in fails there, after its first sample, that looks like the end, and the result is saved.
- **Check `--out` when you pipe the recording in.** The result never replaces the file that the
  recording is read from, or that the list is printed to. But a file that comes through a pipe, as
  from `cat`, can't be recognized, and would be replaced.
- **The limit on open files can slow a run down.** Each running filter takes five open files. If the
  hard limit (`ulimit -Hn`) has no room for `--jobs` filters, fewer run at once, with the same result.
  A limit of 1024 has room for about 200.

## What's proved
These hold for any recording, any lengths, and any order in which filters finish, provided that the
recording doesn't change while it's read. They say what the program gives if it succeeds. That it does
succeed is only tested. So are passing most options on, moving samples between the steps below, saving
the result and printing the list.

Below, a filter's *run* is one process, for a try or a check run. A *piece* is one stretch's share of
the result.

- **The whole recording is read, and nothing else,** wherever a read happens to end. Each position gets
  the value on its first line, and never a repeat's. No line steps back further than `--repeats`
  allows. No value is taken from a line that has no line feed (src/source.stet, src/recording.stet,
  src/recent.stet).
- **The result is never empty** (src/pipeline.stet).
- **No stretch reaches across a gap,** even with its run-up, overlap or look-ahead (src/stretches.stet).
- **Lengths are as you asked.** Only a gap or an end of the recording can shorten a stretch, its
  overlap, its look-ahead or its longest run-up. With `--mirror`, nothing shortens the last two. The
  longest run-up is never above a `--max-run-up` that you gave (src/stretches.stet, src/main.stet).
- **The samples for a run all come from one part,** each in its right place. With `--mirror`, they
  include that part's mirror images. The same goes for a check run, which has half the run-up
  (src/mirror.stet, src/source.stet, src/pipeline.stet).
- **Every sample has one output, at the same position.** The pieces have each recorded position once,
  in order, and no others (src/pipeline.stet). A value is followed in four steps:
  1. A run's samples are those that were read at its positions, on a rerun too (src/source.stet).
  2. They become the filter's input lines in order, and its output lines are read in order
     (src/filter.stet).
  3. A piece has one run's outputs for the piece's own positions (src/stitcher.stet).
  4. Its text has each value beside its position (src/result_text.stet).
- **Wherever two pieces touch, their seam is accepted or flagged.** It's accepted only if
  their two runs agree within the tolerance all through the overlap. It's flagged only if they don't,
  and the later one had its longest run-up (src/verdicts.stet, src/stitcher.stet, src/pipeline.stet).
- **With `--mirror`, every start is accepted or flagged.** It's accepted only if its run agrees
  with its check run within the tolerance, over the first `--overlap` samples or all of a shorter part.
  It's flagged only if they don't, at the full `--max-run-up` (src/stretches.stet, src/stitcher.stet,
  src/pipeline.stet).
- **A flat try is accepted only with the longest run-up,** at a seam or a start (src/verdicts.stet,
  src/stitcher.stet).
- **Every gap and every unsettled seam or start has its line** for the list, and there are no other
  lines. A gap's line gives just the positions that are missing (src/report.stet, src/pipeline.stet).

For seams and starts, what's proved is that two runs agree, and not that the filter has settled.

## What's checked on every run
- A filter prints exactly one integer for each sample, and exits with 0.
- No filter is given more than its stretch's longest run-up.
- A stretch with a seam starts where the last piece ended, and there's an overlap to compare.
- A recording that's a regular file has the same size and time at the end as at the start
  (test/changing.sh).
- No stretch is left undecided at the end. The proof that no sample is left out relies on this.

## What's only tested
The tests in src/end_to_end/ run the whole program on a simulated machine, and the scripts in test/
run it with real filters. `stet prove` checks the proofs, and `stet test --scripts` runs both kinds of
test.

- The other options are passed on, samples get to the workers and through the filter's pipes, the
  pieces are saved, the list is printed, and the exit code is right. For these, the whole program is
  compared with a plain model on generated recordings, both in one read and in many (src/model.tests,
  src/end_to_end/against_model.tests). Real filters are compared with an uncut run (test/run.sh), also
  with reruns on a large recording (test/reruns.sh), and with `--mirror` (test/mirror.sh,
  test/mirror_large.sh).
- The difference that's listed is the last try's largest (test/seams.sh). Starts run in parallel within
  `--jobs`, and the run fails if a start's try or its check run does (src/end_to_end/jobs.tests,
  src/end_to_end/filters.tests).
- The run-up starts and ends where the options or their defaults say, and doubles after each try
  that disagrees (test/run_ups.sh). After a flat one that agrees, it goes straight to the longest.
  Where that covers the warm-up, filters that print 0 meanwhile are compared with an uncut run
  (test/flat.sh, src/end_to_end/seams_and_starts.tests).
- Repeats change nothing in what's fed, the result, the list or the exit code, and the summary counts
  them. That's compared with the same recording without them, wherever a read ends
  (src/end_to_end/repeats.tests), and tried on day files (test/repeats.sh).
- The recording's first bad line is the one that's reported, with its number, wherever a read ends
  (src/end_to_end/bad_recordings.tests, test/bad_lines.sh).
- The result and the exit code don't depend on `--jobs` or on timing, if the filter always gives the
  same answers. That includes runs with several things wrong at once (test/jobs.sh), a filter that
  fails or hangs on a rerun which turns out not to be needed (src/end_to_end/jobs.tests), and one whose
  helpers end just after it does (test/helpers.sh). Nor do they depend on how many filters the limit on
  open files has room for (test/open_files.sh).
- The result never replaces the recording or the list, unless the recording comes through a pipe
  (test/replacing.sh).
- A failure, a signal or a power loss leaves no partial result, and no filter running
  (src/end_to_end/saving.tests, test/stopping.sh, test/failing_filters.sh).
- The examples under "Try it" and "Mirroring" print what's shown (test/example.sh).
