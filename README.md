# seamless

Runs a signal filter on overlapping stretches of a long recording, several at once, and joins the
results. Where two neighbors disagree, it reruns the later one with a longer run-up. It lists the
recording's gaps, and the seams that never settled.

## Try it

    stet build -o tmp/seamless
    awk -f examples/tremor.awk > tmp/recording
    tmp/seamless -i tmp/recording -o tmp/filtered --stretch 100000 --tolerance 1 \
        awk -f examples/highpass.awk

This prints the list on standard output, and a summary on standard error:

    gap 450000 455999
    seamless: 714,000 samples, 1 gap, 6 seams accepted (longest run-up 40000), 0 unsettled

Put `--max-run-up 20000` before `awk`, and the filter can't settle. The list then has lines such as:

    unsettled 100000 difference 3 run-up 20000

## Using it

    seamless [OPTIONS] --out RESULT FILTER [ARGUMENT...]

- **The recording** (`--in`, or standard input) has a line `POSITION VALUE` for each sample. Positions
  count samples, and have to rise. Any that are skipped are a gap. The result looks the same.
- **The filter** is any program that reads an integer on each line, and prints one for each.
- **The list** has `gap FIRST LAST` for missing positions, and `unsettled POSITION …` for a seam just
  before that position.
- **The exit code** is 0 if every seam was accepted, and 1 if the result has unsettled seams. It's 2
  for a bad option, recording or file, and 3 if the filter failed. Those two leave no partial result.

Each filter process is fed the samples below, as far as there's no gap. Only the stretch goes into
the result. The overlap is the start of the next stretch, and is where the two are compared.

    | run-up | stretch | overlap | look-ahead |

| Option | Default | Meaning |
|-|-|-|
| `--stretch` | 500000 | Samples that each process supplies |
| `--run-up` | 10000 | The first run-up. It doubles for each rerun |
| `--max-run-up` | 640000 | The longest run-up to try before a seam is flagged |
| `--overlap` | 1000 | Samples compared at each seam |
| `--tolerance` | 0 | The largest difference allowed in any of them |
| `--look-ahead` | 0 | Extra samples for a filter that uses later ones, such as a centered window |
| `--jobs` | one for each CPU | Filters that run at once |
| `--timeout` | none | The time limit for each process, such as `5m` |

Each rerun costs a whole stretch, so pass the summary's longest run-up as `--run-up` next time.
Agreement is only seen in the overlap, so make that longer than a cycle of your slowest signal.

Memory grows with `--jobs` and the lengths, and not with the recording. On four cores, three months
at 100 Hz went through `cat` in 48 s and 142 MB (slow/months.sh).

## What's proved
- Given the positions that were read, the stretches take each one exactly once, in order, and no
  run-up, overlap or look-ahead reaches a position that wasn't recorded (src/stretches.stet).
- A stretch's piece of the result starts at its position, and has one value for each of its samples
  (src/stitcher.stet).
- A seam is accepted only if the two runs that supply the result agree within the tolerance all
  through their overlap. Any other seam is marked unsettled, and only after the stretch's longest
  run-up was tried (src/seams.stet, src/stitcher.stet).

## What's checked on every run
- A filter prints exactly one integer for each sample, and exits with 0.
- A stretch with a seam starts where the last piece ended, and there's an overlap to compare.
- No stretch is left undecided at the end.

## What's only tested
- Reading and writing the text, passing the right samples to each filter and back, the list and the
  exit code. The whole program is compared with a plain model on generated recordings
  (src/model.tests), and real filters with an uncut run (test/run.sh).
- The result doesn't depend on `--jobs` or on timing, if the filter always gives the same answers.
- A failure, a signal or a power loss leaves no partial result, and no filter running.
