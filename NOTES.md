# Notes

## Open questions about the spec
- **What does a recording look like?** The spec gives no format. Here it's text, with a position
  and an integer on each line. Positions number the samples, so any skipped number is a gap.
  Timestamps and miniSEED have to be converted first.
- **What does a filter look like?** Here it's any program that reads one integer on each line, and
  prints one for each.
- **Does "one continuous result" fill the gaps?** Here it doesn't, since no input sample is there.
- **What is written at a seam that never settled?** Here it's the result of the longest run-up,
  unblended, and the seam is listed.

## Rules that must always hold
1. Every sample that I recorded has exactly one filtered sample, at the same position.
2. A seam is accepted only when both sides agree within my tolerance. Every other seam is flagged.
3. No stretch ever reaches across a gap in my recording, and every real gap is listed.
4. A seam is flagged only after the longest run-up that I allow has been tried.
5. I get the same result however many filters run at once, and whichever finishes first.
6. A run that fails or is stopped leaves no partial result, and no filter still running.
