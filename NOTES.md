# Notes

## Open questions
- The spec gives no format for the scales' log. This reads CSV lines of time, scale and tons per
  hour. A logger that writes running totals, or a column for each scale, would need another reader.
- Does any junction store material, as a surge bin does? This assumes that none does, so a bin that's
  filling looks like scales that disagree.

## Rules that must always hold
1. What arrives at a junction is what leaves it, once each belt's travel time is allowed for.
2. Material that goes around again is never counted twice as production.
3. A belt whose flow can't be worked out from the working scales shows as unknown, never as a guess.
4. A scale that's been set aside has no say in the figures, and I'm told about it.
5. I'm not sent to mend a good scale just because the yard started, stopped or surged.
6. A damaged or half-written line of the log never becomes a reading.
