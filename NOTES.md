# Notes

## Rules that must always hold
1. What arrives at a junction is what leaves it, once each belt's travel time is allowed for.
   Standing isn't travel time, and what stood on the belts is neither lost nor counted twice.
   Junctions store nothing, so a surge bin that's filling looks like scales that disagree.
2. Material that goes around again is never counted twice as production.
3. Every ton is counted in exactly one shift: however I divide the day, the shifts' tons add up to
   the same, before rounding.
4. A flow that can't be worked out from the working scales shows as unknown, and so does a shift's
   time without one. It's never guessed, filled in or passed off as nothing made.
5. A loop with no working scale isn't assumed steady. So an unweighed belt after it is unknown even
   if the feed is weighed or the yard is standing, and the scales on its two sides are checked
   against each other but not adjusted to match.
6. A scale that's been set aside has no say in the figures, and I'm told about it.
7. Ordinary running raises no false alarm, and hides no real one.
   - A change in the feed alone never shows a loop as swelling, with or without a usual share, and a
     real swelling is still shown.
   - One line's stop never changes another line's flows, or gets its scales blamed.
   - Within README.md's limits, I'm not sent to mend a good scale just because the yard started,
     stopped or surged, whether loaded or empty, or because the feed paused or started. Nor am I
     sent to mend a good scale in place of a bad one, and a bad scale is still found.
8. A half-written or unreadable line of the log never becomes a reading.
9. A log that's being followed shows the figures that a fresh start on it would, within README.md's
   limits under "Following the log".
10. A scale that's on no belt changes no time, figure or other alert.
11. A target changes no other figure or alert, on any page.

## Other rules
These are the ones that neither SPEC.md nor README.md gives.

### Figures
- Figures are averages over five minutes, or over as little as one if that makes more of them known.
- They end a little before the latest reading if a belt is deduced from scales further on. Once
  such a line has stood for a minute, they cover just the stop until they can cover more.
- So one line's stop can change which minutes are averaged on the others, but never what they
  carried in them.
- Saleable's t/h counts product from when it's loaded onto its last belt.
- Each figure is rounded by itself, so the parts of a sum can seem to be out in the last digit.
- While a line stands, the diagram still shows the load that's on each belt.

### Scales
- Scales are judged on their line's last ten minutes of running, so a fault or a repair takes some
  minutes to show, and a verdict outlasts a stop. The marks on page 3 count running time too.
  Silence, and a frozen line's ten minutes, go by the clock.
- A scale is set aside if it's silent, if it disagrees with the others by 3.5 standard deviations, or
  if it's stuck: at one reading above 2 t/h for ten minutes while the others' readings keep
  going up and down by enough to move its last digit twice, or their belts are running empty.
- For stuck and jumpy scales, "the others" include other lines' scales, each in its own running
  time. One of those that has read zero counts only for a scale that's alone on its line.
- A scale is also set aside if it reads above 2 t/h for most of the last ten minutes of its line's
  stop, out of five readings or more.
- Suspects are far off if each would have to be out by 20% of what it should read. For less, they
  stay in use if the whole yard's saleable or any loop's share is unknown anyway.
- While the flows change by over a fifth, or dip, a disagreement in the clearest two and a half
  minutes of the ten is enough.
- A jumpy scale is reported, and counts for less. Its readings have to go up and down by turns. If
  no more than four of them dip, and another scale of its line has up to four dips too, that's the
  feed pausing.

### Loops
- A return belt is the one that closes a loop. A loop's share is of all that enters its junction.
- If fresh material joins a loop at several junctions, the loop starts at the one that's furthest
  from its way out to a product. In a tie, that's the one that the description names first.
- A swelling has to be more than the loads' jumps between readings could explain. An idle loop is
  never shown as swelling.
- Swelling is judged on five minutes of running, or on as much more as covers four minutes of full
  load, so it outlasts a pause. If that's over ten minutes, the last five have to show it too.
- Against a stated share, each junction of the loop has to have had two minutes of its load. Feeds
  that join further on, and unknown belts, count for nothing unless the hour's median shows a rise
  too.
- "From 25%" is the stated share, or else the hour's median of the share that's shown, to a whole
  percent. Just after the feed starts, a swelling loop's share can be below it.
- With several loops, the top of the screen shows a swelling one, or else the largest. Page 2 has
  all.

### The log
- A log line is skipped and reported if it reads below -5 or above 50,000 t/h, or is dated more than
  two days ahead of the computer's clock, or names no scale, or its time or tons have a lone quote.
- "Nothing new in the log" is shown once the latest time hasn't moved for the timeout, even if lines
  are still being added. It isn't shown while I look back.
- Of a scale's readings in the same second, only the last one written counts.
- If the logger's clock goes back, there's an alert until it has caught up. Until then a scale that
  hasn't logged again is silent even at times for which it has readings from before.
- Looking back uses only what had been logged by then, on every page, and skips times when nothing
  was logged.

### Shifts and targets
- Each figure has its own unknown minutes, rounded up. If none of it is known, it's "unknown".
- Just after a change, the figures may not have reached the new shift. It's then "unknown", and the
  one before says how far it goes.
- A product is known if it's all that's left of its line's known total. If one line's part of a
  figure is unknown, the whole figure is unknown for that time.
- A line has run without feed if it wasn't standing, and each of its belts from a feed was known to
  carry 2 t/h or less. Time with no readings is neither that nor standing.
- A stop across a change of shift gives each shift its own minutes, and counts only where it began.
- A stop whose beginning wasn't logged counts where it's first seen, if the line was last seen
  loaded. So a gap doesn't make one stop two, and a log that begins in a stop has just its minutes.
- A silent scale counts as set aside, but not before the log begins or while no scale is logging.
  Its minutes are to the nearest, and at least 1.
- The difference from a target is taken before rounding, and rounded as the tons are.
- "Up to … behind" has no color, since the shift may not be behind.
