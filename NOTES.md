# Notes

## Rules that must always hold
1. What arrives at a junction is what leaves it, once each belt's travel time is allowed for.
   Standing isn't travel time, and what stood on the belts is neither lost nor counted twice.
2. Material that goes around again is never counted twice as production.
3. A belt whose flow can't be worked out from the working scales shows as unknown, never as a guess.
4. A scale that's been set aside has no say in the figures, and I'm told about it.
5. I'm not sent to mend a good scale just because the yard started, stopped or surged, whether
   loaded or empty, or because the feed paused or started. Nor am I sent to mend a good scale in
   place of a bad one, and a bad scale is still found. All this holds within README.md's limits,
   under "When the yard stops", "When the feed changes" and "When scales go wrong".
6. A half-written or unreadable line of the log never becomes a reading.
7. The log is CSV lines of time, scale and tons per hour.
8. Junctions store nothing, so a surge bin that's filling looks like scales that disagree.
9. A loop with no working scale isn't assumed steady. So an unweighed belt after it is unknown even
   if the feed is weighed or the yard is standing, and the scales on its two sides are checked
   against each other but not adjusted to match.
10. A change in the feed alone never shows a loop as swelling, with or without a usual share, and a
    real swelling is still shown.
11. One line's stop never changes another line's flows, or gets its scales blamed.
12. Every ton is counted in exactly one shift: however I divide the day, the shifts' tons add up to
    the same, before rounding.
13. Time whose flow is unknown is always shown as unknown, never filled in or passed off as nothing
    made.
14. A target changes no other figure or alert, on any page.
15. A log that's being followed shows the figures that a fresh start on it would, within README.md's
    limits under "Following the log".
16. A scale that's on no belt changes no time, figure or other alert.

## Other rules
- Figures are averages over five minutes, or over as little as one if that makes more of them known.
- They end a little before the latest reading if a belt is deduced from scales further on. Once
  such a line has stood for a minute, they cover just the stop until they can cover more.
- Every line's figures cover the same minutes. So one line's stop can change which minutes are
  averaged, as above, but never what another line carried in them.
- Product counts from when it's loaded onto its last belt. Its total can be known when the split
  isn't.
- Each figure is rounded by itself, so the parts of a sum can seem to be out in the last digit.
- A flow that works out below zero is shown as it is, with an alert if it's still below -2 t/h
  after allowing for when the loads jumped between readings. README.md has that rule.
- Scales are judged on their line's last ten minutes of running, so a fault or a repair takes some
  minutes to show, and a verdict outlasts a stop. The marks on page 3 count running time too.
  Silence goes by the clock.
- A scale is set aside if it's silent, if it disagrees with the others by 3.5 standard deviations, or
  if it's stuck: at one reading above 2 t/h for ten minutes while the others' readings keep
  going up and down by enough to move its last digit twice, or their belts are running empty.
- A frozen line's scales are stuck too. README.md has that rule, and its ten minutes go by the clock.
- For stuck and jumpy scales, "the others" include other lines' scales, each in its own running
  time. One of those that has read zero counts only for a scale that's alone on its line.
- A scale is also set aside if it reads above 2 t/h for most of the last ten minutes of its line's
  stop, out of five readings or more.
- Suspects are far off if each would have to be out by 20% of what it should read. For less, they're
  set aside only if the whole yard's saleable and every loop's share can be worked out without them.
  So if one of those is unknown anyway, they stay in use.
- While the flows change by over a fifth, or dip, a disagreement in the clearest two and a half
  minutes of the ten is enough.
- A jumpy scale is reported, and counts for less. Its readings have to go up and down by turns. If
  no more than four of them dip, and another scale of its line has up to four dips too, that's the
  feed pausing.
- A return belt is the one that closes a loop. A loop's share is of all that enters its junction.
- If fresh material joins a loop at several junctions, the loop starts at the one that's furthest
  from its way out to a product. In a tie, that's the one that the description names first.
- A loop is swelling if the share that it would settle at, going by how its junctions divide their
  loads now, is 4 points above usual. That's the share that the description states, or else the
  hour's median. The rise also has to be more than the loads' jumps between readings could explain.
  An idle loop is never shown as swelling.
- That's judged on five minutes of running, or on as much more as covers four minutes of full load,
  so a swelling outlasts a pause. If that's over ten minutes, the last five have to show it too.
- Against a stated share, each junction of the loop has to have had two minutes of its load. Feeds
  that join further on, and unknown belts, count for nothing unless the hour's median shows a rise
  too.
- "From 25%" is the stated share, or else the hour's median of the share that's shown, to a whole
  percent. Just after the feed starts, a swelling loop's share can be below it.
- While a line stands, the diagram still shows the load that's on each belt.
- With several loops, the top of the screen shows a swelling one, or else the largest. Page 2 has
  all.
- A log line is skipped and reported if it reads below -5 or above 50,000 t/h, or is dated more than
  two days ahead of the computer's clock, or names no scale, or its time or tons have a lone quote.
- "Nothing new in the log" is shown once the latest time hasn't moved for the timeout, even if lines
  are still being added.
- Of a scale's readings in the same second, only the last one written counts.
- "Latest" is the time that the logger has got to. If its clock goes back, the screen follows after
  two readings, and there's an alert until the clock has caught up. Until then a scale that hasn't
  logged again is silent, even at times for which it has readings from before.
- Looking back uses only what had been logged by then, and skips times when nothing was logged.

## Shifts
- A shift starts daily at its time on the screen's clock, and lasts until the next starts. With none
  in the description, there's one, "day", from 00:00. No two have the same name or time.
- Page 4 has the shift of the moment that's shown, up to where the figures end, and the one before.
  The very moment of a change shows the shift that's ending.
- Tons are the balanced flows, counted when they're loaded onto their belt. A scale has no say for
  the time that it was set aside, and counts for the time that it was good.
- Each figure has its own unknown minutes, rounded up. If none of it is known, it's "unknown".
- A line has run without feed if it wasn't standing, and each of its belts from a feed was known to
  carry 2 t/h or less. Time with no readings is neither that nor standing.
- A stop across a change of shift gives each shift its own minutes, and counts only where it began.
- Page 4 depends only on what had been logged by the moment that's shown. Once every line has run
  for half an hour past a shift's end, later readings don't change that shift.
- The tiles at the top make way for page 4 when it needs their room.
- Just after a change, the figures may not have reached the new shift. It's then "unknown", and the
  one before says how far it goes.
- A product is known if it's all that's left of its line's known total. If one line's part of a
  figure is unknown, the whole figure is unknown for that time.
- A silent scale counts as set aside, but not before the log begins or while no scale is logging.
  Its minutes are to the nearest, and at least 1.
- A stop whose beginning wasn't logged counts where it's first seen, if the line was last seen
  loaded. So a gap doesn't make one stop two, and a log that begins in a stop has just its minutes.

## Targets
- A shift may have a target for saleable, in whole tons from 1 to 999999, in digits.
- What's due is the target spread evenly over the shift, up to where the figures end. That holds too
  just after a change, while they haven't reached the old shift's end. Lost time doesn't lower it.
- The difference is taken before rounding, and rounded as the tons are. If that's 0, it's "on target".
- If some of a shift's saleable is unknown, the line gives the worst that it could be: "up to N t
  behind", "at least on target" or "at least N t ahead". If none of it is known, it's "unknown".
- Behind is on red and ahead is in green. "Up to … behind" has no color, since it may not be behind.
- The tiles make way for a target's line as for any other. If page 4 is then just one row short, so
  does the row of keys at the bottom.
