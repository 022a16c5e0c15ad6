# Notes

## Open questions
- Should scales that can't be told apart be set aside for less than 20%? With S5 15% high in the
  example yard, the alert is "S5 or S6 is off", and saleable is a compromise that's up to 10% high,
  with or without pauses. Setting both aside would put it right, but make their two belts unknown.
  The 20% stays for now.
- Should swelling also be judged against more than the last hour? A sieve that clogs from 20% to 50%
  over five hours is never shown as swelling, and a sudden clog stops being shown after half an hour,
  though it's still there. A usual share in the yard's description would catch both.
- Should separate lines stand separately? If the crushing line stands loaded while another belt with
  one scale runs on, that good scale is set aside and saleable is unknown, for the whole stop. That's
  against rule 5. For now, describe such a line as a yard of its own.
- Should a scale that nothing can check be doubted when it reads zero, or gives one wild reading? In
  README.md's gravel yard, a dead S3 shows no saleable and 199 t/h of steel, with no alert. One 9999
  from the example's S1 puts infeed at 530 t/h for five minutes. Only page 3 says they're unchecked.
- When the log's clock goes back, should the new readings replace the old ones for those times? Both
  are kept, so the figures are a mix until it has caught up, with an alert. And should a scale be
  allowed a clock of its own? One that's over the timeout ahead makes all the others look silent.
- Should a scale whose reading never changes be called stuck even if it agrees with the others? With
  no noise and a feed that's exactly steady, that's against rule 5. Real scales have some noise, so
  it still is. README.md lists the other cases in which rule 5 can fail.

## Rules that must always hold
1. What arrives at a junction is what leaves it, once each belt's travel time is allowed for.
   Standing isn't travel time, and what stood on the belts is neither lost nor counted twice.
2. Material that goes around again is never counted twice as production.
3. A belt whose flow can't be worked out from the working scales shows as unknown, never as a guess.
4. A scale that's been set aside has no say in the figures, and I'm told about it.
5. I'm not sent to mend a good scale just because the yard started, stopped or surged, whether
   loaded or empty, or because the feed paused or started. A bad scale is still found.
6. A half-written or unreadable line of the log never becomes a reading.
7. The log is CSV lines of time, scale and tons per hour.
8. Junctions store nothing, so a surge bin that's filling looks like scales that disagree.
9. A loop with no working scale isn't assumed steady. So an unweighed belt after it is unknown even
   if the feed is weighed or the yard is standing, and the scales on its two sides are checked
   against each other but not adjusted to match.
10. A change in the feed alone never shows a loop as swelling, and a real swelling is still shown.

## Other rules
- Figures are averages over five minutes, or over as little as one if that makes more of them known.
- They end a little before the latest reading if a belt is deduced from scales further on. Once
  such a yard has stood for a minute, they cover just the stop until they can cover more.
- Product counts from when it's loaded onto its last belt. Its total can be known when the split
  isn't.
- Each figure is rounded by itself, so the parts of a sum can seem to be out in the last digit.
- A flow that works out below zero is shown as it is, with an alert if it's still below -2 t/h
  after allowing for when the loads jumped between readings. README.md has that rule.
- Scales are judged on the last ten minutes of running, so a fault or a repair takes some minutes to
  show, and a verdict outlasts a stop. The marks on page 3 count running time too. Silence goes by
  the clock.
- A scale is set aside if it's silent, if it disagrees with the others by 3.5 standard deviations, or
  if it's stuck: at one reading above 2 t/h for ten minutes while the others' readings keep
  going up and down by enough to move its last digit twice, or their belts are running empty.
- So is one that reads above 2 t/h for most of a stop's last ten minutes, out of five readings or
  more.
- If the fault could be in any of several scales, all are named. They stay in use unless each would
  have to be out by 20% of what it should read.
- While the flows change by over a fifth, a disagreement in the clearest two and a half minutes of
  the ten is enough.
- A jumpy scale is reported, and counts for less. Its readings have to go up and down by turns.
- A return belt is the one that closes a loop. A loop's share is of all that enters its junction.
- If fresh material joins a loop at several junctions, the loop starts at the one that's furthest
  from its way out to a product. In a tie, that's the one that the description names first.
- A loop is swelling if the share that it would settle at, going by how its junctions divide their
  loads now, is 4 points above the hour's median. The rise also has to be more than the loads' jumps
  between readings could explain. An idle loop is never shown as swelling.
- That's judged on five minutes of running, or on as much more as covers four minutes of full load,
  so a swelling outlasts a pause. If that's over ten minutes, the last five have to show it too.
- "From 25%" is the hour's median of the share that's shown. Just after the feed starts, a swelling
  loop's share can be below it.
- While the yard stands, the diagram still shows the load that's on each belt.
- With several loops, the top of the screen shows a swelling one, or else the largest. Page 2 has
  all.
- A log line is skipped and reported if it reads below -5 or above 50,000 t/h, or is dated more than
  two days ahead of the computer's clock, or names no scale, or its time or tons have a lone quote.
- "Nothing new in the log" is shown once the latest time hasn't moved for the timeout, even if lines
  are still being added.
- Of a scale's readings in the same second, only the last one written counts.
- "Latest" is the time that the logger has got to. If its clock goes back, the screen follows after
  two readings, and there's an alert until the clock has caught up.
- Looking back uses only what had been logged by then, and skips times when nothing was logged.
