# Reviews

## 2027-01-09, at 5d4d946

I ran the built program on a terminal, with logs from a simulator of my own. I tried stops, gaps,
spikes, dead and silent scales, readings from 1 s to 5 min apart, and a clock that goes back. I
replaced and cut the log while it was open, and read it through a link and a pipe. With good scales
and readings up to a minute apart, a shift's tons were within 1 t of the truth. 600 random yards with
wild logs gave no panic or hang. Page 4 took a second or less on 90 days' log, and on 61 belts.

Below, the yard is examples/yard.txt, and the demo's log is what `--demo-log` prints. "The ticket's
day" is the yard and flows of TICKET.md's cases, with 1% noise.

### Bugs, worst first

**1. The screen doesn't follow a clock that's put back, if one scale doesn't log again.**
- Input: in the demo's log, date the lines before 08:00:00 `2027-01-05`, and delete S4's lines from
  08:00:00 on. So the clock was a day ahead, and S4 didn't come back when it was put right.
- Right: 2027-01-04 09:00:00, with alerts that the clock went back and that S4 is silent. NOTES.md
  says "the screen follows after two readings, and there's an alert". It does with S4's lines left in.
- Seen: "2027-01-05 07:59:50 latest", with the old figures and no alert at all. It happens while the
  log is followed too, with a clock put back by an hour. After the timeout it then says "Nothing new
  in the log", though five scales are logging.
- One stray line does the same. Put `2027-01-05 08:00:00,S9,10` in the middle of the demo's log. The
  screen goes to that time, every figure is unknown, and all six good scales are called silent. With
  `S1` in place of `S9`, it rightly stays at 09:00:00.

**2. A corrected log that replaces the open one is ignored, if it's the same length.**
- Input: in the demo's log, change each of S1's three-digit readings from 07:00:00 to 07:59:50 to
  `999.9`, and open that. Then move the true log into its place, and add a line for 09:00:10.
- Right: what a fresh start on that file shows, which for early is "rubble 503 t + 21 min unknown" and
  "spoil 53 t + 21 min unknown". README.md says that page 4 goes by what had been logged, and a log
  that's replaced is meant to be read from its start.
- Seen: the clock moves on to 09:00:10, but page 4 keeps "rubble 665 t + 51 min unknown" and "spoil
  301 t + 52 min unknown", from readings that are no longer in the file. Nothing warns of it.

**3. A target can make the example's page 4 too long for 80 by 24.**
- Input: the ticket's day, to 14:00:00. S3 is silent from 07:00. S5 reads 12% high from 07:00, and 0
  from 10:00. The log ends with a line `junk`, which makes a third alert.
- Right: it fits. The ticket says "With targets, its page still fits 80 columns by 24 rows", and the
  same log does fit without targets.
- Seen: three rows such as "S2 set aside 240 min, compromise 180 min" wrap, the row of keys stays, and
  the page has to be scrolled for its last row. If S1 and S4 were also silent for a while, all of S6's
  row is out of sight.

### For the owner to decide

Each of these follows a stated rule or limit, but could mislead. All are on the ticket's day.
- **A logger that freezes sells tons that were never made.** The yard stands from 10:00, and the
  logger goes on writing each scale's last value with new times. Early shows 1439 t where about 715 t
  were sold, with no alert, and five scales "agree". Should all of them freezing at once be an alert?
- **A shift that ends while the logger is off is never measured against its whole target.** With no
  log from 18:00 to 06:30, late can only be seen as at 18:00, with 720 t and "target 1200 t, 120 t
  ahead". It may have ended up to 480 t behind, and no key shows that.
- **A dead unchecked scale leaves no warning on page 4.** S1 reads 0 from 07:00 to 13:00. At 15:00,
  early has "ran without feed 360 min" and "spoil -1040 t" beside 1433 t sold, and names no scale.
- **A little noise on standing belts ends a stop.** In a stop from 08:00 to 11:00, S5 and S6 read
  2.5 t/h once, at 08:10. At 11:05, five good scales are named, and saleable shows 122 t/h for about
  177. With noise of 1 t/h on every scale, that stop shows as 28 min stood and 150 without feed.
- **Belts that are run empty and then switched off never count as standing.** All that time is "ran
  without feed", as a night would be after an orderly shutdown.
- **A spike in the last reading of a ten minutes is counted.** S5 reads 9999 at 08:09:50. The screen
  sets it aside, but early ends 14 t too high and names no scale. Ten seconds either way, it's left out.
- **A log that's started afresh takes the earlier tons with it.** They become unknown time, so if the
  logger begins a new file each midnight, no night shift is ever complete.
