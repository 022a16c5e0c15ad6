# Reviews

Bugs 1, 2, 4, 6 and 7 below have been fixed, and a frozen logger is now found. README.md gives the
other findings as limits.

## 2027-01-09, at 5d4d946

I ran the built program on a terminal, with logs from a simulator of my own. I tried stops, gaps,
spikes, dead and silent scales, readings from 1 s to 5 min apart, and a clock that goes back. I
replaced and cut the log while it was open, and read it through a link and a pipe. With good scales
and readings up to a minute apart, a shift's tons were within 1 t of the truth. 600 random yards with
wild logs gave no panic or hang. Page 4 took a second or less on 90 days' log, and on 61 belts.

Below, the yard is examples/yard.txt, and the demo's log is what `--demo-log` prints. "The ticket's
day" is the yard and flows of TICKET.md's cases, with 1% noise.

### Bugs, worst first

**1. The screen doesn't follow a clock that's put back, if one scale doesn't log again.**
- Input: in the demo's log, date the lines before 08:00:00 `2027-01-05`, and delete S4's lines from
  08:00:00 on. So the clock was a day ahead, and S4 didn't come back when it was put right.
- Right: 2027-01-04 09:00:00, with alerts that the clock went back and that S4 is silent. NOTES.md
  says "the screen follows after two readings, and there's an alert". It does with S4's lines left in.
- Seen: "2027-01-05 07:59:50 latest", with the old figures and no alert at all. It happens while the
  log is followed too, with a clock put back by an hour. After the timeout it then says "Nothing new
  in the log", though five scales are logging.
- One stray line does the same. Put `2027-01-05 08:00:00,S9,10` in the middle of the demo's log. The
  screen goes to that time, every figure is unknown, and all six good scales are called silent. With
  `S1` in place of `S9`, it rightly stays at 09:00:00.

**2. A corrected log that replaces the open one is ignored, if it's the same length.**
- Input: in the demo's log, change each of S1's three-digit readings from 07:00:00 to 07:59:50 to
  `999.9`, and open that. Then move the true log into its place, and add a line for 09:00:10.
- Right: what a fresh start on that file shows, which for early is "rubble 503 t + 21 min unknown" and
  "spoil 53 t + 21 min unknown". README.md says that page 4 goes by what had been logged, and a log
  that's replaced is meant to be read from its start.
- Seen: the clock moves on to 09:00:10, but page 4 keeps "rubble 665 t + 51 min unknown" and "spoil
  301 t + 52 min unknown", from readings that are no longer in the file. Nothing warns of it.

**3. A target can make the example's page 4 too long for 80 by 24.**
- Input: the ticket's day, to 14:00:00. S3 is silent from 07:00. S5 reads 12% high from 07:00, and 0
  from 10:00. The log ends with a line `junk`, which makes a third alert.
- Right: it fits. The ticket says "With targets, its page still fits 80 columns by 24 rows", and the
  same log does fit without targets.
- Seen: three rows such as "S2 set aside 240 min, compromise 180 min" wrap, the row of keys stays, and
  the page has to be scrolled for its last row. If S1 and S4 were also silent for a while, all of S6's
  row is out of sight.

### For the owner to decide

Each of these follows a stated rule or limit, but could mislead. All are on the ticket's day.
- **A logger that freezes sells tons that were never made.** The yard stands from 10:00, and the
  logger goes on writing each scale's last value with new times. Early shows 1439 t where about 715 t
  were sold, with no alert, and five scales "agree". Should all of them freezing at once be an alert?
- **A shift that ends while the logger is off is never measured against its whole target.** With no
  log from 18:00 to 06:30, late can only be seen as at 18:00, with 720 t and "target 1200 t, 120 t
  ahead". It may have ended up to 480 t behind, and no key shows that.
- **A dead unchecked scale leaves no warning on page 4.** S1 reads 0 from 07:00 to 13:00. At 15:00,
  early has "ran without feed 360 min" and "spoil -1040 t" beside 1433 t sold, and names no scale.
- **A little noise on standing belts ends a stop.** In a stop from 08:00 to 11:00, S5 and S6 read
  2.5 t/h once, at 08:10. At 11:05, five good scales are named, and saleable shows 122 t/h for about
  177. With noise of 1 t/h on every scale, that stop shows as 28 min stood and 150 without feed.
- **Belts that are run empty and then switched off never count as standing.** All that time is "ran
  without feed", as a night would be after an orderly shutdown.
- **A spike in the last reading of a ten minutes is counted.** S5 reads 9999 at 08:09:50. The screen
  sets it aside, but early ends 14 t too high and names no scale. Ten seconds either way, it's left out.
- **A log that's started afresh takes the earlier tons with it.** They become unknown time, so if the
  logger begins a new file each midnight, no night shift is ever complete.

## 2027-01-09, second review, at 00d6e24

The code is as it was, so the bugs above are still open. I looked elsewhere, again with the built
program on a terminal and a simulator of my own: swelling, long belts, short pauses in the feed, scales
that log at different rates, and scales that fail together. I set 300 random yards with good scales
against their true flows, and gave 400 a bad scale. Their shifts' saleable was within 1% and 1 t with
good scales, where it was all known, and none showed a false swelling. Sudden clogs from 25% to 32%,
90% and 100% showed within three minutes. Clogs also showed with a scale silent, and after a stop.
Page 4 of a growing log with late lines matched a fresh start. I found no fault with a two-week stop,
extreme timeouts, tiny windows, escape codes in the log, or a log that's deleted or holds its lines
twice.

"The ticket's day" is as above, to 15:00:00. Bugs 4 and 6 have the ticket's own ±0.5% for noise.

### Bugs, worst first

**4. Beyond an unweighed belt of over ten minutes, a dead scale "agrees with the others".**
- Input: the ticket's day, with `through` taking `11m` and early's target at 1400. S5 reads 0 from
  10:00:00.
- Right: "S5 or S6 is far off, so they're set aside", 180 t/h saleable, and 1401 t for early. S2, S3
  and S4 show 180 t/h going onto `through` for hours, and only 63 leave it. Rule 5 says that a bad
  scale is still found, and README.md has no such limit. It is found if the belt takes `600s`.
- Seen: from 10:15 on there's no alert, and saleable is 75.3 t/h by 10:30. At 15:00, page 3 has "S5 on
  coarse 0.0 3.9 ✓✓✓✓✓✓ agrees with the others". Early has 1002 t with no unknown time, "398 t behind",
  and 577 t of spoil for 160. It's the same from `601s` up, and with S6 dead. If S5 reads 50% high,
  the screen sells 220 t/h from a feed of 200.

**5. One scale that logs more slowly than the rest can hide a stop, and get every scale blamed.**
- Input: this yard, with a feed of 200 t/h from 06:00:00, 10% steel and 1% noise. S1 and S3 log every
  10 s, and S2 on each minute. The belts stand loaded from 08:00:05 to 08:30:05. The log ends at 09:00.

      feed rubble
      junction crusher sieve
      product gravel
      waste scrap
      belt infeed  from rubble  to crusher takes 20s scale S1
      belt steel   from crusher to scrap   takes 5s  scale S2
      belt crushed from crusher to sieve   takes 20s
      belt sold    from sieve   to gravel  takes 30s scale S3
      shift early 06:00

- Right: "stood 30 min, 1 stop" and no scale named, by rule 5. S1 and S3 are 40 s apart and read every
  10 s, so README.md's limit on stops doesn't apply. That's what it shows with S2 every 10 s, and with
  no scale on `steel` at all.
- Seen: "S1 or S2 or S3 is off" from 08:01, and "far off, so they're set aside" from 08:08 to 08:10
  and again at 08:32. Page 4 has "stood 20 min, 0 stops", 11 minutes of saleable unknown, and all three
  scales set aside for 10 min. Stops at three other seconds of the minute did the same. One slow scale
  did no harm in the example yard.

**6. With readings 30 s apart, a pause of a few seconds in the feed gets good scales set aside.**
- Input: the ticket's day, logged every 30 s. The feed is 0 for the 10 s from 08:02:12.
- Right: no scale named, by rule 5. At 30 s, README.md's limits allow only a rare "jumpy", or "off"
  in the log's first minutes or with a very thin belt or an unweighed loop.
- Seen: "✗ S2 on lumps reads 5% high, and is set aside" from 08:06 to 08:12, and "S2 set aside 10 min"
  on page 4. With 20 s from 08:02:18, it's "S5 or S6 is off", and road-base has 11 min unknown. It isn't
  rare: of 30 pauses of 5, 10 or 20 s, spread between two readings, 15 got good scales named. With
  readings a minute apart, 29 of 50 pauses of 5 to 45 s raised an alert. At 10 or 20 s apart, none did.

**7. A scale that's on no belt brings wrong advice about the timeout.**
- Input: the ticket's day, with a weighbridge's lines such as `2027-01-04 09:00:00,bridge,20` at 09:00,
  11:00 and 14:00.
- Right: only "In the log, but on no belt: bridge". All the yard's scales log every 10 s.
- Seen: also "Readings come over 90s apart. If that's usual, give the yard a longer timeout". Doing
  as it says would hide a silent scale for hours.

### For the owner to decide

These follow a stated rule or limit, or could fairly be wanted. All are on the ticket's day.
- **When several scales die together, the good one is blamed and the dead ones are believed.** S3 to
  S6 read 0 from 10:00, as if they shared a supply. The only alert at 15:00 is "S2 on lumps reads 180
  t/h high", and early has 713 t and just 11 min unknown, for 1433 t. If S2 dies too, it's a stop.
- **A bad return scale shows as a swelling.** S4 reads double from 08:00. At 08:12 the screen says "36%
  ▲ SWELLING from 25%", beside "S3 or S4 is off". Should a compromise be able to show a swelling?
- **A small fault on a product's scale adds up over a shift.** With S5 4% high all day, though it's
  meant to be within 1%, early has 1462 t for 1433 and no scale is named. S6 at 10% high is set aside
  for only 190 of the 480 minutes, and early has 1456 t.
- **Filling a gap at the end of the log looks like a clock going back.** Move the lines from 12:01 to
  12:29:50 to the end. The screen goes to "12:29:50 latest", with that alert, until there's a newer
  reading. In a finished log there never is.
- **Without a stated share, a clog that comes while the logger is off isn't shown.** With no log from
  08:00 to 09:00, a rise from 25% to 45% is just "45% of its load" at 09:10.
- **Long names push "unchecked" and the readings off page 1.** At 80 columns, a belt called
  `hopper-discharge-conveyor` and a junction called `secondary-impact-crusher` leave only "S…" and
  "d…" of that column. Page 3 still has them.
