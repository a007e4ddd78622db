# Reviews

## 2027-01-08, at 4509ff4

Two bugs, both in what the game tells the player. Neither loses anything that's saved.

### Bugs, worst first

**1. The report calls a climb of hundreds of meters "Circled in vain".**
- Input: open `?crossing=sound&day=1`, begin and press Space. After 37.5 seconds, at 27 m, the air
  starts to lift the hawk. Hold → and ↓ from then until the flight ends.
- Right answer: the report lists a climb. The hawk rose from 27 m to 721 m without a flap, and
  README.md says that a spell of circling is a climb "if the air gave 15 m or more".
- It did: list no climb. It says "2:31 Circled in vain, 75 m from a core", and on the next line
  "7:54 Left land at 716 m, needing 328 m".
- It's easy to meet, by holding a turn until the height that it won has gone again. On day 14, turning
  after 21 seconds, the chart shows two long gold climbs, the higher to 657 m, and the report has only
  "Circled in vain, 62 m from a core" for both. On the rules alone, a flight like that one, given up
  after its first climb of 425 m was lost, reads "Circled with no good lift nearby".

**2. For about 480 m past the Skerry's island, a hawk that's too low at sea isn't told to turn back.**
- Input: in a migration, start a morning on the island's crag on day 101, press Space three times and
  never steer. It leaves the island at 73 m, needing 350 m, with 9 flaps left.
- Right answer: "Turn back" from the shore on. That's step 2 of "Too low at sea" in README.md, which
  counts the island as land behind, and makes no exception for the water near it.
- It did: say "Glide to hawks with gold trails", and then "You're low! Flap, find lift, or fly into a
  crag to roost". It said "Turn back" only at 18 m, three seconds before it came down.
- With no flaps left it can come too late. On the rules alone, a hawk that glides straight out from
  (0, 7130) at 70, 90 or 110 m could turn back for the first 270 m or more. It's never told to, and
  the first advice about the sea that it gets is "Land is out of reach".
- A test has a hawk that *arrives* beside the island told to find lift, so that much is meant. If
  it's meant for one that's leaving too, README.md is what's wrong.

### For the owner to decide

Each of these was seen, and README.md allows it.
- **A second tab can replace a live fifth day without asking.** Pause on day 5, and open the page in
  another tab. It says "Winter came", and "Begin" replaces the migration at once. On the other days
  it asks first.
- **A double click on "Fly on" ends the wait,** since the second click presses the sky. A hawk at
  20 m with no flaps came down seconds later, and lost the day. A double tap ends the wait too.
- **A single crossing shows a migration's air in advance.** Once across the Sound on day 100, press
  "Crossings", begin the Narrows and give up. That's the replay of the Narrows on day 100, where
  "Continue" and "Fly on" then go. It covers as much of the day as the player sat through.
- **With the browser's storage full, a reload takes back a lost day.** "Roost here", giving up and
  reloading led back to "Day 1 of 5, across the Sound", with day 101's air already shown. The notice
  that it can't save also covers the feathers at 320 by 450, until it's dismissed.
- **A damaged save is dropped without a word.** With the kept text cut short, the title has no
  "Continue" and no best migration. The text is set aside as "migration.unread" at the next save.

### Tried, and found right

- In Chromium, in real time: held Space and Enter on the flap button and in a report, Space after
  clicking Mute or Pause, double taps on "Continue" and "Give up", leaving the page and coming Back,
  days from -5 to 2^63 - 1 and unreadable ones, and the last report in the two smallest windows.
- A whole hour on the roost, with the frames hurried, and then its replay. The frame rate held.
- A migration's columns on all three crossings, on every day from 1 to 9999. No foot's rim is wet at
  any of 96 points.
- 40 migrations, of 249 flights, by a pilot that sometimes steers and flaps at random. The proved
  rules about flaps, flying on, the hidden air and the advice's words held, no air was flown twice,
  and every save read back the same.
- Days 1 to 40 can each be crossed from all three first roosts, the Narrows' cape and the island.

## 2027-01-08, at ea26a15

A second look at the same code, where the review above didn't go. One more bug, again in the report.
The two above are still open. Seconds are the player's, and times such as 5:20 are the hawk's.

### Bug

**3. The report says that a hawk "Circled" when it only corrected its course.**
- Input: open `?crossing=sound&day=1`, begin and press Space. Tap →, ←, ← and →, each for a quarter
  of a second, with two seconds before each. Then touch nothing until the hawk comes down.
- Right answer: no circling is listed. Each tap turns the hawk by about 20 degrees, and the next one
  undoes or mirrors it. README.md has these lines for "a spell of circling".
- It did: list "0:12 Circled with no good lift nearby", and drop the "Flew past a core" that the same
  flight has at 0:45 without the taps.
- Keep tapping like that for the whole flight, and the replay shows a nearly straight track through
  three patches of lift. The report has no "Flew past a core" at all, where the untouched flight has
  four. It says "Circled in vain, 231 m from a core" and "Circled with no good lift nearby" instead,
  so a player who never turned for the lift is told the opposite.
- It happens on a flight that gets across, too. On that day, press Space, wait 37.5 seconds, hold →
  and ↓ for 35.75, and then tap as above to the far shore. The report has "Circled with no good lift
  nearby" at 5:20 and at 8:32, both over the open sea. On the rules alone, that glide's heading stays
  between 34 degrees left and 10 right. The exact lines depend on the timing, and this run had four
  frames a second.
- This isn't bug 1, where the hawk really does circle.

### For the owner to decide

Each of these was seen on the page, and README.md doesn't rule it out.
- **A morning on the island's crag has no flock to read.** The sky is empty, while the advice says
  "Hawks with gold trails are climbing. Pick some out". On the rules alone, for days 100 to 111, the
  first climbing hawk comes in sight between 4:42 and 6:15, or at 13:47 on day 105. Nothing says to
  wait, and the wait counts in the score.
- **"Turn back" doesn't say that the way back takes flaps,** and stays up once the hawk has turned.
  Start a morning on the Sound's cape crag on day 101, press Space, and turn hard for the land at 53 m.
  It reads "Turn back" until the hawk is in the sea, with 11 flaps left. Four of them reach the land.
- **The advice ignores nightfall.** In a migration on day 102, a hawk that took off at 50:00 was told
  "You have the height. Make for the lighthouse" with 3:29 of light and 4.5 km to go, which takes about
  5:00. Night fell at sea and the day was lost. "Fly on" is also the highlighted button with 0:10 left.
- **Advice about the sea comes late just after lift.** Fly on to the Narrows on day 145 at 9:30, at
  240 m with no flaps, and never steer. For its first 170 m at sea it's told "Glide to hawks with gold
  trails". "Turn back" still came in time there, unlike in bug 2.
- **Some presses do nothing:** Pause under a second finger while the first is steering, Space while
  Shift is down, and the M key on a Russian layout.

### Tried, and found right

- 780 random steps over two tabs of the built page, with reloads, from kept migrations on days 1, 2
  and 5. Each press spent one flap, no flap or light came back within a day but at a roost, no
  migration went backward, the advice kept its proved rules, and the tabs never both flew.
- The ticket's shift and weakening, worked out afresh from each column's lean, for 707 late columns
  on days 100 to 105.
- Letting go of the mouse over a button or outside the window, a browser that refuses storage
  altogether, and the replay's slider by keyboard. Over 25 flights in one tab, the heap grew by 1 MB.
- The panels in flight at 2560 by 320, 320 by 2000 and 3840 by 2160, and the question before
  replacing a migration in the two smallest windows. At 20 sizes, "Replace it" is never where "Begin"
  was, and "Give up" is never where Pause was.
