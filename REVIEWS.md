# Reviews

## 2027-01-08, at 4509ff4

Two bugs, both in what the game tells the player. Neither loses anything that's saved.

### Bugs, worst first

**1. The report calls a climb of hundreds of meters "Circled in vain".**
- Input: open `?crossing=sound&day=1`, begin and press Space. After 37.5 seconds, at 27 m, the air
  starts to lift the hawk. Hold → and ↓ from then until the flight ends.
- Right answer: the report lists a climb. The hawk rose from 27 m to 721 m without a flap, and
  README.md says that a spell of circling is a climb "if the air gave 15 m or more".
- It did: list no climb. It says "2:31 Circled in vain, 75 m from a core", and on the next line
  "7:54 Left land at 716 m, needing 328 m".
- It's easy to meet, by holding a turn until the height that it won has gone again. On day 14, turning
  after 21 seconds, the chart shows two long gold climbs, the higher to 657 m, and the report has only
  "Circled in vain, 62 m from a core" for both. On the rules alone, a flight like that one, given up
  after its first climb of 425 m was lost, reads "Circled with no good lift nearby".

**2. For about 480 m past the Skerry's island, a hawk that's too low at sea isn't told to turn back.**
- Input: in a migration, start a morning on the island's crag on day 101, press Space three times and
  never steer. It leaves the island at 73 m, needing 350 m, with 9 flaps left.
- Right answer: "Turn back" from the shore on. That's step 2 of "Too low at sea" in README.md, which
  counts the island as land behind, and makes no exception for the water near it.
- It did: say "Glide to hawks with gold trails", and then "You're low! Flap, find lift, or fly into a
  crag to roost". It said "Turn back" only at 18 m, three seconds before it came down.
- With no flaps left it can come too late. On the rules alone, a hawk that glides straight out from
  (0, 7130) at 70, 90 or 110 m could turn back for the first 270 m or more. It's never told to, and
  the first advice about the sea that it gets is "Land is out of reach".
- A test has a hawk that *arrives* beside the island told to find lift, so that much is meant. If
  it's meant for one that's leaving too, README.md is what's wrong.

### For the owner to decide

Each of these was seen, and README.md allows it.
- **A second tab can replace a live fifth day without asking.** Pause on day 5, and open the page in
  another tab. It says "Winter came", and "Begin" replaces the migration at once. On the other days
  it asks first.
- **A double click on "Fly on" ends the wait,** since the second click presses the sky. A hawk at
  20 m with no flaps came down seconds later, and lost the day. A double tap ends the wait too.
- **A single crossing shows a migration's air in advance.** Once across the Sound on day 100, press
  "Crossings", begin the Narrows and give up. That's the replay of the Narrows on day 100, where
  "Continue" and "Fly on" then go. It covers as much of the day as the player sat through.
- **With the browser's storage full, a reload takes back a lost day.** "Roost here", giving up and
  reloading led back to "Day 1 of 5, across the Sound", with day 101's air already shown. The notice
  that it can't save also covers the feathers at 320 by 450, until it's dismissed.
- **A damaged save is dropped without a word.** With the kept text cut short, the title has no
  "Continue" and no best migration. The text is set aside as "migration.unread" at the next save.

### Tried, and found right

- In Chromium, in real time: held Space and Enter on the flap button and in a report, Space after
  clicking Mute or Pause, double taps on "Continue" and "Give up", leaving the page and coming Back,
  days from -5 to 2^63 - 1 and unreadable ones, and the last report in the two smallest windows.
- A whole hour on the roost, with the frames hurried, and then its replay. The frame rate held.
- A migration's columns on all three crossings, on every day from 1 to 9999. No foot's rim is wet at
  any of 96 points.
- 40 migrations, of 249 flights, by a pilot that sometimes steers and flaps at random. The proved
  rules about flaps, flying on, the hidden air and the advice's words held, no air was flown twice,
  and every save read back the same.
- Days 1 to 40 can each be crossed from all three first roosts, the Narrows' cape and the island.
