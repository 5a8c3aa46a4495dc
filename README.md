# The Herd as a Braid
Shows a season of reindeer collar positions as bands that split and rejoin, so that you can see when groups parted and which animals went with each. Time runs from left to right, and a band's thickness is its number of collars.

```
  ▏4 May            ▏11 May            ▏18 May            ▏25 May
─────<───────────────<──────────────────<──────────────>────────────────────────
                                        ┊  ▂▅▆▆▆▆▆▆▆▆━━━━━C 3━━━━━━━━▆▆▆▆▆▆▆▆▆▆▆
                                        ┊▂▅▀▔
        ▃▆▇▇▇▇▇▇▇▇▇▇▇▇▇▇▇▇▇▇▇▇▇▇▇▇▇▇▇▇▇▇▂▂▂▂▂▂▂▂▂▂▂▂▂▂▂▂▂▂▂▂▂▂▂▂▂▂▂▂▂▂▂▂▂▂▂▂▂▂▂▂
     ▁▃▆████████████B 22██████████████████████████████████B 14██████████████████
████████▀▔                              ┊
█████▂▂▂▂▂▂▂▂▂▂▂▂▂▂▂▂▁▁▁▁▁▁▁▁▁▁▁▁▁▁▁▁▁▁▁▁▁▁▁▁▁▁▁▁▁▁▁▁▁▁▁▂▂▂▂▂▂▂▂▂▂▂▂▂▂▂▂▂▂▂▂▂▂▂▂
███████████A 26█████████████████████A 25█████████████████████████A 26███████████
████████████████████████████████████████████████████████████████████████████████
                      ╰──╮              ┊           ╭──╯
                         ╰─────────Jievja───────────╯
                                                     ░░░ 5 silent ░░░
```

## Running it
Build it with `stet build`, which writes tmp/main. It's best in a terminal of 80 by 24 or more.

    tmp/main --demo
    tmp/main herd.csv
    tmp/main herd.csv --near 2000 --lasting 24 --from 2026-04-01 --to 2026-10-31

`--demo` shows a made-up season. Otherwise give it one CSV file or several, in UTF-8, with rows in any order:

    collar,time,latitude,longitude
    Čuoivi,2026-05-14 06:00,69.0123,23.0456
    Muzet,2026-05-14 06:10,69.0131,23.0440

Semicolons, decimal commas, extra columns and headings such as `Collar ID`, `timestamp`, `lat` and `lon` are fine. Times are local unless they have an offset.

Animals are in one group if each is within `--near` meters of the next (1,000 at first). A split or a meeting has to last for `--lasting` hours (12 at first).

Sometimes a collar's reports are too few to say which side of a parting it went with. **It's put with the side that it's next heard with.** If the sides have met again by then, or it falls silent first, that's only a guess: the side that it seems to be near, or else the best heard or the largest. And if it changes sides for just one report, that isn't shown. So don't rely on a daily collar's side until it has reported there.

**An animal is with a group once two reports in a row come from among it,** the chosen time apart and with no silence, wherever the group went in between. A collar that reports more often has to keep reporting from there for that time. If its reports fit two groups that other collars show apart, it's with just one of them. And it only leaves its old group once that stays away for the chosen time.

A visitor can make two groups seem reunited if none of its companions reports during the visit. In the same way, two groups seem to be one if all of one group's collars only report while they're meeting.

**Animals that go between two groups can make them seem to be one, however far apart they are,** since two animals that are together again within the chosen time are never parted. One that goes back and forth that often hides the groups' parting until it stops. If animals change groups one after another, no more than the chosen time apart, the groups are shown as one from the first one's arrival until the last one leaves. A shorter time (`t`) shows them apart.

| Key | What it does |
|-|-|
| ← → or h l, PgUp PgDn, Home End | Move through time |
| + - | Zoom between the season, a month, a week, three days and a day |
| n p | Jump to the next or previous parting or reunion. X on the map is where it happened |
| f, Esc | Follow one animal's thread, and let it go. Jumps then keep to that animal |
| Enter | List every collar at this hour |
| m | Switch the map between the whole land and a close-up |
| t T, d D | Shorten or lengthen the time, and the distance |
| ↑ ↓ or k j | Scroll a braid that's too tall |
| ?, q | Help, and quit |

## What's proved
These hold for any hourly positions:
- At each hour, each collar is listed exactly once: in a group, alone or as silent. It's silent exactly when it has no position.
- When a group splits, two collars that are parted don't each report from beside the other within the chosen time, unless one falls silent first. The two sides have at least one pair whose own reports show them apart for the whole time, or show one staying with a third collar while the other stays apart from that. Such a stay needs only one collar's reports, counting from its latest before the split.
- A parting or a reunion has two sides or more, and every collar on them is heard both the hour before and at the hour itself. So a silent collar is never listed as leaving.
- Two animals within the chosen distance count as near, at their reports and between them. The one exception is a collar between reports that's taken to be with a better heard animal, which was near it at both. That only applies while this animal is silent, or apart from the other or from the one that the other is taken to be with.
- Two collars whose reports show them staying near each other for the chosen time are in one group, unless a pair in their two groups that's heard more often is apart at that hour, or reports apart before the meeting has lasted.
- If two reports in a row, the chosen time apart, are beside the same animal, and neither is silent in between, the collar is in that animal's group from the first report until the second. That's proved where the animal is heard more often, or at the same hours. The one exception is that the collar is with a companion who's shown apart from that group, so it's never left alone.
- More collars never give a band less thickness. Drawing it is only tested, and is rougher on slopes.

## What's only tested
Reading files, measuring distances, working out the hourly positions and deciding when a collar is silent, and how often it's heard. That an animal which comes back is with the herd on any other schedule, that one report is no reunion, and that groups which only meet briefly stay two. That a separation which lasts is shown however seldom other collars report, which side those go with, and that a reunion is shown only when its sides meet. That the partings and reunions are exactly the changes between groups. That a silent collar doesn't make the animals around it part. The bands, the map, the keys and everything else on the screen.

The built program is tested on 200 collars that report every hour for six months. A season of 40 collars opens at once. A year of 300 takes about ten seconds, and nearly as long again for each change of time or distance. Collars on mixed or daily schedules can take two or three times as long to group as hourly ones, and longer if two large groups meet whenever their daily collars report.
