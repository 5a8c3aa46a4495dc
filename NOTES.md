# Notes

## Open questions
- The spec doesn't say what the collars' supplier exports. The program reads CSV with a collar, a time, a latitude and a longitude on each row.
- It doesn't say how near is near, or how long the chosen time is at first. They start at 1 km and 12 hours, and the herder can change both.
- It gives the chosen time only for splits. It's used for meetings too, since groups are animals that *stay* near each other. So two groups that mix for less time, and part with the same animals, are shown as two throughout.
- If an animal changes group while its collar is silent, nobody saw it go. It's shown where it's heard again, with no parting.

## Rules that must always hold
1. At any moment, each collar is in exactly one group, alone or listed as silent.
2. I'm shown a split only when the separation lasts for the time I chose.
3. A collar that stops reporting is never shown as an animal leaving the herd.
4. Animals that stay near each other are shown in one group, and a separation that lasts is shown.
5. A band with more collars is never drawn thinner than one with fewer.
6. I can jump to every parting and reunion, and see who went with each side and where it was.

## Other rules
- Time goes in whole hours. Each report counts for its nearest hour, and between reports an animal is taken to walk straight.
- A collar is silent for the whole of a gap that's over three times its usual one at that time of year, or over 48 hours. `--silent-after` sets one limit for all instead.
- It's also silent before its first report, and after its last unless the season ends before it's overdue.
- A separation or a meeting is dated from its first hour, but is measured between reports. Each collar of a pair has to report twice in it, the chosen time apart, with no silence. So one that begins just before the end of the data isn't shown yet.
- A report doesn't show a separation if the other animal, being between two reports, may have been there too.
- If a collar falls silent while it links two parts of a group, they stay one group until they move away from where it should be.
- A collar that's heard again goes with the animals that it's near, or meets within the chosen time. Otherwise it's alone. Neither is a reunion or a parting.
- The largest side of a parting keeps the band's letter and color. A letter is used again after its band ends.
- A parting or a reunion is placed where its second largest side was at that hour.
- When a column covers many hours, it shows every band that was in any of them, at its size near the middle one.
- A row whose position is blank or 0, 0 is passed over. Any other mistake stops the program, which names the file and the line.
- Positions that span over three years are refused, since that's usually a wrong date. `--from` and `--to` choose a part, and leave out collars with no reports in it.
