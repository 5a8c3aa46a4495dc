# Reviews

## 8 January 2027, at 5ba7ce1
I ran the built program, in a terminal and with `--log`. I tried:
- The bookmark ticket's cases 1, 2, 5 and 7, then ties, silent herds, odd names, and keys pressed twice or inside a list.
- About 5,000 random keys, with the window resized, down to one row or column. Nothing panicked.
- Files given twice, cut short, piped in, or with other separators, encodings, offsets and dates. Each was read, or refused with a reason, but for the cut in the last number below.
- Over 20,000 made-up herds whose real movements I knew, with mixed schedules, missed and wild reports, and silences. I found nothing wrong where every collar is hourly.
- 200 collars for six months, at 100 m to 1 km and 1 hour to 14 days, and 300 for a year. The slowest took 18 seconds.

Unless a case says otherwise, it runs from 1 May 2026 00:00 to 11 May 00:00 in UTC, with near at 1 km and lasting at 12 hours. Every longitude is 23, and every collar reports hourly from latitude 69.000.

### Bugs, worst first
**1. At the end of the data, the wrong animal has left the herd.** That's where c is used with a fresh download.
- Input: the data ends on 10 May at 23:00. R1 to R10 report daily at 00:00, and Home1 hourly. Away1 and Away2 are at 69.005, and at 69.081 from 10 May 04:00. Press b, End and c.
- Right: Left has Away1 and Away2, and Stayed has the other eleven. Every report of R1 to R10 is from Home1's very spot, and Home1 never moves. NOTES.md has such a collar "move with the animals around it", and README.md has it go with "the side that it seems to be near".
- Seen: `Left 1 Home1` and `Stayed 12 Away1, Away2, R1, …`, with no warning. The braid and the log have Home1 parting from the twelve. With one more hour of data, the answer is right.

**2. A collar that stops is listed with the side that left, though it last reports from the other.**
- Input: Home1 to Home3 report every 4 hours from 02:00. Away1 to Away4 and Last report every 4 hours from 00:00. The Aways are at 69.014 from 5 May 00:00. Last's final report is at that hour, from 69.000.
- Right: Last is with the Homes. At the parting's own hour it reports from their spot, and the Aways report from 1.6 km off. README.md promises "the side that it seems to be near", and by SPEC.md a collar that stops is never shown leaving.
- Seen: the parting on 5 May 00:00 has `Away1, Away2, Away3, Away4, Last` and `Home1, Home2, Home3`. So a herder would look for it on the wrong side. With every collar hourly, and the Aways going to 69.081, Last is with the Homes.

**3. Two animals that walk off together are shown split for 4 hours, when the chosen time is 12.**
- Input: there are Home1 to Home3. Away1 and Away2 walk side by side, 0.009° an hour, from 69.000 on 5 May 00:00 to 69.081 at 09:00, and stay there. Away1 reports every 6 hours from 03:00, and Away2 every 12 from 00:00. No report is missed.
- Right: the two are never parted. SPEC.md shows a split only when it lasts for the chosen time, and NOTES.md's rule 2 says that this "applies to every pair" and wins over the others.
- Seen: Away1 parts from `Away2, Home1, Home2, Home3` on 4 May at 23:00. Away2 parts from the Homes on 5 May at 02:00, and the two have a reunion at 03:00. One parting of two has become three entries of size 1, so at size 2 the log has none.
- It also happens with equal schedules at different hours, if one report is missed. It's rare: about 1 in 100 of my herds with staggered 6-hour or 12-hour collars that miss a tenth of their reports.

**4. Some names are out of order, so a tie goes the wrong way.** This is minor.
- Input: there are just R010 and R20, and R010 is at 69.081 from 5 May on. Press b, End and c.
- Right: Left has R20 and Stayed has R010, which is first both by spelling and by number.
- Seen: Left has R010 and Stayed has R20. A longer list reads `R3, r2, R20, R21, R008, R009, R010`.

### For the owner to decide
README.md or NOTES.md names all but the last of these gaps. I saw each, and each could mislead a herder.
- **Strays are taken for a herd that's mostly silent.** Of a herd of 23, two join ten other animals on 3 May, 20 fall silent on 5 May, and Home1 stays put. c has Home1 under Left, the ten under Joined and the strays under Stayed.
- **Collars that aren't heard yet have Joined.** Twelve collars rest together and report every 4 hours, in turns. With the bookmark at the first hour, nine have Joined.
- **One wild report counts as leaving.** A collar is silent from 5 May, but for one report from 69.081. At that hour c has it under Left.
- **One animal that goes back and forth hides a parting.** Two leave for good, 9 km off, and a third changes sides every 6 hours. The log is empty, and three days later c says that all have stayed.
- **One visitor reunites two groups.** It spends 17 hours with the Homes, between its two companions' daily reports from 9 km away. The log has a reunion and a parting of all six.
- **A silent link and one wild report part a group for good,** though nobody has moved.
- **Daily collars that report at different hours can hide a parting on migration.** A trip of 3 or 6 km to the side, for five days or so, had no parting in 42 of 400 herds, which moved at 0 to 300 m an hour.
- **Collars that report every three days, at different hours, are never a herd.** They're silent between reports, unless `--silent-after` is given.
- **`--log` prints a name such as `=1+1` as it is,** and a spreadsheet may run it.
- **A file that's cut inside its last number is read without a warning.** That makes one wild report, and it changed nothing in my case.
