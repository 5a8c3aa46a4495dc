# Reviews
Bugs 2, 3, 5, 6 and 7 are fixed, and collars that aren't heard yet no longer have Joined. The owner has left the rest as they are.

## 8 January 2027, at 5ba7ce1
I ran the built program, in a terminal and with `--log`. I tried:
- The bookmark ticket's cases 1, 2, 5 and 7, then ties, silent herds, odd names, and keys pressed twice or inside a list.
- About 5,000 random keys, with the window resized, down to one row or column. Nothing panicked.
- Files given twice, cut short, piped in, or with other separators, encodings, offsets and dates. Each was read, or refused with a reason, but for the cut in the last number below.
- Over 20,000 made-up herds whose real movements I knew, with mixed schedules, missed and wild reports, and silences. I found nothing wrong where every collar is hourly.
- 200 collars for six months, at 100 m to 1 km and 1 hour to 14 days, and 300 for a year. The slowest took 18 seconds.

Unless a case says otherwise, it runs from 1 May 2026 00:00 to 11 May 00:00 in UTC, with near at 1 km and lasting at 12 hours. Every longitude is 23, and every collar reports hourly from latitude 69.000.

### Bugs, worst first
**1. At the end of the data, the wrong animal has left the herd.** That's where c is used with a fresh download.
- Input: the data ends on 10 May at 23:00. R1 to R10 report daily at 00:00, and Home1 hourly. Away1 and Away2 are at 69.005, and at 69.081 from 10 May 04:00. Press b, End and c.
- Right: Left has Away1 and Away2, and Stayed has the other eleven. Every report of R1 to R10 is from Home1's very spot, and Home1 never moves. NOTES.md has such a collar "move with the animals around it", and README.md has it go with "the side that it seems to be near".
- Seen: `Left 1 Home1` and `Stayed 12 Away1, Away2, R1, …`, with no warning. The braid and the log have Home1 parting from the twelve. With one more hour of data, the answer is right.

**2. A collar that stops is listed with the side that left, though it last reports from the other.**
- Input: Home1 to Home3 report every 4 hours from 02:00. Away1 to Away4 and Last report every 4 hours from 00:00. The Aways are at 69.014 from 5 May 00:00. Last's final report is at that hour, from 69.000.
- Right: Last is with the Homes. At the parting's own hour it reports from their spot, and the Aways report from 1.6 km off. README.md promises "the side that it seems to be near", and by SPEC.md a collar that stops is never shown leaving.
- Seen: the parting on 5 May 00:00 has `Away1, Away2, Away3, Away4, Last` and `Home1, Home2, Home3`. So a herder would look for it on the wrong side. With every collar hourly, and the Aways going to 69.081, Last is with the Homes.

**3. Two animals that walk off together are shown split for 4 hours, when the chosen time is 12.**
- Input: there are Home1 to Home3. Away1 and Away2 walk side by side, 0.009° an hour, from 69.000 on 5 May 00:00 to 69.081 at 09:00, and stay there. Away1 reports every 6 hours from 03:00, and Away2 every 12 from 00:00. No report is missed.
- Right: the two are never parted. SPEC.md shows a split only when it lasts for the chosen time, and NOTES.md's rule 2 says that this "applies to every pair" and wins over the others.
- Seen: Away1 parts from `Away2, Home1, Home2, Home3` on 4 May at 23:00. Away2 parts from the Homes on 5 May at 02:00, and the two have a reunion at 03:00. One parting of two has become three entries of size 1, so at size 2 the log has none.
- It also happens with equal schedules at different hours, if one report is missed. It's rare: about 1 in 100 of my herds with staggered 6-hour or 12-hour collars that miss a tenth of their reports.

**4. Some names are out of order, so a tie goes the wrong way.** This is minor.
- Input: there are just R010 and R20, and R010 is at 69.081 from 5 May on. Press b, End and c.
- Right: Left has R20 and Stayed has R010, which is first both by spelling and by number.
- Seen: Left has R010 and Stayed has R20. A longer list reads `R3, r2, R20, R21, R008, R009, R010`.

### For the owner to decide
README.md or NOTES.md names all but the last of these gaps. I saw each, and each could mislead a herder.
- **Strays are taken for a herd that's mostly silent.** Of a herd of 23, two join ten other animals on 3 May, 20 fall silent on 5 May, and Home1 stays put. c has Home1 under Left, the ten under Joined and the strays under Stayed.
- **Collars that aren't heard yet have Joined.** Twelve collars rest together and report every 4 hours, in turns. With the bookmark at the first hour, nine have Joined.
- **One wild report counts as leaving.** A collar is silent from 5 May, but for one report from 69.081. At that hour c has it under Left.
- **One animal that goes back and forth hides a parting.** Two leave for good, 9 km off, and a third changes sides every 6 hours. The log is empty, and three days later c says that all have stayed.
- **One visitor reunites two groups.** It spends 17 hours with the Homes, between its two companions' daily reports from 9 km away. The log has a reunion and a parting of all six.
- **A silent link and one wild report part a group for good,** though nobody has moved.
- **Daily collars that report at different hours can hide a parting on migration.** A trip of 3 or 6 km to the side, for five days or so, had no parting in 42 of 400 herds, which moved at 0 to 300 m an hour.
- **Collars that report every three days, at different hours, are never a herd.** They're silent between reports, unless `--silent-after` is given.
- **`--log` prints a name such as `=1+1` as it is,** and a spreadsheet may run it.
- **A file that's cut inside its last number is read without a warning.** That makes one wild report, and it changed nothing in my case.

## 8 January 2027, second review, at e0a08e5
I ran the built program where the review above hadn't looked, and didn't try its four bugs again. I tried:
- 18,000 made-up herds whose real movements I knew, mostly with reports off the hour, from every 15 minutes to daily, and with lasting at 1 to 72 hours. Some had lorry trips, outages or a wild report.
- 6,000 of those again, renamed and with their rows shuffled, and again with a distant herd in the same file. That changed the log of only one, with lasting under 12 hours.
- The bands, the map and following an animal, with Sami and other odd names.
- `--from`, `--to` and `--silent-after`, both clock changes, the date line, the pole and the three-year limit.
- Thinly spread herds of 200 and 300, with thousands of entries. Once one had opened, no key that I timed took over 0.2 seconds. Nothing panicked.

The cases have the same defaults as those above.

### Bugs, worst first
**5. One daily collar in a migrating herd hides another animal's whole trip, though hourly collars show it.**
- Input: the data ends on 16 May 00:00. Everyone walks north from 69.000, at 0.003° an hour. Home1 to Home3 report hourly, Daily at 12:00 and Away at 00:00. Away's six reports from 5 to 10 May are at longitude 23.1, which is 3.9 km off.
- Right: Away parts from the other four, and has a reunion. NOTES.md's rule 4 shows a lasting separation "even if another collar in the herd reports seldom". The limit in README.md is for groups with only daily collars.
- Seen: the log is empty, the braid is one band, and from 1 to 9 May c has all five under Stayed. Without Daily, Away parts on 4 May at 07:00 and is back on 10 May at 18:00. With `--to 2026-05-10` the parting is shown too, so a later download takes away a parting that the herder has seen.
- It's also hidden with ten hourly collars, with two animals away, and for a trip of three weeks. So it is at 0.006° an hour, with Daily and Away reporting every 12 hours, 6 hours apart.

**6. One wild report shows a collar leaving the herd as it stops, if it reports off the hour.**
- Input: there are Home1 to Home3. Last reports at 00:15 and 12:15, and stops after 5 May 12:15. Every report is from 69.000, including that last one, but for one from 69.5 on 5 May at 00:15.
- Right: there's no parting. A separation needs two reports the chosen time apart, and by SPEC.md a collar that stops is never shown leaving.
- Seen: Last parts from the Homes on 4 May at 13:00, and its line ends away from the herd. With the same reports on the hour, the log is empty.
- It also happens at the end of the data. If the wild report is a collar's second after a silence, there's a false turn-up and a false reunion. A real turn-up's X can be wrong too: an hourly collar that's heard again at 00:15 from 69.081, and then once from 69.5, has X at 68.976, on the herd's other side.

**7. A year of 300 daily collars takes 15 minutes to open.**
- Input: three wide herds that keep passing each other, for 365 days. Collar i, from 1 to 300, reports daily at the hour (i div 3) mod 24. With g = i mod 3, and h the hours since the start, its latitude is `69 + 0.1 sin(h/(60+10g)) + 0.04 sin(i + h/(200+i))`, and its longitude is `23 + 0.2 (g-1) sin(h/300) + 0.12 sin(2i + h/(600-i))`. That's 109,500 rows.
- Right: it takes seconds, or a minute or two. README.md gives about ten seconds for a year of 300, and ten times as long at worst. The same movements with hourly reports, 24 times as many rows, took 39 seconds.
- Seen: `--log` took 15 minutes 10 seconds, and 7 minutes for the first six months. Three herds that wander at random, with 300 such collars, took 3.5 minutes, and hadn't finished after 9 with `--lasting 168`.

**8. A herd in which nobody moves has a reunion on its first day, and a turn-up and a reunion after an outage.**
- Input: South1 to South3 report daily at 00:00 from 69.000, North1 to North3 at 01:00 from 69.014, and Link at 20:00 from 69.007. For the outage, leave out every report of 4 to 6 May.
- Right: there's no reunion. NOTES.md's rule 7 shows one only when animals "really came together", and every report has them in the same unbroken chain.
- Seen: North and South have a reunion on 1 May at 20:00. With the outage, the Norths have also turned up on 7 May at 01:00, and there's a second reunion at 20:00. `--from 2026-05-05` gives the reunion on that day. If Link reports at 10:00, the log is empty.
- Of 200 still herds of 20, each one chain within a 4 km square, with daily reports at random hours, 60 had such a reunion.

Bug 3 above needs neither different schedules nor a missed report. Two 8-hour collars that report at different hours, and leave together, were shown apart for 8 hours.

### For the owner to decide
- **A wild report starts a meeting's time again.** An hourly animal comes back for good, but has one wild report every five days. With `--lasting 120` it's shown alone for the remaining 50 days. One such report made another reunion 42 hours late, at 72 hours.
- **After an outage, the herd's band can go on as one stray.** A herd of 21 is silent for three days, and a stray is heard an hour before the rest. The band runs on into the stray's line. The other 20, which never moved, start a new band with a new letter, and have turned up.
- **With `--silent-after 1`, the autumn clock change silences every hourly collar,** if the file has local times. Both 02:00 reports are taken for the first. In my case a parting became two turn-ups.
- **The braid of a thinly spread herd can't be read at the season's zoom.** With 200 collars and thousands of entries it's a mesh of lines, names run together as in `R7R151`, and it can open with the main herd scrolled out of sight. The size doesn't thin it.
- **One report with the wrong year is accepted, if it's within three years.** One that was two years early made a season that's mostly empty, and 200 collars took a minute to open.
