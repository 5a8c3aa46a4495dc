# The Herd as a Braid
This terminal program is for reindeer herders who have months of collar positions. It draws the herd as bands that split and rejoin, so that you can see when groups parted and which animals went with each. Time runs from left to right, and a band's thickness is its number of collars.

```
  ▏4 May            ▏11 May            ▏18 May            ▏25 May
─────<───────────────<──────────────────<──────────────>────────────────────────
                                        ┊  ▂▅▆▆▆▆▆▆▆▆━━━━━C 3━━━━━━━━▆▆▆▆▆▆▆▆▆▆▆
                                        ┊▂▅▀▔
        ▃▆▇▇▇▇▇▇▇▇▇▇▇▇▇▇▇▇▇▇▇▇▇▇▇▇▇▇▇▇▇▇▂▂▂▂▂▂▂▂▂▂▂▂▂▂▂▂▂▂▂▂▂▂▂▂▂▂▂▂▂▂▂▂▂▂▂▂▂▂▂▂
     ▁▃▆████████████B 22██████████████████████████████████B 14██████████████████
████████▀▔                              ┊
█████▂▂▂▂▂▂▂▂▂▂▂▂▂▂▂▂▁▁▁▁▁▁▁▁▁▁▁▁▁▁▁▁▁▁▁▁▁▁▁▁▁▁▁▁▁▁▁▁▁▁▁▂▂▂▂▂▂▂▂▂▂▂▂▂▂▂▂▂▂▂▂▂▂▂▂
███████████A 26█████████████████████A 25█████████████████████████A 26███████████
████████████████████████████████████████████████████████████████████████████████
                      ╰──╮              ┊           ╭──╯
                         ╰─────────Jievja───────────╯
                                                     ░░░ 5 silent ░░░
```

## A first parting
Build the program with `stet build`, which writes tmp/main. Then save these reports as herd.csv. Three animals graze together, until Muzet walks 5 km north in the night.

    collar,time,latitude,longitude
    Čuoivi,2026-05-14 06:00,69.000,23.000
    Gabba,2026-05-14 06:00,69.001,23.000
    Muzet,2026-05-14 06:00,69.002,23.000
    Čuoivi,2026-05-14 18:00,69.000,23.000
    Gabba,2026-05-14 18:00,69.001,23.000
    Muzet,2026-05-14 18:00,69.002,23.000
    Čuoivi,2026-05-15 06:00,69.000,23.000
    Gabba,2026-05-15 06:00,69.001,23.000
    Muzet,2026-05-15 06:00,69.050,23.000
    Čuoivi,2026-05-15 18:00,69.000,23.000
    Gabba,2026-05-15 18:00,69.001,23.000
    Muzet,2026-05-15 18:00,69.050,23.000

This command prints every parting and reunion in the file:

    tmp/main herd.csv --log

The one parting has a row for each side:

    entry,time,kind,latitude,longitude,count,collars
    1,2026-05-14 20:00,parting,69.010,23.000,2,"Čuoivi, Gabba"
    1,2026-05-14 20:00,parting,69.010,23.000,1,Muzet

It's dated 20:00, because Muzet is taken to have walked steadily between its reports, and that's the first hour at which it was over 1 km from the others.

To see it as a braid, run `tmp/main herd.csv`, and press n to jump to the parting. The panel below the braid names the animals on each side, and the map shows where it was. Press q to quit. To look around a whole made-up season, run `tmp/main --demo`. The braid is best in a terminal of 80 by 24 or more.

## Keys
| Key | What it does |
|-|-|
| ← → or h l, PgUp PgDn, Home End | Move through time |
| + - | Zoom between the season, a month, a week, three days and a day |
| n p | Jump to the next or previous parting, reunion or turn-up. X on the map is where it happened |
| e | Open the log. ↑ ↓, PgUp PgDn and Home End choose an entry, Enter jumps to it, and Esc or e closes the log |
| s S | Step the size down or up, through 1, 2, 3, 5, 10, 20 and 50. They work in the log too |
| b | Set a bookmark at the cursor's hour, in place of any other |
| c | List who has left the herd, joined it or stayed, between the bookmark and the cursor. ↑ ↓, PgUp PgDn and Home End scroll, and Esc, c or q closes the list |
| f, Esc | Follow one animal's thread, and let it go. The log, marks and jumps then keep to that animal |
| Enter | List every collar at this hour |
| m | Switch the map between the whole land and a close-up |
| t T, d D | Shorten or lengthen the time, and the distance |
| ↑ ↓ or k j | Scroll a braid that's too tall |
| ?, q | Help, and quit |

## Your own files
Give it one CSV file or several, in UTF-8, with rows in any order. Each row needs a collar, a time, a latitude and a longitude. Semicolons, decimal commas, extra columns and headings such as `Collar ID`, `timestamp`, `lat` and `lon` are fine. Times are local unless they have an offset.

    tmp/main herd.csv --near 2000 --lasting 24 --from 2026-04-01 --to 2026-10-31

| Option | What it does |
|-|-|
| `--near METERS` | Sets **the chosen distance,** which is 1,000 meters at first |
| `--lasting HOURS` | Sets **the chosen time,** which is 12 hours at first |
| `--from DATE`, `--to DATE` | Leave out the days before or after, and any collar whose reports are all on those |
| `--silent-after HOURS` | Sets the longest gap between reports that isn't silence, for every collar |
| `--at-least N` | Keeps to entries of this size or more, as "The log" explains |
| `--log` | Prints the log as CSV, and exits |

## How the groups are decided
**Animals are in one group if each is within the chosen distance of the next.** Such a row of animals is a **chain,** and each animal in it is a **link.** A separation or a meeting is only shown if it lasts for the chosen time, and it's then dated from its first hour. That time is measured between reports, so one that begins just before the end of the data isn't shown yet.

**Time goes in whole hours,** and each report counts for its nearest hour. Between two reports, an animal is taken to walk steadily and straight from one to the other. That position is its **estimate.** Where collars disagree, the ones that report more often around that hour are believed. A **wild report** is one from a place where the animal never was.

**A collar is silent** before its first report, once it has stopped, and for the whole of a gap that's too long. A gap of up to 24 hours between two reports isn't too long, and the collar then counts as one that reports that seldom. A longer gap is silence if it's over 48 hours, or over three times the collar's usual gap at that time of year. `--silent-after` replaces these limits. A silent collar is never shown leaving the herd, and if it was a link between two parts of a group, it goes on holding them together.

**An animal is with a group once two reports in a row come from among it,** the chosen time apart and with no silence, wherever the group went in between. A collar that reports more often has to keep reporting from there for that time. If its reports fit two groups that other collars show apart, it's with just one of them. It only leaves its old group once that stays away for the chosen time.

**A chain only reunites two groups if it lasts for the chosen time,** measured between reports from the collars that link them, which may take turns. One report or an estimate isn't enough. So an animal that walks over is listed with its old group until it's clear of it, and has its own parting and reunion then.

**Animals that follow each other closely change groups together,** since two that are together again within the chosen time are never parted. Their parting is dated from when the last one leaves, and their reunion no earlier. They make no reunion between the two groups while reports show those staying apart for the chosen time.

## The log
The log has an entry for each parting, reunion and turn-up. A parting is a group dividing into sides, and a reunion is sides becoming one group. Above the braid, a parting is marked `<`, a reunion `>` and a turn-up `*`. A column with both a parting and a reunion has `×`, and a turn-up's mark gives way to either.

**A turn-up is a collar that's heard again after silence, away from its old companions.** Those are the collars that aren't silent now, and were in its group the last time that neither was silent, apart from any that are heard again with it at that hour. It has turned up unless its group holds more of them than any other does, and a lone animal counts as a group. If it has none, it has only turned up if it's with an animal that it was last apart from. The panel says when each was last heard, and where it and its old companions are now.

A change of group during silence is never a parting or a reunion, and a turn-up doesn't say who moved, or when. A collar that's heard for the first time hasn't turned up. Those that turn up in one group at one hour share an entry.

**An entry's size** is how many collars turned up, or are outside its largest side. The log, the marks and the jumps keep to entries of at least the size that you choose with s and S, or `--at-least`. Above 1, the top row shows it, as in `size 3+`. While you follow an animal, size only hides the entries in which its side was larger than every other, and the log's heading counts those. The bands don't change, and a hidden entry still has its panel at its hour, and its number.

X on the map is where an entry happened. For a parting or a reunion, that's the animal of the second largest side that was nearest to any of the largest. For a turn-up, it's the first of its collars by name.

`--log` prints the log as CSV and exits. Each side has a row, the largest first, and a turn-up has one. Times are local, and the place is X's, negative for south and west.

    entry,time,kind,latitude,longitude,count,collars
    1,2026-05-04 10:00,turned up,69.081,23.000,2,"Away1, Away2"
    2,2026-05-09 08:00,reunion,69.000,23.000,3,"Home1, Home2, Home3"
    2,2026-05-09 08:00,reunion,69.000,23.000,2,"Away1, Away2"

## Who has left the herd
Press b at a gathering, move to another hour, and press c. The list runs from the earlier of the two hours to the later, and goes by those two alone, whatever happened between.

    Left      2  Away1, Away2
    Joined    1  Stray
    Stayed    3  Home1, Home2, Home3
    Silent    1  Muzet
    Present   1  Gabba
    Elsewhere 1  Nulpu

**The herd** is the largest group at the earlier hour, and there's none unless two animals are in one group then. At the later hour it's the group that holds the most of those animals, even if that's a lone one. A tie goes to the group with the first of the herd's animals by name, or at the earlier hour to the one with the first name.

**A silent collar is never listed as having left.** The herd's animals that are silent at the later hour are under Silent, and don't count toward which group is the herd.

**A collar that's silent at the earlier hour, or not yet heard, is never listed as having joined.** It's under Present if it's in the herd at the later hour, and under Elsewhere if it's heard outside it. One that's silent at both hours isn't listed.

The size and the animal that you follow make no difference to the list. After t, T, d or D, the bookmark keeps its hour, and the list goes by the new groups.

## Where it can mislead you
Most of these limits come from collars that report seldom, such as once a day, or at different hours from each other.

### An animal is shown on the wrong side
- Sometimes a collar's reports are too few to say which side of a parting it went with. It's put with the side that it's next heard with. If the sides have met again by then, that's only a guess: the side that it seems to be near, or else the one that reports most often, or the largest. So don't rely on a daily collar's side until it has reported there.
- A collar that falls silent before its side is known goes with the side that its last report is near, or else with the largest.
- If a collar changes sides for just one report, that isn't shown.
- If a collar's only companion falls silent, it's shown alone for a time, and isn't moved to the other side.
- Animals that leave side by side, with collars that report seldom, wait for the last one's report from home, unless that would lose the parting. Until then the first ones are listed with their old group, even if they've arrived.
- At the end of the data, collars whose next report isn't in yet can be put with the wrong side.

### A parting is missing
- Groups that migrate side by side, with only daily collars that report at different hours, may not be parted at all. Where other collars report more often and show the separation, a daily collar in the herd doesn't hide it, unless the sides are so close that it may link them.
- A separation that a silence interrupts before it has lasted gets its own band, but no parting to jump to.
- An animal that keeps going back and forth within the chosen time hides two groups' parting until it stops. A shorter time (`t`) can show them apart.
- Two groups seem to be one if all of one group's collars only report while they're meeting.

### A parting is shown that didn't happen
- Gaps can part a herd that wanders, since an estimate is left behind. That happens to daily collars, and to collars that miss reports for up to a day, if no animal near them reports every hour. It can also part a thin line that has one of them for a link, if its neighbors don't report every hour either. Asking more of a parting would lose real ones.
- If a silent collar is holding a group together, one wild report from an animal beside it can end that. The group is then shown parting, though nobody has moved.

### A reunion is shown that didn't happen
- A visitor can make two groups seem reunited if none of its companions reports during the visit. So can two visitors that keep together for the chosen time, and visit each group between its reports.
- An animal that walks between two close groups can make a false chain in three ways. The groups migrate with collars that report at different hours, so that each may have been where the other was. Or most of one group walks over while the distance between the groups is changing. Or one whole group comes near the other for a few hours and leaves the animal there, which looks just like a real reunion that most of that group soon leaves.
- Animals that go over can reunite two groups if one group's collars all fall silent before they've shown it staying apart.
- A spread-out herd of daily collars can have a false reunion on its first day, and a false turn-up and reunion after an outage, when all its collars were silent.

### A reunion is late or missing
- A real reunion can be days late, or missed, because groups whose reports show them staying apart are never shown reuniting. It waits while some of a group's own animals are elsewhere, or seem to be. That's likeliest in a herd on the move whose collars all report seldom, on different schedules.
- While animals follow each other from one group to another, any other reunion of either group may have to wait for the last of them.
- Two reports count as one if they're only beside the estimate of a collar that reports just as seldom. So in a moving herd of daily collars that report at different hours, a reunion can need a third report.
- A thin herd whose chain keeps breaking has its reunion late, or not at all.
- A wild report starts a meeting's time again. So if the chosen time is long, an animal with a wild report every few days may never be shown coming back.

### A turn-up or the list of who has left looks wrong
- One report is enough for a turn-up, even a wild one. If a silent collar has one wild report, c has it under Left at that hour.
- If a whole herd is heard again at once, while one animal that left it kept reporting, it's the herd that has turned up. After an outage, the herd's band can also go on as a stray's, while the herd starts a new one.
- If most of the herd is silent at the later hour, c can take a few strays for it.
- At the end of the data, c has the wrong animals under Left if collars have been put with the wrong side.

### Your files and names
- Collars that report less often than every 48 hours need `--silent-after`, or they're silent between their reports.
- A file that's cut off inside its last number is read without a warning, and has one wild report.
- A report with the wrong year is accepted if the reports still span no more than three years. The season is then mostly empty, and slow to open. Use `--from` and `--to` to leave it out.
- When the clocks go back in autumn, a local time in the repeated hour is taken for the first of the two. With `--silent-after 1`, that silences every hourly collar for an hour, which can turn a parting into turn-ups.
- `--log` prints names exactly, so a spreadsheet may run one such as `=1+1` as a formula.
- Names are only in order of number without leading zeros, so R20 comes before R010. That order also settles the ties in c.

### It's slow, or hard to read
These times depend on the computer, and can be up to twice as long on a slow or busy one.
- A season of 40 collars opens at once. A year of 300 hourly collars takes about ten seconds, and nearly as long again for each change of time or distance. Meanwhile the bottom row says that it's working, and keys wait their turn.
- A longer chosen time can be slower. At 14 days, six months of 300 collars can take half a minute.
- Collars on mixed or daily schedules can take two or three times as long to group as hourly ones, and longer if two large groups meet whenever their daily collars report. Two large groups that estimates keep linking can take ten times as long.
- Three wide herds of 100 daily collars that keep passing each other take four to six times as long as with hourly collars. Over the computers that were tried, that's 20 to 40 seconds for six months, and a year takes twice that.
- The braid of a thinly spread herd with thousands of entries can't be read at the season's zoom. It's a mesh of lines in which names run together, and it can open with the main herd scrolled out of sight. The size doesn't thin it, so zoom in or follow one animal.

## What's proved
The compiler proves the statements in this section for every input, and not just for examples. Here a collar is **heard** whenever it isn't silent, even between reports or just after its last. Two animals **stay apart,** or **stay near,** if they do so without a break until each has reported twice, the chosen time apart. A report doesn't show them apart if the other animal may have been there too, between its own reports.

**Silence,** for any reports that are accepted:
- Every collar is in the season once, and counts as reporting at just the hours nearest to its reports.
- It's silent exactly when the rules under "How the groups are decided" and in NOTES.md say so. So a gap of up to 24 hours between two reports is no silence, and a collar is always silent 48 hours after its latest report. `--silent-after` replaces both limits.
- At each hour, each collar is listed exactly once: with all of its group, alone or as silent.

**Who is near whom,** for any hourly positions:
- Two animals within the chosen distance count as near. The exception is a collar between two reports that were both near an animal that reports more often. It may be taken to be with that animal instead.
- Animals only count as near if a chain links them, with no step over the chosen distance. A silent collar may be a link, and the proof doesn't say where. So no rule below excludes a false link through a silent collar.

**Splits** (these and the reunions are in src/rules.stet):
- A split needs at least one pair, across its two sides, that stays apart. It's also enough that one of the pair keeps with a third animal for the chosen time, while the other stays apart from that third.
- Two collars aren't parted if each reports from beside the other within the chosen time, with no silence first. That's all that's proved of every pair. Two collars that report seldom can still be shown apart for less than the chosen time.
- If the collars that are heard fall into two sides, and every pair across them stays apart, they're in different groups from the first hour. A collar's first hour after silence isn't covered.
- The same goes for just the collars that report most often, if they've really moved apart, and no two companions on different sides report together within the chosen time. It may wait while one of them is between reports, and another collar has yet to report for the last time from beside the other, but only if they still stay apart after that. Which side the other collars go with isn't proved. One whose next report would come after the data ends can be put on the wrong side.

**Reunions:**
- Groups only become one through animals that meet. Two meet if they stay near, or if one keeps reporting from beside the other for the chosen time, counting from its latest report. One pair is enough, so this allows the limits on visitors above.
- An earlier report can't reunite two that aren't near now, if they've been shown parting since, or a companion has fallen silent.
- Two animals that stay apart, and aren't in one group already, aren't put in one, whoever goes between them. The exceptions are below. Only the first applies at an hour when every collar reports and neither of the two was just silent.
  - One has gone ahead of its own group.
  - There's a meeting, and no report shows that either of the two missed it, as with visitors.
  - One is being heard again, and an old companion is in that meeting.
- Two collars that stay near are in one group. One exception is that a pair across their groups that reports more often is apart then, or reports apart before the meeting has lasted.
- A collar is in an animal's group between two reports in a row from beside it, the chosen time apart and with no silence. That animal has to report more often, or at the same hours. It doesn't apply while a companion of the collar is shown apart from that group, or after the two have been shown parting, until they're near again.
- Those last two rules share three more exceptions:
  - A pair across the two groups stays apart, and one of them reports from elsewhere during the meeting or just before it.
  - A companion of either has fallen silent since one's latest report. The meeting can then wait for its next.
  - A pair across the two groups is only linked through others, then or later, by a chain that may not last. This is a wide exception: in a spread-out herd on mixed schedules, it's only tested that a real meeting is shown.

**The log,** for the groups above:
- The groups and the entries are always those for the season, the distance and the time that are chosen.
- Every change between one hour's groups and the next's, among collars that are heard at both, is a parting or a reunion, and nothing else is. A side is exactly those who went or came together. So a collar is never listed as leaving once it counts as silent.
- A parting or a reunion is placed at the animal of its second side that's nearest to any of its first.
- The turn-ups are just those that the rule above gives. Those that turn up in one group at one hour share one entry, and are in none of that hour's partings or reunions. A collar that stays silent has no turn-up.
- The list behind the log, the marks and the printout has just the entries that the size and the followed animal keep, once each and in order of time.
- A jump goes to the very next of those entries that way, and only fails if there's none.

**Who has left the herd,** for any two hours' groups:
- The herd at each hour, and who has left, joined or stayed, or is silent, present or elsewhere, are just as above. There's a herd whenever two animals are together at the earlier hour.
- Nobody is named twice.
- An animal has only left if it's heard at the later hour, and is apart from those who stayed, of whom there's at least one.
- An animal has only joined if it was heard outside the herd at the earlier hour. Every collar that's only heard at the later hour is named.
- Setting a bookmark changes only the bookmark and the bottom row. Asking for a comparison only opens the list or changes that row.

**The bands:** more collars never give a band less thickness. Counting a band's collars and drawing it are only tested, and it's rougher on slopes.

The proofs are about calls that return. Indexes and arithmetic that the compiler can't prove safe are checked as the program runs.

## What's only tested
These are checked on examples and on made-up herds, but aren't proved:
- Reading files and options, which hours a season spans, measuring distances, and where an animal is taken to be at each hour, even one with a report.
- Three judgments that the proofs above share with the code: whether animals have really moved apart, whether they've just come near each other, and whether one has gone ahead of its group.
- That a chain which doesn't last makes no reunion, and how its time is measured between reports.
- That a collar which reports seldom in a migrating herd doesn't hide the trip of one that reports as seldom, and that one wild report doesn't move a good one.
- That two animals which leave side by side aren't parted, though their collars report seldom.
- The hour at which animals that follow each other change groups, and that a whole group which trickles over has its reunion.
- Which side a collar goes with if it reports seldom or is about to fall silent, and where a collar is put when it's first heard or heard again.
- That an animal which comes back is with the herd on any other schedule, and that one report beside another's estimate is no reunion.
- That a collar which reports seldom doesn't join two groups while they meet briefly.
- That a silent collar doesn't make the animals around it part, or link two groups, or bring one that has left back to the herd in some other way.
- That a parting's or a reunion's sides are in order of size. Its place and its size both depend on that.
- The order of one hour's entries, and which one a jump starts from. What a turn-up's panel says, and where its X is.
- Which two hours a comparison takes, and its rows and counts. That collars are in order of name, which settles its ties.
- That no parting or reunion is listed twice. The log's rows, the printout, the bands, the map, the keys and everything else on the screen.

The built program is also run on 200 collars that report every hour for six months, and timed on 300 daily collars against 300 hourly ones. To run every check, use `stet prove --thorough` and then `stet test --thorough --scripts`.
