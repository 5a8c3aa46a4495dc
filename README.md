# The Herd as a Braid
Shows a season of reindeer collar positions as bands that split and rejoin, so that you can see when groups parted and which animals went with each. Time runs from left to right, and a band's thickness is its number of collars.

```
  ▏4 May            ▏11 May            ▏18 May            ▏25 May
─────<───────────────<──────────────────<──────────────>────────────────────────
                                        ┊  ▂▅▆▆▆▆▆▆▆▆━━━━━C 3━━━━━━━━▆▆▆▆▆▆▆▆▆▆▆
                                        ┊▂▅▀▔
        ▃▆▇▇▇▇▇▇▇▇▇▇▇▇▇▇▇▇▇▇▇▇▇▇▇▇▇▇▇▇▇▇▂▂▂▂▂▂▂▂▂▂▂▂▂▂▂▂▂▂▂▂▂▂▂▂▂▂▂▂▂▂▂▂▂▂▂▂▂▂▂▂
     ▁▃▆████████████B 22██████████████████████████████████B 14██████████████████
████████▀▔                              ┊
█████▂▂▂▂▂▂▂▂▂▂▂▂▂▂▂▂▁▁▁▁▁▁▁▁▁▁▁▁▁▁▁▁▁▁▁▁▁▁▁▁▁▁▁▁▁▁▁▁▁▁▁▂▂▂▂▂▂▂▂▂▂▂▂▂▂▂▂▂▂▂▂▂▂▂▂
███████████A 26█████████████████████A 25█████████████████████████A 26███████████
████████████████████████████████████████████████████████████████████████████████
                      ╰──╮              ┊           ╭──╯
                         ╰─────────Jievja───────────╯
                                                     ░░░ 5 silent ░░░
```

## Running it
Build it with `stet build`, which writes tmp/main. It's best in a terminal of 80 by 24 or more.

    tmp/main --demo
    tmp/main herd.csv
    tmp/main herd.csv --near 2000 --lasting 24 --from 2026-04-01 --to 2026-10-31
    tmp/main herd.csv --log --at-least 3 > log.csv

`--demo` shows a made-up season. Otherwise give it one CSV file or several, in UTF-8, with rows in any order:

    collar,time,latitude,longitude
    Čuoivi,2026-05-14 06:00,69.0123,23.0456
    Muzet,2026-05-14 06:10,69.0131,23.0440

Semicolons, decimal commas, extra columns and headings such as `Collar ID`, `timestamp`, `lat` and `lon` are fine. Times are local unless they have an offset.

Animals are in one group if each is within `--near` meters of the next (1,000 at first). A split or a meeting has to last for `--lasting` hours (12 at first).

Sometimes a collar's reports are too few to say which side of a parting it went with. **It's put with the side that it's next heard with.** If the sides have met again by then, that's only a guess: the side that it seems to be near, or else the best heard or the largest. One that falls silent first goes with the side that its last report is near, or else the largest. And if it changes sides for just one report, that isn't shown. So don't rely on a daily collar's side until it has reported there. Groups that migrate side by side, with only daily collars that report at different hours, may not be parted at all. Where better heard collars show the separation, a daily collar in the herd doesn't hide it, though it can if the sides are so close that it may link them. If a collar's only companion falls silent, it's shown alone for a time, and not moved to the other side.

**An animal is with a group once two reports in a row come from among it,** the chosen time apart and with no silence, wherever the group went in between. A collar that reports more often has to keep reporting from there for that time. If its reports fit two groups that other collars show apart, it's with just one of them. And it only leaves its old group once that stays away for the chosen time.

Two reports count as one if they're only beside the straight line of a collar that's heard just as seldom. So in a moving herd of daily collars that report at different hours, a reunion can need a third report.

**A chain only reunites two groups if it lasts for the chosen time,** measured between reports from the collars that link them, which may take turns. One report or a straight line isn't enough. So an animal that walks over is listed with its old group until it's clear of it, and has its own parting and reunion then. A thin herd whose chain keeps breaking has its reunion late, or not at all.

A walker can still make two close groups seem reunited in three ways. They migrate with collars that report at different hours, so that each may have been where the other was. Or most of one group walks over while the distance between the groups is changing. Or one whole group comes near the other for a few hours, and leaves the animal there, which looks just like a real reunion that most of that group soon leaves. The limits on visitors below apply too.

**A gap of up to 24 hours between two reports isn't silence,** unless you set `--silent-after` lower. The collar counts as one that's heard that seldom. A longer silence can still lose a parting: a separation that it interrupts before it has lasted gets its own band, but no parting to jump to.

Like daily collars, collars in such gaps can be shown parting from a herd that wanders meanwhile, if no animal near them is heard every hour. So can a thin line that has one for a link, if its neighbors aren't heard every hour either. Asking more of a parting would lose real ones.

A visitor can make two groups seem reunited if none of its companions reports during the visit. So can two that keep together for the chosen time, and visit each group between its reports. In the same way, two groups seem to be one if all of one group's collars only report while they're meeting.

**Animals that follow each other closely change groups together,** since two that are together again within the chosen time are never parted. Their parting is dated from when the last one leaves, and their reunion no earlier. Seldom-heard collars that leave side by side wait for the last one's report from home, unless that would lose the parting. Until then the first ones are listed with their old group, even if they've arrived. They make no reunion between the two groups while reports show those staying apart for the chosen time, which they can't if one group's collars all fall silent first. Another reunion of either group may have to wait for the last one too.

**A real reunion can be days late, or missed,** because groups whose reports show them staying apart are never shown reuniting. It waits while some of a group's own animals are elsewhere, or seem to be. That's likeliest in a herd on the move whose collars are all seldom heard, on different schedules.

A collar that falls silent while it links two parts of a group goes on holding them together. But one wild report from an animal beside it can end that, and the group is then shown parting.

An animal that keeps going back and forth within the chosen time hides two groups' parting until it stops. A shorter time (`t`) can show them apart.

Some other limits:
- At the end of the data, collars whose next report isn't in yet can be put with the wrong side, and c then has the wrong animals under Left.
- A spread-out herd of daily collars can have a false reunion on its first day, and a false turn-up and reunion after an outage. Its band can also go on as a stray's after an outage.
- A wild report starts a meeting's time again.
- Collars that report less often than every 48 hours need `--silent-after`.
- Names are only in order of number without leading zeros, so R20 comes before R010.

| Key | What it does |
|-|-|
| ← → or h l, PgUp PgDn, Home End | Move through time |
| + - | Zoom between the season, a month, a week, three days and a day |
| n p | Jump to the next or previous parting, reunion or turn-up. X on the map is where it happened |
| e | Open the log. ↑ ↓, PgUp PgDn and Home End choose an entry, Enter jumps to it, and Esc or e closes the log |
| s S | Step the size down or up, through 1, 2, 3, 5, 10, 20 and 50. They work in the log too |
| b | Set a bookmark at the cursor's hour, in place of any other |
| c | List who has left the herd, joined it or stayed, between the bookmark and the cursor. ↑ ↓, PgUp PgDn and Home End scroll, and Esc, c or q closes the list |
| f, Esc | Follow one animal's thread, and let it go. The log, marks and jumps then keep to that animal |
| Enter | List every collar at this hour |
| m | Switch the map between the whole land and a close-up |
| t T, d D | Shorten or lengthen the time, and the distance |
| ↑ ↓ or k j | Scroll a braid that's too tall |
| ?, q | Help, and quit |

## The log
The log has an entry for each parting, reunion and turn-up. Their marks above the braid are `<`, `>` and `*`. A column with both a parting and a reunion has `×`, and a turn-up's mark gives way to either.

**A turn-up is a collar that's heard again after silence, away from its old companions.** Those are the collars that aren't silent now, and were in its group the last time that neither was silent, apart from any that are heard again with it at that hour. It has turned up unless its group holds more of them than any other does, and a lone animal counts as a group. If it has none, it has only turned up if it's with an animal that it was last apart from. The panel says when each was last heard, and where it and its old companions are now.

A turn-up doesn't say who moved, or when. One report is enough, even a wild one. And if a whole herd is heard again at once, while one animal that left it kept reporting, it's the herd that has turned up.

**An entry's size** is how many collars turned up, or are outside its largest side. The log, the marks and the jumps keep to entries of at least the size that you choose with s and S, or `--at-least`. Above 1, the top row shows it, as in `size 3+`. While you follow an animal, size only hides the entries in which its side was larger than every other, and the log's heading counts those. The bands don't change, and a hidden entry still has its panel at its hour, and its number.

`--log` prints the log as CSV and exits. Each side has a row, the largest first, and a turn-up has one. Times are local, and the place is X's, negative for south and west.

    entry,time,kind,latitude,longitude,count,collars
    1,2026-05-04 10:00,turned up,69.081,23.000,2,"Away1, Away2"
    2,2026-05-09 08:00,reunion,69.000,23.000,3,"Home1, Home2, Home3"
    2,2026-05-09 08:00,reunion,69.000,23.000,2,"Away1, Away2"

## Who has left the herd
Press b at a gathering, move to another hour, and press c. The list runs from the earlier of the two hours to the later, and goes by those two alone, whatever happened between.

    Left      2  Away1, Away2
    Joined    1  Stray
    Stayed    3  Home1, Home2, Home3
    Silent    1  Muzet
    Present   1  Gabba
    Elsewhere 1  Nulpu

**The herd** is the largest group at the earlier hour, and there's none unless two animals are in one group then. At the later hour it's the group that holds the most of those animals, even if that's a lone one. A tie goes to the group with the first of the herd's animals by name, or at the earlier hour to the one with the first name.

**A silent collar is never listed as having left.** The herd's animals that are silent at the later hour are under Silent, and don't count toward which group is the herd. So if most of it is silent, a few strays can be taken for it.

**A collar that's silent at the earlier hour, or not yet heard, is never listed as having joined.** It's under Present if it's in the herd at the later hour, and under Elsewhere if it's heard outside it. One that's silent at both hours isn't listed.

The size and the animal that you follow make no difference. After t, T, d or D, the bookmark keeps its hour, and the list goes by the new groups.

## What's proved
Here a collar is **heard** whenever it isn't silent, even between reports or just after its last. Two animals **stay apart,** or **stay near,** if they do so without a break until each has reported twice, the chosen time apart. A report doesn't show them apart if the other animal may have been there too, between its own reports.

**Silence,** for any reports that are accepted:
- Every collar is in the season once, and counts as reporting at just the hours nearest to its reports.
- It's silent exactly when NOTES.md's rules say so. So a gap of up to 24 hours between two reports is no silence, and a collar is always silent 48 hours after its latest report. `--silent-after` replaces both limits.
- At each hour, each collar is listed exactly once: with all of its group, alone or as silent.

**Who is near whom,** for any hourly positions:
- Two animals within the chosen distance count as near. The exception is a collar between two reports that were both near a better heard animal. It may be taken to be with that animal instead.
- Animals only count as near if a chain links them, with no step over the chosen distance. A silent collar may be a link, and the proof doesn't say where. So no rule below excludes a false link through a silent collar.

**Splits** (these and the reunions are in src/rules.stet):
- A split needs at least one pair, across its two sides, that stays apart. It's also enough that one of the pair keeps with a third animal for the chosen time, while the other stays apart from that third.
- Two collars aren't parted if each reports from beside the other within the chosen time, with no silence first. That's all that's proved of every pair. Two seldom-heard collars can still be shown apart for less than the chosen time.
- If the collars that are heard fall into two sides, and every pair across them stays apart, they're in different groups from the first hour. A collar's first hour after silence isn't covered.
- The same goes for just the better heard collars, if they've really moved apart, and no two companions on different sides report together within the chosen time. It may wait while one of them is between reports, and another collar has yet to report for the last time from beside the other, but only if they still stay apart after that. Which side the other collars go with isn't proved. One whose next report would come after the data ends can be put on the wrong side.

**Reunions:**
- Groups only become one through animals that meet. Two meet if they stay near, or if one keeps reporting from beside the other for the chosen time, counting from its latest report. One pair is enough, so this allows the limits on visitors above.
- An earlier report can't reunite two that aren't near now, if they've been shown parting since, or a companion has fallen silent.
- Two animals that stay apart, and aren't in one group already, aren't put in one, whoever goes between them. The exceptions are below. Only the first applies at an hour when every collar reports and neither of the two was just silent.
  - One has gone ahead of its own group.
  - There's a meeting, and no report shows that either of the two missed it, as with visitors.
  - One is being heard again, and an old companion is in that meeting.
- Two collars that stay near are in one group. One exception is that a better heard pair across their groups is apart then, or reports apart before the meeting has lasted.
- A collar is in an animal's group between two reports in a row from beside it, the chosen time apart and with no silence. That animal has to be heard more often, or at the same hours. It doesn't apply while a companion of the collar is shown apart from that group, or after the two have been shown parting, until they're near again.
- Those last two rules share three more exceptions:
  - A pair across the two groups stays apart, and one of them reports from elsewhere during the meeting or just before it.
  - A companion of either has fallen silent since one's latest report. The meeting can then wait for its next.
  - A pair across the two groups is only linked through others, then or later, by a chain that may not last. This is a wide exception: in a spread-out herd on mixed schedules, it's only tested that a real meeting is shown.

**The log,** for the groups above:
- The groups and the entries are always those for the season, the distance and the time that are chosen.
- Every change between one hour's groups and the next's, among collars that are heard at both, is a parting or a reunion, and nothing else is. A side is exactly those who went or came together. So a collar is never listed as leaving once it counts as silent.
- A parting or a reunion is placed at the animal of its second side that's nearest to any of its first.
- The turn-ups are just those that the rule above gives. Those that turn up in one group at one hour share one entry, and are in none of that hour's partings or reunions. A collar that stays silent has no turn-up.
- The list behind the log, the marks and the printout has just the entries that the size and the followed animal keep, once each and in order of time.
- A jump goes to the very next of those entries that way, and only fails if there's none.

**Who has left the herd,** for any two hours' groups:
- The herd at each hour, and who has left, joined or stayed, or is silent, present or elsewhere, are just as above. There's a herd whenever two animals are together at the earlier hour.
- Nobody is named twice.
- An animal has only left if it's heard at the later hour, and is apart from those who stayed, of whom there's at least one.
- An animal has only joined if it was heard outside the herd at the earlier hour. Every collar that's only heard at the later hour is named.
- Setting a bookmark changes only the bookmark and the bottom row. Asking for a comparison only opens the list or changes that row.

**The bands:** more collars never give a band less thickness. Counting a band's collars and drawing it are only tested, and it's rougher on slopes.

The proofs are about calls that return. Indexes and arithmetic that the compiler can't prove safe are checked as the program runs.

## What's only tested
- Reading files and options, which hours a season spans, measuring distances, and where an animal is taken to be at each hour, even one with a report.
- Three judgments that the proofs above share with the code: whether animals have really moved apart, whether they've just come near each other, and whether one has gone ahead of its group.
- That a chain which doesn't last makes no reunion, and how its time is measured between reports.
- That a seldom-heard collar in a migrating herd doesn't hide the trip of one that's heard as seldom, and that one wild report doesn't move a good one.
- That seldom-heard collars which leave side by side aren't parted.
- The hour at which animals that follow each other change groups, and that a whole group which trickles over has its reunion.
- Which side a seldom-heard collar goes with, or one that's about to fall silent, and where a collar is put when it's first heard or heard again.
- That an animal which comes back is with the herd on any other schedule, and that one report beside another's straight line is no reunion.
- That a seldom-heard collar doesn't join two groups while they meet briefly.
- That a silent collar doesn't make the animals around it part, or link two groups, or bring one that has left back to the herd in some other way.
- That a parting's or a reunion's sides are in order of size. Its place and its size both depend on that.
- The order of one hour's entries, and which one a jump starts from. What a turn-up's panel says, and where its X is.
- Which two hours a comparison takes, and its rows and counts. That collars are in order of name, which settles its ties.
- That no parting or reunion is listed twice. The log's rows, the printout, the bands, the map, the keys and everything else on the screen.

The built program is tested on 200 collars that report every hour for six months. A season of 40 collars opens at once. A year of 300 takes about ten seconds, and nearly as long again for each change of time or distance. Longer times are slower: at 14 days, six months of 300 collars can take half a minute, and meanwhile the bottom row says that it's working, and keys wait their turn. Collars on mixed or daily schedules can take two or three times as long to group as hourly ones, and longer if two large groups meet whenever their daily collars report. Three wide herds of 100 daily collars that keep passing each other take about 20 seconds for six months and 40 for a year, which is up to four times as long. Two large groups that straight lines keep linking can take ten times as long.
