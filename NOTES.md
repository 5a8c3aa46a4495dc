# Notes

## Rules that must always hold
1. At any moment, each collar is in exactly one group, alone or listed as silent.
2. I'm shown a split only when the separation lasts for the time I chose. This applies to every pair, and wins over rules 4, 8 and 9. So an animal that keeps going back and forth may hide a parting.
3. A collar that stops reporting is never shown as an animal leaving the herd. A gap of up to 24 hours isn't stopping: the collar counts as seldom heard, and rule 4 wins. Nor is the end of the data, where a collar whose next report isn't in yet can be put with the wrong side, so that c has the wrong animals under Left.
4. Animals that stay near each other are shown in one group, and a separation that lasts is shown, even if another collar in the herd reports seldom or misses a report, and even on migration. But a wild report starts a meeting's time again.
5. A band with more collars is never drawn thinner than one with fewer.
6. At size 1, I can jump to every parting and reunion, and see who went with each side and where it was.
7. I'm shown a reunion only when animals from its sides really came together. The exception is a spread-out herd of daily collars, which can have a false reunion on its first day, and a false turn-up and reunion after an outage.
8. An animal whose reports keep coming from among a group is shown in that group, however seldom it reports and wherever the group goes in between. A collar that reports less often than every 48 hours needs `--silent-after` for that.
9. Two groups that meet, or that a chain links, for less than the chosen time are still shown as two. Rules 4 and 8 give way for an animal in such a chain, which is listed with its old group until it's clear of it, and has its own parting and reunion then. Rule 4 wins if one whole group comes near the other and leaves an animal with it.
10. Two groups whose own reports show them staying apart are never shown reuniting, however many animals go over between them. Rules 4 and 8 give way for animals that follow each other too closely to be parted, which change groups together when the last one leaves. Wherever this rule and rule 4 clash, this one wins.
11. The log, the jumps and the printout each have every entry that my choices keep, once, and no other.
12. A turn-up is never shown or counted as a parting or a reunion, and a collar that stays silent never has one.
13. Nobody is named twice in a comparison, and each count matches its names. A collar that isn't heard at the earlier hour is never under Joined.
14. Neither b nor c moves the cursor, or changes a band, a mark, a jump or the log.
15. One wild report never makes a good one count as being from elsewhere, even a collar's first or last, or one next to a silence.

## Other rules
- The input is CSV, with a collar, a time, a latitude and a longitude on each row.
- Names that differ only in how an accent is stored are one collar. Upper and lower case are different.
- Near is 1 km and the chosen time is 12 hours, until the herder changes them.
- The chosen time applies to meetings too. So two groups that mix for less time, and part with the same animals, are shown as two throughout.
- A change of group during silence isn't a parting. The animal is shown where it's heard again, and may have a turn-up there.
- Time goes in whole hours. Each report counts for its nearest hour, and between reports an animal is taken to walk straight.
- A report that's off the hour is moved to its hour at the slowest pace that the reports around it show, so one wild report doesn't drag a good one. It isn't moved if there's only one other between the same silences.
- A collar is silent for the whole of a gap that's over three times its usual one at that time of year, or over 48 hours. But a gap of up to 24 hours between two reports is never silence, and the collar then counts as one that's heard that seldom. `--silent-after` sets one limit for all instead.
- It's also silent before its first report, and after its last unless the season ends before it's overdue, which goes by its usual gap alone. Until then it's taken to move with the animals around it, though the map shows where it was last heard.
- A separation or a meeting is dated from its first hour, but is measured between reports. Each collar of a pair has to report twice in it, the chosen time apart, with no silence. So one that begins just before the end of the data isn't shown yet.
- For a meeting, two reports in a row from just one collar are enough, if they're beside the same animals, the chosen time apart, with no silence. It's dated from when the collar's straight line reaches them, so no later than the first report.
- A chain only reunites two groups if it's unbroken for the chosen time, measured between reports from the collars that link them. Those may take turns. One report, or a straight line between reports, isn't enough. It's dated from when the chain first links them, even by a straight line. This doesn't apply to a chain that holds a group together, or places a collar that's first heard or heard again.
- A chain that doesn't last holds up a meeting if it's all that links the two that meet, or half of the pairs across their groups or across a sample of ten collars from each, or a pair whose distance changes by less than a quarter of the chosen one. So an animal that's leaving, or in and out of a herd's edge, doesn't. Nor does one that falls silent before the chain breaks, or a seldom-heard one that may only have missed the meeting.
- If one whole group comes within the chosen distance of another for a few hours, and leaves an animal with it, both are shown reuniting for those hours.
- A collar in a gap of up to 24 hours is left behind on its straight line when its herd wanders. That can show a false parting if all the collars around it have gaps at different hours, or if it's a link in a thin line whose neighbors aren't heard every hour either.
- A meeting isn't broken by where animals wander between two of a collar's reports from beside them, if they're heard at least as often. Nor is it broken by a report from where the other animal was last heard or is next heard, if that may have been there too, and the two are together again within the chosen time.
- A report doesn't show a separation if the other animal, being between two reports, may have been there too.
- That holds however many such reports come in a row. So groups that migrate side by side, with only daily collars that report at different hours, may not be parted.
- Two collars whose reports can't tell each other apart are still parted, if each keeps with one side of a separation that's better heard on either side, or is reported at the same hours on both. Its two animals have to have really moved apart, and not only lost a link in their chain.
- A parting that only a straight line has begun waits for a companion that reports from home before the leaver next reports, and then from where the leaver may be. It doesn't wait if the separation would then be too short.
- One collar is heard more often than another, at some hour, if the gap between its reports there is shorter.
- A meeting isn't shown while a pair in the two groups that's heard more often is still apart, or reports apart again before the meeting has lasted.
- A meeting isn't shown while an animal in one of the two groups reports from elsewhere during it, and stays apart from an animal in the other for the chosen time. Its latest report counts too, if it's heard at least once in the chosen time. So a whole group that trickles over has its reunion once its last animal is within the chosen time of arriving.
- A group's reunion waits while some of its own animals are elsewhere and still listed with it, since that looks just like animals going over and leaving the rest behind. Seldom-heard collars on different schedules can seem to be elsewhere too. So a real reunion can be days late, or missed.
- An animal that has plainly gone ahead of its group doesn't hold up a meeting. It has walked off from the largest part, which has stayed within the chosen distance of where it was and moved less than half as far, and no companion is about to leave it. Nor is a collar that's heard again kept from its old companions in that way.
- Two reports in a row beside only the straight line of a collar that's heard no more often, and reports there just once, count as one, unless that animal has barely moved.
- Collars that are each among the same better heard animals, at different hours, are one herd.
- A collar whose reports fit two groups is with just one: the one that it's in, or either if it's alone. Its reports don't bring along a companion that reports from elsewhere.
- A collar's latest report can't reunite it with animals that it has since been shown parting from, until it's near them again.
- A collar that falls silent before its side of a parting is known goes with the side that its last report is near, at that report's hour. If that's both, it goes with the better heard, and if neither, with the largest. One that has already reported together with a side stays with that.
- When a collar falls silent, a companion that's between reports stays where it's shown, alone if need be. It makes no reunion until it next reports, or newly comes near the other side.
- An animal that stays with another group for the chosen time has left its own, if one of its companions stays apart from that group. If none of its companions reports during the visit, they're taken to have come too, so the two groups are shown reuniting.
- If an animal that's heard more often was near a collar at both ends of a gap, the collar's straight line only links that animal to those that its reports did. The collar is still near any animal that's with that one, or is taken to be.
- A seldom-heard collar that may be the link in a chain holds it through a wild report, unless the two parts move farther apart by the chosen distance, for the chosen time.
- If a collar falls silent while it links two parts of a group, they stay one group until they move away from where it should be.
- A silent link is forgotten after one hour in which it doesn't hold its group together. So one wild report can end it, and part that group.
- A silent collar never brings animals together. It only holds parts that have been together for the chosen time, or ever since they were first heard or heard again, and doesn't reach anyone else who comes to where it should be. If an animal has gone from one part to another since shortly before the silence, and some there have been apart, it holds nothing, so they can be shown parting.
- A collar that's heard again goes with the animals that it's near, or meets within the chosen time. Meeting them later doesn't count, and nor does an animal that comes over from a group which stays away. Otherwise it's alone. Neither is a reunion or a parting.
- Collars that are first heard, or heard again, at the same hour aren't put together if any two of them stay apart for the chosen time. So an animal that's about to go over starts with the group that it's near.
- A collar that's heard again, or for the first time, also counts as near a group whose collars are all between reports and may have been where it was. It has to meet them before reports show it apart, even if that's after the chosen time.
- The largest side of a parting keeps the band's letter and color. A letter is used again after its band ends. After an outage, a herd's band can go on as a stray's.
- A parting or a reunion is placed where, at that hour, the second largest side's animal was that was nearest to any of the largest side's. Either will do in a tie.
- When a collar is heard again, its old companions are those that aren't silent now, and were in its group the last time that neither was silent. Any that are heard again in its group at that same hour are left out. So if a whole herd is heard again at once, and one animal that left it meanwhile kept reporting, it's the herd that has turned up, in one large entry.
- It has turned up unless its group holds more of them than any other group does. A lone animal counts as a group. With no old companions, it has only turned up if it's with an animal that it was last apart from, even one that's heard again at that hour.
- A collar that's heard for the first time hasn't turned up. Two that were never heard at the same hour were neither together nor apart.
- Those that turn up in one group at one hour share an entry, dated then and placed at the first by name. One report is enough. "Last heard" is the hour nearest to the report before the silence.
- Within an hour, partings come first, then reunions, and then turn-ups by their first names.
- An entry's size is how many collars turned up, or are outside its largest side. The log, the marks and the jumps keep to entries of at least the chosen size.
- While an animal is followed, they keep to the entries in which it's on a side or turned up. Size then only hides those in which its side was larger than every other, so never a turn-up or a tie.
- A hidden entry still has its panel at its hour, unless one that's kept shares that hour and the last jump wasn't to it. It's still counted in titles such as "Parting 2 of 11". A hidden parting or reunion doesn't take a turn-up's column.
- The log opens on the listed entry at the cursor, or else the next, or else the last. If s or S hides the chosen row, the next is chosen, or else the last. Enter closes an empty log too, and q closes it as it does the other lists.
- `--log` ends its rows with LF, and prints names exactly, even one that a spreadsheet would take for a formula.
- A comparison runs from the earlier to the later of the bookmark's hour and the cursor's, and goes by the groups at those two hours alone. Size and the followed animal make no difference, even to the order of the names.
- The herd is the largest group at the earlier hour, if that has two animals or more. At the later hour it's the group or lone animal with the most of them, and there's none if they're all silent. A tie goes to the first of the herd's animals by name, or at the earlier hour to the first name, where R9 comes before R10. That's only so without leading zeros, so R20 comes before R010.
- The bottom row tells of a new bookmark until the next key. The bookmark keeps its hour until the next b, or until the program ends. Enter does nothing in a comparison.
- When a column covers many hours, it shows every band that was in any of them, at its size near the middle one.
- A row whose position is blank or 0, 0 is passed over. Any other mistake stops the program, which names the file and the line.
- Positions that span over three years are refused, since that's usually a wrong date. `--from` and `--to` choose a part, and leave out collars with no reports in it.
