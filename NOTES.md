# Notes

## Rules that must always hold
1. At any moment, each collar is in exactly one group, alone or listed as silent.
2. I'm shown a split only when the separation lasts for the time I chose. This applies to every pair, and wins over rules 4, 8 and 9. So an animal that keeps going back and forth may hide a parting.
3. A collar that stops reporting is never shown as an animal leaving the herd. A gap of up to 24 hours isn't stopping: the collar counts as seldom heard, and rule 4 wins. Nor is the end of the data, where a collar whose next report isn't in yet can be put with the wrong side, so that c has the wrong animals under Left.
4. Animals that stay near each other are shown in one group, and a separation that lasts is shown, even if another collar in the herd reports seldom or misses a report, and even on migration. But a wild report starts a meeting's time again.
5. A band with more collars is never drawn thinner than one with fewer.
6. At size 1, I can jump to every parting and reunion, and see who went with each side and where it was.
7. I'm shown a reunion only when animals from its sides really came together. The exception is a spread-out herd of daily collars, which can have a false reunion on its first day, and a false turn-up and reunion after an outage.
8. An animal whose reports keep coming from among a group is shown in that group, however seldom it reports and wherever the group goes in between. A collar that reports less often than every 48 hours needs `--silent-after` for that.
9. Two groups that meet, or that a chain links, for less than the chosen time are still shown as two. Rules 4 and 8 give way for an animal in such a chain, which is listed with its old group until it's clear of it, and has its own parting and reunion then. Rule 4 wins if one whole group comes near the other and leaves an animal with it.
10. Two groups whose own reports show them staying apart are never shown reuniting, however many animals go over between them. Rules 4 and 8 give way for animals that follow each other too closely to be parted, which change groups together when the last one leaves. Wherever this rule and rule 4 clash, this one wins.
11. The log, the jumps and the printout each have every entry that my choices keep, once, and no other.
12. A turn-up is never shown or counted as a parting or a reunion, and a collar that stays silent never has one.
13. Nobody is named twice in a comparison, and each count matches its names. A collar that isn't heard at the earlier hour is never under Joined.
14. Neither b nor c moves the cursor, or changes a band, a mark, a jump or the log.
15. One wild report never makes a good one count as being from elsewhere, even a collar's first or last, or one next to a silence.

## Other rules
README.md has the rest, and explains the words that are used here.

### Reports and silence
- Names that differ only in how an accent is stored are one collar. Upper and lower case are different.
- A row whose position is blank or 0, 0 is passed over. Any other mistake stops the program, which names the file and the line. Positions that span over three years are refused.
- A report that's off the hour is moved to its hour at the slowest pace that the reports around it show. It isn't moved if there's only one other between the same silences.
- A collar is silent after its last report, unless the season ends before it's overdue, which goes by its usual gap alone. Until then it's taken to move with the animals around it, though the map shows where it was last heard.
- If an animal that reports more often was near a collar at both ends of a gap, the collar's estimate only links that animal to those that its reports did. The collar is still near any animal that's with that one, or is taken to be. So collars that are each among the same such animals, at different hours, are one herd.
- A silent link only holds parts that have been together for the chosen time, or ever since they were first heard or heard again. It holds them until they move away from where it should be, and is forgotten after one hour in which it doesn't. It never reaches anyone else who comes there. It holds nothing if an animal has gone from one part to another since shortly before the silence, and some there have been apart.

### Partings
- Two collars whose reports can't tell each other apart are still parted, if each keeps with one side of a separation that's reported more often on either side, or at the same hours on both. Its two animals have to have really moved apart, and not only lost a link in their chain.
- A collar that reports seldom, and may be the link in a chain, holds it through a wild report, unless the two parts move farther apart by the chosen distance, for the chosen time.
- A parting only waits for a companion's last report from home if just an estimate has begun it, that report comes before the leaver's next, and the companion's following one is from where the leaver may be.
- For a collar that falls silent before its side is known, the sides are taken as they are at its last report's hour. If it's near both, it goes with the one that reports more often. One that has already reported together with a side stays with that.
- An animal that stays with another group for the chosen time has left its own, if one of its companions stays apart from that group.

### Reunions
- A meeting that only two reports in a row show is dated from when the collar's estimate reaches the others, so no later than the first report. A chain's is dated from when it first links them, even by an estimate.
- Two reports beside just the estimate of a collar that reports no more often, and only once there, do count as two if that animal has barely moved.
- A meeting isn't broken by where animals wander between two of a collar's reports from beside them, if they report at least as often. Nor is it broken by a report from where the other animal was last heard or is next heard, if that may have been there too, and the two are together again within the chosen time.
- A meeting waits while a pair in the two groups that reports more often is still apart, or reports apart again before the meeting has lasted. It also waits while an animal in one group reports from elsewhere during it, and stays apart from one in the other for the chosen time. That animal's latest report counts too, if it reports at least once in the chosen time. So a whole group that trickles over has its reunion once its last animal is within the chosen time of arriving.
- An animal that has plainly gone ahead of its group doesn't hold up a meeting. It has walked off from the largest part, which has stayed within the chosen distance of where it was and moved less than half as far, and no companion is about to leave it. Nor is a collar that's heard again kept from its old companions in that way.
- A chain that doesn't last holds up a meeting if it's all that links the two that meet, or half of the pairs across their groups or across a sample of ten collars from each, or a pair whose distance changes by less than a quarter of the chosen one. So an animal that's leaving, or in and out of a herd's edge, doesn't. Nor does one that falls silent before the chain breaks, or one that reports seldom and may only have missed the meeting. A chain needn't last to hold a group together, or to place a collar that's first heard or heard again.
- A collar whose reports fit two groups is with the one that it's in, or either if it's alone. Its reports don't bring along a companion that reports from elsewhere.
- A collar that's between reports makes no reunion with animals that it has since been shown parting from, until it's near them again. If a companion falls silent, it stays where it's shown, and makes none until it next reports, or newly comes near the other side.

### Collars that are first heard, or heard again
- Such a collar goes with the animals that it's near, or meets within the chosen time, and otherwise it's alone. An animal that comes over from a group which stays away doesn't count. Meeting a group later only counts if its collars are all between reports and may have been where this one was, and it meets them before reports show it apart.
- Those that are heard at the same hour aren't put together if any two of them stay apart for the chosen time. So an animal that's about to go over starts with the group that it's near.
- For a turn-up, two that were never heard at the same hour were neither together nor apart, and an animal that a collar was last apart from counts even if it's heard again at that hour too. "Last heard" is the hour nearest to the report before the silence.

### The screen and the log
- The largest side of a parting keeps the band's letter and color. A letter is used again after its band ends.
- When a column covers many hours, it shows every band that was in any of them, at its size near the middle one.
- Within an hour, partings come first, then reunions, and then turn-ups by their first names. If two places tie for an entry's X, either will do.
- A hidden entry has no panel if one that's kept shares its hour and the last jump wasn't to it. A hidden parting or reunion doesn't take a turn-up's column.
- The log opens on the listed entry at the cursor, or else the next, or else the last. If s or S hides the chosen row, the next is chosen, or else the last. Enter closes an empty log too, and q closes it as it does the other lists.
- `--log` ends its rows with LF.
- A comparison has no herd at the later hour if the herd's animals are all silent. Its names keep their order while an animal is followed, and Enter does nothing in it.
- The bottom row tells of a new bookmark until the next key. The bookmark isn't kept after the program ends.
