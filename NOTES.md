# Notes

## Open questions
- The spec doesn't say what the collars' supplier exports. The program reads CSV with a collar, a time, a latitude and a longitude on each row.
- It doesn't say how near is near, or how long the chosen time is at first. They start at 1 km and 12 hours, and the herder can change both.
- If an animal changes group while its collar is silent, nobody saw it go. It's shown where it's heard again, with no parting.

## Rules that must always hold
1. At any moment, each collar is in exactly one group, alone or listed as silent.
2. I'm shown a split only when the separation lasts for the time I chose.
3. A collar that stops reporting is never shown as an animal leaving the herd.
4. Animals that stay near each other are shown in one group, and a separation that lasts is shown.
5. A band with more collars is never drawn thinner than one with fewer.
6. I can jump to every parting and reunion, and see who went with each side and where it was.
