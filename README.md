# The Herd as a Braid
Shows a season of reindeer collar positions as bands that split and rejoin.
