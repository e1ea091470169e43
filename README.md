# The Tilting Letter Floor

A word game for two to four players, served over TCP to any line-by-line client.
