deckjoin: deck:corners=legs:tops: joined 4 pairs of points, at most 3.095e-12 apart
deckjoin: deck:middle=tanks:mount: joined 1 pair of points, at most 0 apart
deckjoin: warning: load set 2 of legs is now 1, so case control has to select that
deckjoin: warning: load set 7 of legs is now 2, so case control has to select that
