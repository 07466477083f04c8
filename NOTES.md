# Notes

## Open questions about the spec
- **What is a trip's length?** Taken to be the shortest walk, in steps, over rafts and bridges. So a
  move that would break a busy bridge has to make up for the detour.
- **Whose trips move a raft?** The spec says "toward the places their residents visited", and also
  "shortens the day's trips overall". A raft moves only if both are true: its own residents' trips
  get shorter, and so does the total for the whole city.
- **Does a bridge make the city connected?** Taken to be no. Rafts have to touch along an edge, so
  that no player can cut the city in two by closing a bridge.
- **Is there a winner?** The spec names none, so the city goes on for good, and players are ranked
  by their coins.

## Rules that must always hold
1. Every district keeps its shape, and no two districts ever overlap.
2. The city is always in one piece.
3. A district moves only if that shortens the day's trips overall, weighted by how often they were
   made, and the dawn map gives the true figures.
4. Each completed trip is counted once: one sale, one pull, and one toll at each bridge on its way.
   A trip that nobody made counts for nothing, and a crash neither repeats a day nor leaves half
   of one.
5. Residents walk to the nearest place that meets their need.
6. Nobody else can spend my coins or close what I own, and a refused command costs me nothing.
7. What the server has confirmed is still there after a crash.
