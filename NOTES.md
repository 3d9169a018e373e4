# Notes

## Open questions
None.

## Rules that must always hold
1. My fractions add up to exactly one.
2. When all clients send equal traffic, each server's combined share is exactly its share of the weight. So a server of weight 0 gets nothing.
3. I get at least the minimum number of different servers, over all zones together, if that many have positive weight, and otherwise all that have. That isn't promised once I leave out a zone.
4. My arc is no wider than it takes to give every client that minimum. It has one width for all clients and all zones.
5. Clients that know the same servers agree, whatever order each heard of them in. If the list is bad, they agree on what's wrong with it.
6. My picks go only to my own servers, and as often as my fractions say, so long as the size of my random numbers' range times my subset's smallest fraction is far more than one. 64 random bits are recommended.
7. After I open and close what I'm told to, I'm connected to just my new servers, and no connection that I still need was closed.
8. Until I leave one out, I send each zone exactly its share of the total weight.
9. When all clients send equal traffic and leave out the same zones, each remaining server's combined share is exactly its share of the remaining weight. The zones that are left out get nothing, from fractions or from picks.
10. Listing a server again never adds to its share of the load. It's one server among the ring's servers, in its zone's weight and the total weight, toward the minimum and toward the limit on total weight.

## Other rules
- Names and zones are compared byte by byte, so "s10" comes before "s2", "A" and "a" are different servers, and "East" and "east" are different zones.
- A zone whose weights are all 0 is ignored, so it doesn't count as remaining in an outage.
- Entries for one name agree if they have the same weight and zone, or all have weight 0, whose zone makes no difference. Otherwise they conflict, even if just one has weight 0, and the list is refused in any order.
- A negative weight is refused in any entry, even a later one for its name.
- If the input has several problems, the one reported is the first of these: the client count, the minimum, a negative weight, entries that conflict, the total weight. Of several servers with the same problem, it's the first by name.
- A minimum of 0 gives the same subsets as a minimum of 1.
- Connections to open are listed in order of name across all zones, and those to close in the order that they were given. A server that changes zone and stays in a subset keeps its connection.
- The order of the zones that are left out doesn't matter, and unknown or repeated ones are ignored. Leaving them out one after another equals leaving them out together.
- `pick` scatters its numbers, so neighboring ones usually give different servers. `server_at` goes through the shares in order.
