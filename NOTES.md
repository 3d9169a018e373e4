# Notes

## Rules that must always hold
1. My fractions add up to exactly one.
2. When all clients send equal traffic and leave out the same zones, if any, each remaining server's combined share is exactly its share of the remaining weight. So a server of weight 0 gets nothing, and nor does a zone that's left out.
3. Until I leave out a zone, I send each zone exactly its share of the total weight.
4. Until I leave out a zone, I have at least the minimum number of different servers, over all zones together, or all those of positive weight if there are fewer. My arc is no wider than it takes to give every client that, and has one width for all clients and all zones.
5. Clients that know the same servers agree, whatever order each heard of them in. If the list is bad, they agree on what's wrong with it.
6. Listing a server again never adds to its share of the load. It's one server among the ring's servers, in its zone's weight and the total weight, toward the minimum and toward the limit on total weight.
7. My picks go only to my own servers, so never to a zone that I've left out. They go as often as my fractions say, so long as the size of my random numbers' range times my smallest fraction is far more than one.
8. After I open and close what I'm told to, I'm connected to just my new servers, and no connection that I still need was closed.

## Other rules
- If the input has several problems, the one reported is the first of these: the client count, the minimum, a negative weight, entries that conflict, the total weight. Of several servers with the same problem, it's the first by name.
- A minimum of 0 gives the same subsets as a minimum of 1.
- A server that changes zone and stays in a subset keeps its connection.
- `pick` scatters its numbers, so neighboring ones usually give different servers. `server_at` goes through the shares in order.
