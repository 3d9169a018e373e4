# Notes

## Open questions
- **In what order do the servers go around the circle?** The spec doesn't say. Clients that used different orders would unbalance the load without anyone noticing, and discovery services seldom promise one, so the servers are sorted by name. The price is that a client gets servers with neighboring names, which may share a rack. With racks of 40 in the names and a minimum of 10, three clients in four depend on a single rack. Ordering by a hash of the name would scatter them, but nobody could then predict or steer a subset.
- **May clients take arcs of different widths?** I decided not, since one width for all is what makes the load exact. The price is that one very heavy server widens everyone's arc, so others get far more servers than the minimum. If one server has half of the weight, some clients connect to every server.
- **Should a server count toward the minimum if its share is tiny?** Today any share counts, so a client with a minimum of 2 can send 99.9% of its traffic to one server. Asking for a fair share on each would take wider arcs, and so more connections.
- **Should a resize keep more connections?** The spec only asks for the lists. Today a tenth more clients or servers can replace nearly all of them. Keeping most would take another layout than equal slots in order of position.
- **Should very large weights be accepted?** Input is refused once the total weight times the number of clients reaches 2^63. That rules out 5,000 clients of 10,000 servers that are weighted by their 256 GiB of memory, in bytes. Dividing the weights by their common factor, or using 128-bit parts, would accept more, but would change `total_parts` for callers.

## Rules that must always hold
1. My fractions add up to exactly one.
2. When all clients send equal traffic, each server's combined share is exactly its share of the weight. So a server of weight 0 gets nothing.
3. I get at least the minimum number of different servers if that many have positive weight, and otherwise all that have.
4. My arc is no wider than it takes to give every client that minimum.
5. Clients that know the same servers agree, whatever order each heard of them in. If the list is bad, they agree on what's wrong with it.
6. My picks go only to my own servers, and as often as my fractions say, whichever large range my random numbers come from.
7. After I open and close what I'm told to, I'm connected to just my new servers, and no connection that I still need was closed.

## Other rules
- Names are compared byte by byte, so "s10" comes before "s2", and "A" and "a" are different servers.
- A name that's listed twice is refused even if one of its weights is 0, since it's unclear which was meant.
- If the input has several problems, the one reported is the first of these: the client count, the minimum, a bad server, the total weight. Of several bad servers it's the first by name, and a name that's repeated and has a negative weight is reported as negative.
- A minimum of 0 gives the same subsets as a minimum of 1.
- Connections to open are listed in order of name, and those to close in the order that they were given.
- `pick` scatters its numbers, so neighboring ones usually give different servers. `server_at` goes through the shares in order.
