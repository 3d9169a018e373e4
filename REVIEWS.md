# Reviews

## 2027-01-07, at 929aff4
**No bug found.**

### What I tried
All of it was from a separate project that added the package with `stet add`.
- 60,000 random inputs, against a model in Python. Every width, share, zone, pick, change of connections and problem agreed, also after one outage and after two. The inputs had repeats, conflicts, ties, weights of 0, up to eight zones, and totals on both sides of the 2^63 limit. Names were empty, non-ASCII, held a NUL or shared a long prefix.
- Lists of a million entries: sorted, reversed, random or all the same, in 1 to a million zones, for 1 or 10^12 clients. A ring, a subset, an outage and a resize each took under a second, or under 4 s with names of 400 bytes.
- Picks from random numbers of 15 to 63 bits, in the low bits or the high ones. Ten servers each got within 1% of their share of 5.5 million picks.
- README.md's two examples, its figures, and its advice on a caller's own proofs. All were as it says. A caller can't change a ring's or a subset's fields.

### For the owner to decide
None of these breaks README.md or NOTES.md, but each could hurt a user. The worst is first.
1. **Registries that disagree about one server stop every client from resizing.** The list ash (weight 1), birch, ash (weight 3) is refused. So it is if the second ash has weight 0, as during a drain, or if only one of them has a zone. TICKET.md says to keep the first entry, and NOTES.md's open question says why the package doesn't. The message, "server ash is listed more than once", doesn't say that the entries differ, though a repeat alone is now allowed.
2. **The load can be far off while news of a resize spreads.** Take 1,000 equal servers and a minimum of 10, going from 1,000 clients to 1,100. When positions 0 to 499 and the 100 new clients have the new count, 37 servers get nothing and others get 1.9 times their share. With a random half of the old clients updated, the busiest gets 1.7 times. That resize also closes 9,495 of the 10,000 connections.
3. **The minimum may give no real spare server.** With 4 equal servers, 5,000 clients and a minimum of 2, position 0 sends 5,000 of its 5,004 parts to one server. With 90 equal servers in east, 10 in west, 1,000 clients and a minimum of 10, leaving out east leaves 120 clients with one server each.
4. **A client can be told to connect to every server.** Take 1,000 servers, 1,000 clients and a minimum of 10. If one server has weight 1,000 and the rest 1, the median client gets 505 servers and some get all 1,000. If each server has its own zone, every client gets all 1,000.
5. **Weights in bytes can be refused.** 10,000 servers of weight 2^38 (256 GiB) with 5,000 clients pass the 2^63 limit.
6. **`parts_of` is slow in a loop over a huge subset,** and README.md doesn't give its cost. Calling it for each server takes 74 ms with 10,000 servers, and 40 s with 200,000, where `zone_of` takes 42 ms. I don't count it as a bug, since no real client holds that many connections, and `shares` has the same numbers.
