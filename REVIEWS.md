# Reviews

## 2027-01-07, at 929aff4
**No bug found.**

### What I tried
All of it was from a separate project that added the package with `stet add`.
- 60,000 random inputs, against a model in Python. Every width, share, zone, pick, change of connections and problem agreed, also after one outage and after two. The inputs had repeats, conflicts, ties, weights of 0, up to eight zones, and totals on both sides of the 2^63 limit. Names were empty, non-ASCII, held a NUL or shared a long prefix.
- Lists of a million entries: sorted, reversed, random or all the same, in 1 to a million zones, for 1 or 10^12 clients. A ring, a subset, an outage and a resize each took under a second, or under 4 s with names of 400 bytes.
- Picks from random numbers of 15 to 63 bits, in the low bits or the high ones. Ten servers each got within 1% of their share of 5.5 million picks.
- README.md's two examples, its figures, and its advice on a caller's own proofs. All were as it says. A caller can't change a ring's or a subset's fields.

### For the owner to decide
None of these breaks README.md or NOTES.md, but each could hurt a user. The worst is first.
1. **Registries that disagree about one server stop every client from resizing.** The list ash (weight 1), birch, ash (weight 3) is refused. So it is if the second ash has weight 0, as during a drain, or if only one of them has a zone. TICKET.md says to keep the first entry, and NOTES.md's open question says why the package doesn't. The message, "server ash is listed more than once", doesn't say that the entries differ, though a repeat alone is now allowed.
2. **The load can be far off while news of a resize spreads.** Take 1,000 equal servers and a minimum of 10, going from 1,000 clients to 1,100. When positions 0 to 499 and the 100 new clients have the new count, 37 servers get nothing and others get 1.9 times their share. With a random half of the old clients updated, the busiest gets 1.7 times. That resize also closes 9,495 of the 10,000 connections.
3. **The minimum may give no real spare server.** With 4 equal servers, 5,000 clients and a minimum of 2, position 0 sends 5,000 of its 5,004 parts to one server. With 90 equal servers in east, 10 in west, 1,000 clients and a minimum of 10, leaving out east leaves 120 clients with one server each.
4. **A client can be told to connect to every server.** Take 1,000 servers, 1,000 clients and a minimum of 10. If one server has weight 1,000 and the rest 1, the median client gets 505 servers and some get all 1,000. If each server has its own zone, every client gets all 1,000.
5. **Weights in bytes can be refused.** 10,000 servers of weight 2^38 (256 GiB) with 5,000 clients pass the 2^63 limit.
6. **`parts_of` is slow in a loop over a huge subset,** and README.md doesn't give its cost. Calling it for each server takes 74 ms with 10,000 servers, and 40 s with 200,000, where `zone_of` takes 42 ms. I don't count it as a bug, since no real client holds that many connections, and `shares` has the same numbers.

## 2027-01-07, a second review, at 16a732f
**No bug found.** I looked where the review above didn't, and its six gaps still stand.

### What I tried
The calls were made from separate projects that added the package with `stet add`.
- **Old versions beside this one,** since a fleet upgrades a client at a time. On 20,000 random lists with no repeats, it gave the same widths, shares, picks, connections to close and problems as the version before repeats (d37027a), outages included. With each list in one zone, it matched the version before zones (337e7ee). The lists had up to some hundreds of servers, odd names, dozens of zones and up to 2^49 clients.
- **Different builds.** Those answers were the same in development, plain, `--min`, release, JavaScript and Wasm builds.
- **"As fast as today",** with 20, 1,000 and 500,000 servers. A ring and a subset take at most 8% longer than before repeats. In one zone they take 5% to 29% longer than before zones, which is at most 20 ms.
- **Sharing and long runs.** 500 tasks that shared a ring and a subset got the same answers as a loop. Memory didn't grow over 500,000 resizes, of which most were refused.
- **Picks from other sources.** With ten equal servers, counters that start anywhere, 16-bit numbers at every shift and a float's bits gave each within 0.5% of its share. Timestamps in steps of 10 to 10^9 were within 2.4%.
- **Shipping.** The demo runs, `stet release` passes, and so does `stet prove deps` in a user's project.

### For the owner to decide
Each of these could hurt a user. The worst is first.
1. **All of a client's servers can be on one machine.** Take 100 machines with 32 ports each, named like `10.0.0.7:8000`, 1,000 clients and a minimum of 10. Then 800 clients use just one machine, and have nowhere to send when it fails. Order by name was settled, but README.md doesn't warn of this, and a zone for each machine would connect every client to all 100.
2. **A misspelled zone in an outage is ignored with no error.** In README.md's example of zones, `without(["West"])` succeeds, and still sends 6 of 15 parts to west. So does `without(["birch"])`, which names a server. The ticket on zones asked for unknown zones to be ignored.
3. **Clients that are missing side by side leave servers idle.** With 1,000 equal servers, a count of 1,000 clients and a minimum of 10, stop the last 20 clients, as a rolling restart or a scale-down would. Then 11 servers get nothing, though 98% of the clients are running.
4. **Losing 1% of the servers can close nearly half of the connections.** With that same fleet, removing the first 10 servers closes 4,555 of 10,000. While only positions 0 to 499 have heard, the busiest server gets 1.5 times its share. README.md's figures are only for a change in the number of clients.
5. **Tiny zones can use up the minimum.** Take 1,000 servers of weight 100 in one zone, nine of weight 1 in a zone each, 1,000 clients and a minimum of 10. Every client gets the nine and just one of the 1,000, which takes 99.99% of its traffic. README.md's warning about tiny zones speaks only of their connections.
6. **README.md asks too little of the range for `pick`.** It says "far more numbers than the subset has servers", but it's the smallest fraction that matters. Take canary (weight 1), main1 (500,000) and prod2 (499,999), 1 client and a minimum of 3. With 15 random bits, canary gets 1 pick in 32,768, which is 30 times its share, and if it's named "new" it gets none. With 24 bits it's within 8%. I don't count it as a bug, since no way of picking could give one in a million from 32,768 numbers.
