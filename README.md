# subsets
When thousands of clients share thousands of servers, each client can't hold a connection to every server. This package tells each client which few servers to use, and in what proportions, so that every server's load matches its weight exactly. The clients never talk to each other. Each needs only its own position, the number of clients and the weighted list of servers.

## Using it
Add the package with `stet add PATH/TO/THIS/FOLDER acme/subsets`, using any scope in place of `acme`. Each client builds a `Ring` from the list of servers, takes its own subset, and picks from that for each request.

```stet
import acme/subsets { Ring, Server }

fn main() {
  var servers: List<Server> = [
    Server { name: "ash", weight: 2 },
    Server { name: "birch" },  // The weight is 1 unless you say.
    Server { name: "cedar" },
    Server { name: "elm" },
  ]

  // This is the third of five clients, and it wants at least two servers.
  mine = Ring(servers, clients: 5, minimum: 2).subset(2)
  for share in mine.shares {
    Console.print("{share.server} gets {share.parts}/{mine.total_parts}")
  }

  // For each request, supply 64 random bits.
  Console.print("sending to {mine.pick(Random.bytes(8).load_le64(0))}")

  // When the servers or the clients change, work it out again.
  servers.push(Server { name: "fir", weight: 5 })
  next = Ring(servers, clients: 5, minimum: 2).subset(2)
  changes = next.changes_from(mine.servers())
  Console.print("open {changes.open}, close {changes.close}")
}
```
This prints the following, though the pick is random and can be any of the three servers.
```
birch gets 5/15
cedar gets 5/15
elm gets 5/15
sending to cedar
open ["fir"], close ["birch", "cedar"]
```
Read the [warnings](#warnings) before you use it on a real fleet.

## The calls
| Call | What it does |
|-|-|
| `Ring(servers, clients, minimum)` | Lays out the servers, which may be in any order, so that every client gets at least `minimum` of them, counted over all zones together. |
| `ring.subset(position)` | Returns the subset of one client. Positions count from 0. |
| `subset.shares`, `subset.total_parts` | Each server's fraction is exactly `parts / total_parts`. It isn't reduced, so all of a ring's clients have the same denominator. |
| `subset.servers()` | Returns the servers' names, in order. |
| `subset.parts_of(name)` | Returns a server's parts, which are 0 if it isn't in the subset. |
| `subset.pick(random)` | Picks the server for a request, given a random `u64`. |
| `subset.server_at(part)` | Picks with no rounding at all, from a number that you draw below `total_parts`. |
| `subset.changes_from(connected)` | Lists the connections to open and to close, given the names that you're connected to. |
| `subset.zone_of(name)` | Returns a server's zone, or none if it isn't in the subset. |
| `subset.without(zones)` | Returns the subset without the zones that are down. The other servers keep their parts, and `total_parts` is the sum of those. The result has all of a subset's calls. |

Three of the calls can fail, with a `Problem`.
- `Ring` fails if there are no clients, the minimum or a weight is negative, a name's entries conflict, no weight is positive, or the total weight times the number of clients reaches 2^63.
- `subset` fails if the position is negative, or isn't below the number of clients.
- `without` fails with "every zone is down" if nothing would remain.

A ring costs one sort of the servers, or three if they're in several zones. A subset costs one pass over them, however many clients there are. `without` is one pass over the subset, and a pick, `zone_of` or `parts_of` is a binary search of it. For up to 128 servers, `parts_of` scans them instead.

## How it works
The servers lie around a circle in order of name, each on a stretch as long as its weight. The circle is also cut into one equal slot for each client. A client takes an arc of a few slots, starting at its own, and divides its traffic by how much of each server the arc covers. All arcs are equally wide, so every point is covered equally often. Their width is the narrowest that gives every client its minimum.

## Zones and outages
Give the same zone to servers that fail together. Each zone has its own circle, and a client takes the same slots on all of them. So it sends each zone exactly that zone's share of the weight, and still has somewhere to send when one fails.

```stet
import acme/subsets { Ring, Server }

fn main() {
  servers = [
    Server { name: "ash", weight: 2, zone: "east" },
    Server { name: "birch", zone: "west" },
    Server { name: "cedar", zone: "east" },
    Server { name: "elm", zone: "west" },
  ]

  mine = Ring(servers, clients: 5, minimum: 3).subset(3)
  for share in mine.shares {
    zone = mine.zone_of(share.server) else continue
    Console.print("{share.server} in {zone} gets {share.parts}/{mine.total_parts}")
  }

  // West goes down. Keep `mine`, for when it returns.
  rest = mine.without(["west"])
  for share in rest.shares {
    Console.print("now {share.server} gets {share.parts}/{rest.total_parts}")
  }

  changes = rest.changes_from(mine.servers())
  Console.print("open {changes.open}, close {changes.close}")
}
```
This prints the following.
```
ash in east gets 4/15
birch in west gets 2/15
cedar in east gets 5/15
elm in west gets 4/15
now ash gets 4/9
now cedar gets 5/9
open [], close ["birch", "elm"]
```
A zone is any text, and zones are compared byte by byte, so "East" and "east" are two zones. A server that isn't given one is in the zone `""`, which is a zone like any other. A zone whose weights are all 0 is ignored, and `without` ignores a zone that it doesn't know.

## Repeated names
A list may name a server any number of times, as when it joins the answers of two registries. The first entry is kept and the later ones are skipped, so weights aren't added together. It counts as one server everywhere, including toward the minimum and the limit on total weight. Names are compared byte by byte, so "a" and "A" are two servers, and "s10" comes before "s2".

A name's entries have to agree on its weight and zone, except that entries which all have weight 0 may differ in zone. If they conflict, the list is refused with `duplicate_server`, which reads "server ash is listed with different weights or zones". Keeping the first would give different rings to clients that heard of the entries in different orders, and unbalance the load with no error. A negative weight is refused in any entry.

## Warnings
### The balance
- **All clients have to use the same servers, weights, zones, client count and minimum,** with one client at each position. While news of a resize is spreading, the load can be far off. Halfway from 1,000 clients to 1,100, some servers can get nothing and others nearly twice their share. In an outage, the load is exact once all clients leave out the same zones.
- **Give `pick` 64 random bits.** Its number has to be drawn evenly from a range, and picks follow the fractions only if the size of that range times the subset's smallest fraction is far more than one. With 15 bits, a server whose fraction is one in a million can get 30 times its share, or nothing.

### Having a server to spare
- **A client's servers in a zone are neighbors by name, so they can all be on one machine.** The package can't tell from names which servers fail together. Take 100 machines with 32 ports each, named like `10.0.0.7:8000`, 1,000 clients and a minimum of 10. Then 800 clients use just one machine, and have nowhere to send when it fails. A zone for each machine would connect every client to all 100. Instead, begin each name with the part that differs within a machine, as in `8000/10.0.0.7`. Each of those clients then uses 10 or 11 machines. All clients have to spell the names alike.
- **A server counts toward the minimum however small its share is.** With 5,000 clients, 4 equal servers and a minimum of 2, the first client sends 99.9% of its traffic to one server.
- **Every zone that has weight counts at least one server toward the minimum, however light it is.** Take 1,000 servers of weight 100 in one zone, nine of weight 1 in a zone each, 1,000 clients and a minimum of 10. Every client gets the nine and just one other, which takes 99.99% of its traffic. Raising the minimum makes up for it: with 19, every client gets the nine and ten others.
- **The minimum isn't promised in an outage.** It holds for the original subset, but what's left may be one server.

### The number of connections
- **The minimum isn't a maximum.** An arc has to be wide enough to get past the heaviest servers, and an arc of that width elsewhere covers many light ones. With 1,000 clients, a minimum of 10 and 1,000 servers of weight 1, each client gets 10 servers. Give one of those a weight of 100, and most clients get about 110.
- **Every client connects to every zone, so zones should be few, and none tiny.** A server that's alone in its zone holds a connection from every client, however light it is.
- **A resize moves every arc, and can replace most connections.** With 1,000 equal servers and a minimum of 10, going from 1,000 clients to 1,100 closes about 95% of them.

## What's proved
These hold for every input, with a repeated server counted once.

**The load**
- A client's fractions are positive, and add up to exactly one.
- When all clients send equal traffic, each server's combined share is exactly its share of the weight. Nothing goes to a server that has weight 0 or isn't listed.

**A subset, before any zone is left out**
- It has at least the minimum number of different servers, or all those of positive weight if there are fewer.
- It sends each zone exactly that zone's share of the weight, and `zone_of` gives the zone that the list gave.
- Its fractions are just what its arc covers on each zone's circle. If the arcs had fewer slots, some client would miss the minimum.
- With equal weights and a minimum of 1 or more, it has at most the minimum, plus the servers per client (rounded up), plus two for each zone after the first.
- With any weights and a minimum of 1 or more, it has fewer than `2 * zones + (total weight / clients + (minimum - 1) * heaviest) / lightest` servers. Here `heaviest` and `lightest` are the largest and smallest positive weights. Both limits count only the servers and zones that have weight.

**Outages**
- When all clients send equal traffic and leave out the same zones, each remaining server's combined share is exactly its share of the remaining weight. The zones that are left out get nothing, from fractions or from picks.
- `without` keeps the other servers' parts and zones, and adds no server. It fails if no weight remains, and only then.
- Leaving out zones one after another gives the same shares as leaving them out together. Their order doesn't matter, nor do repeated or unknown zones.

**The server list**
- Its order makes no difference. Two orders give the same ring, or are both refused with the same `Problem`.
- Listing a server again never adds to its share of the load. An exact repeat changes nothing. An entry with another weight or zone either gives the same ring, or gets the list refused.

**Picks and connections**
- Picks go only to the client's own servers, and allocate no memory.
- Of the numbers below `total_parts`, `server_at` gives each server for exactly as many as it has parts. Of all 2^64 numbers, `pick` gives each server for its fraction of them, rounded up or down.
- `changes_from` opens just the subset's servers that aren't connected, closes just the connections that aren't in the subset, and lists none twice. `servers()` and `open` are in order of name, and `close` is in the order given.

**Failures**
- Input is refused in the cases listed under "The calls", and in no others. The `Problem` is one that the input really has. If it has several, it's the first in the order that NOTES.md gives.
- Every call ends, and none overflows or panics, with one exception that's checked at run time: `server_at` panics if `part` is negative, or isn't below `total_parts`.

The proofs suppose that memory doesn't run out, and say nothing of how long a call takes. They can't show that your clients agree on their input, send equal traffic or supply evenly random numbers.

To prove that your own function can't panic when it calls the package, write `claim never panics` in it. Don't use a `must not panic` line for that, since Stet then rejects the calls as unproved.

## What's only tested
- `pick` follows the fractions with fewer than 64 random bits, within the limit that its warning gives.
- Names and zones are compared byte by byte.
- Names that begin with the port spread a client over machines. In those tests, all machines have the same ports and weights.
- Raising the minimum makes up for tiny zones.
- Each `Problem` has the right wording, and the words of `Ring`'s refusals fit the input.
- The calls are fast on large input. Scripts time a ring, a resize, an outage and a million picks with 500,000 servers, and rings from a million entries that name 500,000 servers, or just one. Another times `parts_of`, `zone_of` and picks in a subset of 200,000, before an outage and after.

The tests also compare arcs and shares with a slow, plain model, and check a fleet of 5,000 clients and 10,000 servers.

## Working on the package
Run these in the package's folder.

| Command | What it does |
|-|-|
| `stet run demo/main.stet` | Runs the demo, which shows a whole fleet's shares, its load and a resize. |
| `stet test` | Runs the tests. |
| `stet test --scripts` | Runs the tests, and the scripts in test/ too. |
| `stet prove` | Proves the claims. With `--list-claims`, it lists them. |

A change has to pass `stet prove --thorough` and `stet test --thorough --scripts`, and to keep the rules in NOTES.md.

**tests/** has the tests, with a file for each subject, and their shared helpers in tests/helpers.tests. They use only the package's public names. The few that need its private ones are in subsets.tests, and the model is in model.tests. **test/** has scripts, which are whole programs that check and time the package on large input.

The code starts at subsets.stet, which has the ring. server_list.stet checks the caller's list, arcs.stet lays it out, and width.stet finds the width. traffic.stet has a subset's calls, and zone_list.stet stores its zones.

The claims about a whole fleet, and about one client from its input to its subset, are in proved.stet. Those about the list's order and its repeats are in proofs/agreement.stet, those about the counts of picks in proofs/picks.stet, and those about one outage after another in proofs/outage.stet. layout.stet defines what an arc covers, from the caller's list alone. The spec functions and the model may look like copies of the code. Keep them apart from it, so that one slip can't change both.
