# Reviews

## 2027-01-07, of a35e692
This looked where the review below didn't. Two more bugs were found, and neither makes a plan unsafe.
The code hasn't changed since that review, so its two are still there.

### Bugs
**1. A room job orders 212 retunes where 9 would do, or says `not_found`.**

This aged ring has 32 nodes, 96 channels and 1,247 lightpaths of two links each, with none fixed. It
wants x 1→17, half way round.

    import json, random
    R, lit, paths = random.Random(28), set(), []
    for _ in range(1300):
        a = R.randint(1, 32)
        b = a % 32 + 1
        free = [c for c in range(1, 97) if not {(a, c), (b, c)} & lit]
        if not free: continue
        c = R.choice(free)
        lit |= {(a, c), (b, c)}
        paths.append({"id": f"p{len(paths)}", "from": a, "to": b % 32 + 1,
                      "direction": "clockwise", "channel": c})
    x = {"id": "x", "from": 1, "to": 17, "direction": "clockwise"}
    print(json.dumps({"nodes": 32, "channels": 96, "lightpaths": paths, "wanted": [x]}))

Nine retunes clear channel 82: p367 lights 7, p730 3, p764 4, p177 32, p249 3, p488 3, p188 19, p870 4
and p55 4. The program gives just those if every other lightpath is marked as fixed. README.md promises
"just the few retunes that it takes", and the ticket for room jobs (71731b5) says that the search keeps
its chains short. That ticket was filed because a repack's 138 to 358 retunes were too much field work.

As posted, the plan has 212 steps, and x is placed on 95 after the last. Nothing warns of it. If y 24→25
is wanted first, y takes channel 3 with no steps and x gets `not_found`, though the same nine still work.

Of 1,463 seeds in place of 28, 30 got over 100 steps. A simple search found 9 to 13 for 21 seeds that
got 44 to 317. It depends on the traffic. With a blocked lightpath wanted on rings of 12 to 64 nodes, a
plan was over twice as long as that search's, or was missed, on 23 of 1,467 rings whose lightpaths all
had two links or all had three, and on 2 of 4,421 with mixed lengths. The release before `fixed` also
gives the 212 steps, so a cure changes plans that NOTES.md's rule 17 holds still.

**2. Just one stuck lightpath beside a fixed one can stop the packing below them.**

The review below needed seven. Post a ring of 10 nodes and 6 channels, with every lightpath clockwise:
- a 2→4 and b 9→10 on 1, c 4→1 on 2, d 6→3 on 3, e 2→5 and k 7→10 on 4, x 4→7 on 5, and m 6→8 on 6
- fixed: g 6→7 on 1, h 7→3 on 5, and f 8→5 on 6

The right plan brings x down to 4 and e to 1: a lights 2, e lights 1, and x lights 4. TICKET.md says
that "a fixed lightpath on a high channel doesn't stop the packing below it". No hitless retunes can
ever move m, by an exhaustive search, and the program gives those three steps if m is fixed or left out.

As posted, the job is `done` with no steps. It's rare, and costs little. Of 9,734 rings of 40 or 96
channels that ended with a movable lightpath on a fixed one's top channel, 29 had their others come down
1 to 3 channels further when the result was posted with that channel's lightpaths all fixed.

### For the owner to decide
- **`not_found` is likelier for a later wanted lightpath than the first,** since only the first falls
  back on a repack. NOTES.md allows that. README.md's advice, to post it first, leads to bug 1's 212 steps.
- **A small job waits for a whole turn of another operator's.** Behind four large repacks, north took
  up to 3 s on four cores, 7 s on two and 13 s on one. Posts and logins weren't held up.
- **Staff who share a key share 100 event streams.** The next gets 429, and README.md doesn't say so.

### Tried, with nothing wrong
- Upgrading from three earlier releases, stopped or killed with jobs unfinished. Steps, keys, sessions,
  reuse, idempotency keys and quota totals all carried over. The last release refuses data with `fixed`.
- With none fixed, 523 rings of 96 channels and 37 of 512 got the last release's plans and results, as
  repacks and with 16 wanted.
- 9,400 room jobs with 16 blocked lightpaths wanted, on 16 to 512 channels. None failed, no step was
  unsafe, and the first was placed whenever a repack left it room. Up to 96 channels, none took more than
  the cheapest direct way. The slowest took 6 s. A forced chain of 499 retunes was found.
- 5,766 repacks of short, long and equal lightpaths. None failed, and the slowest took 31 s.
- 40 readers of a 14 MB plan at once. 100 streams, as their plan was outdated and made current again.
  A stream ends within 30 s of a logout, and until then says only `changed`.
- An idempotency key with another body, ring or operator, or after a refusal. Paging while deleting.
  Odd quotas. 1,500 large posts and deletes, which left memory and disk level.
- Deleting a busy account at its quota, and then a kill. Writes that failed for 12 s in the middle of a
  repack, which went on to the same plan.

## 2027-01-07, of 54b6ac2
Two bugs were found. Neither makes a plan unsafe.

### Bugs
**1. Seven stuck lightpaths beside fixed ones stop the packing below them.**

Post a ring of 6 nodes and 10 channels, with every lightpath clockwise:
- a 1→3 on 1, and x 2→5 on 3
- fixed: h 6→1 on 1, b 4→6 on 2, and g 6→1 on 3
- on each of channels 4 to 10, a fixed 1→2 and a movable 2→1

The right plan brings x down to 1: a lights 2 and releases 1, and x lights 1 and releases 3. TICKET.md
says that a repack moves the others down as low as it can, and that "a fixed lightpath on a high
channel doesn't stop the packing below it". The program gives those two steps if channel 10's pair is
left out, or if the seven 2→1 are marked as fixed too.

As posted, the job is `done` with no steps, and x stays on 3.

It costs more on a real-sized ring. Six aged 16-node rings of 89 channels, with one lightpath fixed on
each channel, had their movable ones packed into 79 to 83 channels under six such pairs. Under seven,
they stayed on 86 to 89. It's rare by chance: at most one of 300 rings fixed at random showed it.

**2. One operator can take far more memory than README.md says, and lock the others out.**

README.md says that an operator who sets out to can take about 200 MB, of which jobs are 160 MB, and
that the longest plan found has 14 steps for each lightpath. So `STET_MEMORY=400M` should hold one.

This ring's 1,236 lightpaths get 38,929 steps, or 31 each, and end on the 512 channels that they began on:

    import json, random
    R, lit, paths = random.Random(18098179), {}, []
    R.choice(range(4)), R.randint(24, 47), R.randint(700, 1400), R.choice(range(2))
    def add(id, a, b, c, way="clockwise"):
        paths.append({"id": id.ljust(64, "x"), "from": a, "to": b, "direction": way, "channel": c})
        return paths[-1]
    for _ in range(1225):
        a, size, cw = R.randint(1, 48), R.randint(1, 25), R.random() < .5
        b, arc = (a + size - 1) % 48 + 1, {(a + i) % 48 for i in range(size)}
        free = [c for c in range(1, 507) if all(not arc & held for held, _ in lit.get(c, []))]
        if not free: continue
        c, id = R.choice(free), f"p{len(paths):04}"
        path = add(id, a, b, c) if cw else add(id, b, a, c, "counterclockwise")
        lit.setdefault(c, []).append((arc, path))
    for on in lit.values(): min(on, key=lambda p: len(p[0] - {1}) or 99)[1]["fixed"] = True
    for i in range(1, 7): add(f"f{i}", 1, 2, 506 + i)["fixed"] = True; add(f"m{i}", 2, 1, 506 + i)
    print(json.dumps({"nodes": 48, "channels": 512, "lightpaths": paths}))

Ann posted it under 242 names, which fills her quota, with no idempotency keys. The server grew from
20 MB to 375 MB, and took 307 MB after a restart. Restarted with `STET_MEMORY=400M`, it answered Bob's
first post, of README.md's north, with 507. With 450M it took it. Plain aged rings pass 14 as well:
one of 1,010 lightpaths, with none fixed, got 21,938 steps.

### For the owner to decide
Each of these was seen, and README.md or NOTES.md allows it.
- **A refused post leaves the old plan current.** Post north, and then post it with b's `fixed` as
  `"yes"`. That gets 400, and staff still see `is_current` on a plan that retunes b.
- **Retunes have no price.** The ring above orders 38,929 retunes and frees no channel. An aged ring
  of 1,125 lightpaths got 31,076, to bring its highest movable one from 512 to 459.
- **Rule 4 refuses room that would cost no channel.** With 4 nodes and 2 channels, a 1→2 and b 3→4 on
  1, and x 2→4 and y 1→3 wanted, x takes 2 and y gets `not_found`. Moving a to 2 would place y, and x
  has put 2 in use anyway. About 1 in 250 random room jobs lost a direct way like this, and two had a
  retune made after a channel was already free, just to keep the count.
- **Rule 4 keeps a lightpath on a fixed one's high channel.** That's NOTES.md's open question.
- **One stuck lightpath stops the packing below it, if it has its channel to itself.** In bug 1, swap
  the seven pairs for one movable 2→1 on channel 4. The plan has no steps.
- **A nearly full ring may not come down at all.** Several 96-channel rings, made by random hitless
  retunes from a packing on 90, were `done` with a movable lightpath still on 96.

### Tried, with nothing wrong
- A separate model carried out the repacks and room jobs of 15,000 small rings and 900 of 96 channels,
  and the repacks of 380 of 512, with up to 60% fixed. No step was unsafe, no outcome was false and no
  job failed. The slowest repack took 38 s, and the slowest of 96 channels 1.8 s, on a busy machine.
- Another operator, a stranger and a staff key on the job and key routes. Revoking a key or deleting
  an account under an open stream, and taking a deleted account's name.
- Odd ring names, ids, numbers and `after`, repeated JSON fields, repeated idempotency keys, 64 racing
  posts, the limit of 1,000 jobs and paging through them, and a small job behind another's backlog.
- Six restarts, three by kill, during one large repack, which ended with the same plan. A second
  server on the same data, and a journal that's damaged, missing or cut short, are refused. After a
  kill, though, one that's cut short is taken for a torn write, and the server starts on what's left.
