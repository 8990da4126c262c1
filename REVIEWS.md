# Reviews

## 2027-01-07, of 54b6ac2
Two bugs were found. Neither makes a plan unsafe.

### Bugs
**1. Seven stuck lightpaths beside fixed ones stop the packing below them.**

Post a ring of 6 nodes and 10 channels, with every lightpath clockwise:
- a 1→3 on 1, and x 2→5 on 3
- fixed: h 6→1 on 1, b 4→6 on 2, and g 6→1 on 3
- on each of channels 4 to 10, a fixed 1→2 and a movable 2→1

The right plan brings x down to 1: a lights 2 and releases 1, and x lights 1 and releases 3. TICKET.md
says that a repack moves the others down as low as it can, and that "a fixed lightpath on a high
channel doesn't stop the packing below it". The program gives those two steps if channel 10's pair is
left out, or if the seven 2→1 are marked as fixed too.

As posted, the job is `done` with no steps, and x stays on 3.

It costs more on a real-sized ring. Six aged 16-node rings of 89 channels, with one lightpath fixed on
each channel, had their movable ones packed into 79 to 83 channels under six such pairs. Under seven,
they stayed on 86 to 89. It's rare by chance: at most one of 300 rings fixed at random showed it.

**2. One operator can take far more memory than README.md says, and lock the others out.**

README.md says that an operator who sets out to can take about 200 MB, of which jobs are 160 MB, and
that the longest plan found has 14 steps for each lightpath. So `STET_MEMORY=400M` should hold one.

This ring's 1,236 lightpaths get 38,929 steps, or 31 each, and end on the 512 channels that they began on:

    import json, random
    R, lit, paths = random.Random(18098179), {}, []
    R.choice(range(4)), R.randint(24, 47), R.randint(700, 1400), R.choice(range(2))
    def add(id, a, b, c, way="clockwise"):
        paths.append({"id": id.ljust(64, "x"), "from": a, "to": b, "direction": way, "channel": c})
        return paths[-1]
    for _ in range(1225):
        a, size, cw = R.randint(1, 48), R.randint(1, 25), R.random() < .5
        b, arc = (a + size - 1) % 48 + 1, {(a + i) % 48 for i in range(size)}
        free = [c for c in range(1, 507) if all(not arc & held for held, _ in lit.get(c, []))]
        if not free: continue
        c, id = R.choice(free), f"p{len(paths):04}"
        path = add(id, a, b, c) if cw else add(id, b, a, c, "counterclockwise")
        lit.setdefault(c, []).append((arc, path))
    for on in lit.values(): min(on, key=lambda p: len(p[0] - {1}) or 99)[1]["fixed"] = True
    for i in range(1, 7): add(f"f{i}", 1, 2, 506 + i)["fixed"] = True; add(f"m{i}", 2, 1, 506 + i)
    print(json.dumps({"nodes": 48, "channels": 512, "lightpaths": paths}))

Ann posted it under 242 names, which fills her quota, with no idempotency keys. The server grew from
20 MB to 375 MB, and took 307 MB after a restart. Restarted with `STET_MEMORY=400M`, it answered Bob's
first post, of README.md's north, with 507. With 450M it took it. Plain aged rings pass 14 as well:
one of 1,010 lightpaths, with none fixed, got 21,938 steps.

### For the owner to decide
Each of these was seen, and README.md or NOTES.md allows it.
- **A refused post leaves the old plan current.** Post north, and then post it with b's `fixed` as
  `"yes"`. That gets 400, and staff still see `is_current` on a plan that retunes b.
- **Retunes have no price.** The ring above orders 38,929 retunes and frees no channel. An aged ring
  of 1,125 lightpaths got 31,076, to bring its highest movable one from 512 to 459.
- **Rule 4 refuses room that would cost no channel.** With 4 nodes and 2 channels, a 1→2 and b 3→4 on
  1, and x 2→4 and y 1→3 wanted, x takes 2 and y gets `not_found`. Moving a to 2 would place y, and x
  has put 2 in use anyway. About 1 in 250 random room jobs lost a direct way like this, and two had a
  retune made after a channel was already free, just to keep the count.
- **Rule 4 keeps a lightpath on a fixed one's high channel.** That's NOTES.md's open question.
- **One stuck lightpath stops the packing below it, if it has its channel to itself.** In bug 1, swap
  the seven pairs for one movable 2→1 on channel 4. The plan has no steps.
- **A nearly full ring may not come down at all.** Several 96-channel rings, made by random hitless
  retunes from a packing on 90, were `done` with a movable lightpath still on 96.

### Tried, with nothing wrong
- A separate model carried out the repacks and room jobs of 15,000 small rings and 900 of 96 channels,
  and the repacks of 380 of 512, with up to 60% fixed. No step was unsafe, no outcome was false and no
  job failed. The slowest repack took 38 s, and the slowest of 96 channels 1.8 s, on a busy machine.
- Another operator, a stranger and a staff key on the job and key routes. Revoking a key or deleting
  an account under an open stream, and taking a deleted account's name.
- Odd ring names, ids, numbers and `after`, repeated JSON fields, repeated idempotency keys, 64 racing
  posts, the limit of 1,000 jobs and paging through them, and a small job behind another's backlog.
- Six restarts, three by kill, during one large repack, which ended with the same plan. A second
  server on the same data, and a journal that's damaged, missing or cut short, are refused. After a
  kill, though, one that's cut short is taken for a torn write, and the server starts on what's left.
