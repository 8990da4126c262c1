# Notes

## Open questions
None.

## Rules that must always hold
1. No two lightpaths ever share a channel on a link, even while one of them holds two channels.
2. A retune never drops traffic: its new channel is free along the whole arc before it starts.
3. A plan changes only channels, and never a lightpath's endpoints or direction.
4. A plan never leaves the lightpaths that I posted as lit on more distinct channels than they
   started on.
5. A step or an entry of `wanted` that my field staff have been shown is never changed, and a job
   that was accepted finishes, even after a crash.
6. An unchanged ring gets its earlier plan back, and a changed ring never does.
7. Only I can change my jobs, and only I and my field staff can see them.
8. A step names one lightpath, and a job's counts and status are true of its steps.
9. A plan is marked as current only if it's for the last occupancy that was accepted for that ring.
10. No post ever takes my jobs over my quota, and other operators' jobs never count against it.
11. The quota never stops a job that was accepted, or keeps an unchanged ring from getting its
    earlier plan.
12. While sign-up is closed, nobody gets a new account.
13. The channel given to a new lightpath is free along its whole arc after its `after_step`, and no
    later step or new lightpath takes it there.
14. `link_full` is said just when it's true, and a lightpath that isn't placed costs me no retunes.
15. A job's result is just what carrying out its plan leaves lit.
16. No step of any job retunes a fixed lightpath, even to park it for a while.
17. A ring with no fixed lightpath gets the repack that it did before any could be fixed, with all
    its guarantees. Its first wanted lightpath is placed whenever it was then, in no more retunes.
18. Lightpaths that are stuck on fixed ones' channels never stop the packing below them.

## Other rules
- Two lightpaths that cross a link in opposite directions clash if they're on the same channel.
- A lightpath is movable unless it's fixed. A repack brings the highest movable one as low as it finds
  a way to, whatever that costs in retunes. It may move others up for that, but only to below it.
- When a repack is done, no movable lightpath has a lower channel free on its arc. The exception is
  rule 4's: one that shares a fixed lightpath's channel doesn't take an unused one if the ring is on
  as many channels as it started on. With none fixed, the channels in use are 1 to `channels_after`.
- Nor could a channel then be emptied just by moving its lightpaths to the others in use, leaving out
  those above the highest movable lightpath.
- A lightpath is stuck if the search finds no way down for it. One on a fixed lightpath's channel is
  tried again once others have moved, until a few seconds' work has gone on stuck ones. So on a large
  ring, a repack of the result may gain a little more, and a restart may change the steps still to come.
- Partway through a plan, a lightpath may be parked on a higher or an unused channel, so it may be
  retuned more than once. It's safe to stop after any step, but the ring may then be on more channels.
- A room job's steps and entries all appear at once, when it's done. Until then, or if it fails, its
  plan has no steps and an empty `wanted`. A plan's `after` leaves out steps, but never entries.
- A wanted lightpath that needed retunes gets the lowest channel that's free after them.
- A wanted lightpath that has a fixed one in its way on every channel gets `not_found`, unless a link
  is full. One that's placed isn't fixed in the result.
- Only the first wanted lightpath is compared with a full repack. If the repack's way is taken, the
  plan has just those of its steps that the lightpath needs.
- A ring is unchanged if its operator, name, nodes, channels, lightpaths and `wanted` are the same as
  in a job that hasn't failed or been deleted. The order of `wanted` matters, and that of the lit
  lightpaths doesn't. The same ones have to be fixed. If that job is still running, it's shared.
- An outdated job still runs to its end, and is current again if its occupancy is posted again.
  Deleting a ring's current job leaves it with none.
- An occupancy is refused with 400 if two lightpaths clash or have the same id, or if one starts where
  it ends, or names a node or a channel that the ring lacks. An id or a ring's name has 1 to 64 bytes.
- A wanted lightpath is refused with the same errors as a lit one, and a `field` such as `wanted[0]`.
  Two lists that hold over 4,096 together get `too_many_lightpaths`. A `wanted` of null gets 400.
- A `fixed` that isn't true or false gets 400 `bad_request`, and one on a wanted lightpath gets 400
  `unknown_name`.
- A wanted lightpath counts toward the quota whether or not it's placed.
- A ring's name is part of a path. One that's too long gets 404, and one that's `.` or `..`, or has a
  slash or a control character, gets 400.
- There are four workers. Up to four of an operator's jobs run at once, oldest first, and operators
  take turns. A turn takes about a second on the largest rings, and several on some very full ones.
- A repack's steps arrive in batches, at most one for each turn. Most rings need only one.
- A job's event stream stays open after it's done, and also fires when its ring is posted again.
- A job fails only if it crashes three times with no restart of the server between them. The steps
  that it already has are still safe, but it has no result. A job that's done or failed stays so.
- While the disk is full, or others' data leaves no memory, a job waits and is tried every 5 seconds.
- A post that repeats an `idempotency-key` within a day changes nothing. It gets the first post's job
  as it is now, which may no longer be current, or 409 if that job has been deleted.
- A job past the limit of 1,000 gets 409, whose error is `over_quota` if it's past the quota too.
  Jobs are kept until they're deleted.
- An operator who is over their quota gets no new job, even for a ring with no lightpaths. A ring
  whose job failed needs a new one, and the failed job counts until it's deleted.
- Deleting an account deletes its jobs, and its field staff's keys get 401 from then on.
