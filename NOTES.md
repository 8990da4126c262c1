# Notes

## Open questions
None.

## Rules that must always hold
1. No two lightpaths ever share a channel on a link. A retune's new channel is free along the whole
   arc before it starts, so it never drops traffic.
2. A plan changes only channels, and never a lightpath's endpoints or direction. No step retunes a
   fixed lightpath, even to park it for a while.
3. A plan never leaves the lightpaths that I posted as lit on more distinct channels than they
   started on.
4. A step or an entry of `wanted` that my field staff have been shown is never changed.
5. A job that was accepted finishes, even after a crash, and even if I'm over my quota.
6. An unchanged ring gets its earlier plan back, whatever my quota, and a changed ring never does.
7. Only I can change my jobs, and only I and my field staff can see them.
8. A step names one lightpath, and a job's counts, status and result are true of its steps.
9. A plan is marked as current only if it's for the last occupancy that was accepted for that ring.
10. No post ever takes my jobs over my quota, and other operators' jobs never count against it.
11. While sign-up is closed, nobody gets a new account.
12. The channel given to a new lightpath is free along its whole arc after its `after_step`, and no
    later step or new lightpath takes it there.
13. `link_full` is said just when it's true, and a lightpath that isn't placed costs me no retunes.
14. Lightpaths that are stuck on fixed ones' channels never stop the packing below them.

## Other rules

### Repacks
- To bring the highest movable lightpath down, a repack may move others up, but only to below it. It
  does so whatever that costs in retunes.
- Partway through a plan, a lightpath may be parked on a higher or an unused channel, so it may be
  retuned more than once. It's safe to stop after any step, but the ring may then be on more channels.
- A stuck lightpath on a fixed one's channel is tried again once others have moved, until a few
  seconds' work has gone on stuck ones. So on a large ring, a repack of the result may gain a little
  more, and a restart may change the steps still to come.
- Steps arrive in batches, at most one for each turn on a worker. Most rings need only one.

### Room jobs
- Until a room job is done, or if it fails, its plan's `wanted` is empty. A plan's `after` leaves out
  steps, but never entries.
- A wanted lightpath that needed retunes gets the lowest channel that's free after them.
- A wanted lightpath that has a fixed one in its way on every channel gets `not_found`, unless a link
  is full. One that's placed isn't fixed in the result.
- Only the first wanted lightpath is compared with a full repack. If the repack's way is taken, the
  plan has just those of its steps that the lightpath needs.

### Posts
- A job is reused only for the same operator and ring name. If it's still running, it's shared.
- An occupancy is refused with 400 if two lightpaths clash or have the same id, or if one starts where
  it ends, or names a node or a channel that the ring lacks. An id or a ring's name has 1 to 64 bytes.
- A wanted lightpath is refused with the same errors as a lit one, and a `field` such as `wanted[0]`.
  Two lists that hold over 4,096 together get `too_many_lightpaths`. A `wanted` of null gets 400.
- The error for a `fixed` that isn't true or false is `bad_request`, and for one on a wanted lightpath
  it's `unknown_name`.
- A ring's name is part of a path. One that's too long gets 404, and one that's `.` or `..`, or has a
  slash or a control character, gets 400.
- A job past the limit of 1,000 gets 409 `conflict`, or `over_quota` if it's past the quota too. Even
  a ring with no lightpaths gets no new job while its operator is over the quota.

### Jobs and accounts
- There are four workers. Up to four of an operator's jobs run at once, oldest first, and operators
  take turns. A turn takes about a second on the largest rings, and several on some very full ones.
- An outdated job still runs to its end. Jobs are kept until they're deleted, and deleting a ring's
  current job leaves it with none.
- A job fails only if it crashes three times with no restart of the server between them.
- While the disk is full, or others' data leaves no memory, a job waits and is tried every 5 seconds.
- A job's event stream stays open after it's done, and also fires when its ring is posted again.
- A page of `GET /jobs` lists 50 jobs, or its `limit`, which may be 1 to 200.
- A staff key's secret is shown only when it's issued, and the key outlasts its operator's login.
- Deleting an account deletes its jobs, and its field staff's keys get 401 from then on. Its name can
  then be taken again.
