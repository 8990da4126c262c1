# Notes

## Open questions
- **Who is an operator, and who are their field staff?** The spec doesn't say. Anyone who can reach
  the server may sign up as an operator, and field staff use read-only keys that their operator issues.
- **Does each direction round the ring have a fiber of its own?** The spec says that no two
  lightpaths share a channel on any link, so two that cross a link in opposite directions clash too.
- **What is a freed channel worth, in retunes?** The spec gives no price, so the search frees every
  channel that it can, even if the last one takes many retunes.

## Rules that must always hold
1. No two lightpaths ever share a channel on a link, even while one of them holds two channels.
2. A retune never drops traffic: its new channel is free along the whole arc before it starts.
3. A plan changes only channels, and never a lightpath's endpoints or direction.
4. A plan never leaves my ring on more distinct channels than it started with.
5. A step that my field staff have been shown is never changed, and a job that was accepted
   finishes, even after a crash.
6. An unchanged ring gets its earlier plan back, and a changed ring never does.
7. Only I can change my jobs, and only I and my field staff can see them.
