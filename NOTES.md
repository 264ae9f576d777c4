# Notes

## Open questions
- **Has a side "received" a post that it's still holding back?** Here it has, since the spec says
  "received" of crossing and "could see" of holding back. So a reply that's written while the other
  reply waits in the hold isn't marked as crossed with it, though its author couldn't read it.
- **What should happen when a side loses posts that it had exported,** as by going back to a backup?
  It would give their numbers to new posts. Imports are refused as `diverged` once a bundle shows
  that, and nothing repairs it but the lost data or a new board. Meanwhile both sides still take
  posts that can't be carried over, and only the operators see the refusals. A repair would have to
  give some posts new ids. A side that has lost only the other side's posts gets them again by
  itself.
- **Who may shut out an operator?** Here nobody can, nor set their password. A new `OPERATOR_NAME`
  adds a second operator, and the first keeps every power. Letting operators shut each other out
  would cover one who leaves, but a stolen operator's token could then lock out the rest.
- **Should members have a quota?** They have none, since nobody signs themselves up. But posts are
  kept in memory and can't be deleted, so one runaway script can fill a side in minutes. Posts and
  imports then fail until it has more memory, and everyone's later posts queue behind the flood.

## What must always hold
1. I never see a post before everything that its author could see when writing it.
2. Importing a bundle twice, or bundles out of order, does no harm.
3. Once we've exchanged everything, ship and shore show the same threads, in the same order.
4. Two replies are marked as crossed only when neither side had received the other.
5. A post that arrives late is unread for me, even if it sorts before posts that I've read.
6. A post that the board accepted is never lost or changed. If its bundle is lost, it's asked for
   and sent again.

## Other rules
- An author "could see" every post on their side's board, in any thread, read or not. So one missing
  post holds back all the later ones from its side.
- The board starts and can be read on a full disk. If an import was cut short, the rest of its posts
  appear at the next start or import that has room to save them.
- A held post can't be read or answered. Only its count shows, at `GET /link`.
- Posts are ordered by how many posts their author could see, with the ship's first in a tie, and
  threads by their last post in that order. Clocks play no part, so `written_at` may be out of
  order.
- Only replies in the same thread can cross. A post lists its first 50 crossings, and has
  `more_crossed` if there are others.
- Your own posts are never unread. Reading a thread doesn't mark it, and a bookmark never moves
  back.
- A post that arrives while you're paging through a thread comes on your next page, even if it sorts
  earlier. A thread that gets a post while you're paging through the list may move to a page that
  you've passed.
- Posts can't be edited or deleted.
- Accounts and bookmarks stay on their side, and nobody else can tell what you've read. The same
  name on the two sides is two people.
- A name is never freed. An operator can set a member's password, and so could post as them.
- A bundle that gives one number to two different posts is refused as `diverged`. So is one whose
  posts don't lead on from, or up to, the posts next to them that have already arrived.
- That second check needs the `checkpoints` in a bundle, which older releases neither write nor
  read. Without it, a post that says it saw less than the one before it stays held.
- Bundles are signed, and not encrypted.
