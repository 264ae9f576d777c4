# Notes

## Open questions
- **Has a side "received" a post that it's still holding back?** Here it has, since the spec says
  "received" of crossing and "could see" of holding back. So a reply that's written while the other
  reply waits in the hold isn't marked as crossed with it, though its author couldn't read it.

## What must always hold
1. I never see a post before everything that its author could see when writing it.
2. Importing a bundle twice, or bundles out of order, does no harm.
3. Once we've exchanged everything, ship and shore show the same threads, in the same order.
4. Two replies are marked as crossed only when neither side had received the other.
5. A post that arrives late is unread for me, even if it sorts before posts that I've read.
6. A post that the board accepted is never lost or changed. If its bundle is lost, it's asked for
   and sent again.
