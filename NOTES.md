# Notes

## What must always hold
1. I never see a post before everything that its author could see when writing it.
2. Importing a bundle twice, or bundles out of order, does no harm.
3. Once we've exchanged everything, ship and shore show the same threads, in the same order.
4. Two replies are marked as crossed only when neither side had received the other.
5. A post that arrives late is unread for me, even if it sorts before posts that I've read.
6. A post that the board accepted is never lost, edited or deleted. If its bundle is lost, it's
   asked for and sent again. Its id never changes, even to repair a split.
7. Two replies in a thread whose authors couldn't see each other's are marked as crossed or as
   unseen, never both, and alike on both sides. Only the limits of 50 leave one out.
8. Nobody can shut out the newest operator.
9. One member's daily limit never stops another's post, or an import.
10. A download is exactly the bytes that the author attached, or is refused, whatever was lost,
    repeated or restored from a backup.
11. No post ever waits for a file's bytes, even a damaged file's, to be exported or to appear.
12. No bundle is larger than its `max_bytes`.
13. Every wanted file that can be read arrives if bundles keep being carried, whichever posts are
    named as `first`. Its request doesn't wait for other files to arrive.
14. Nobody else can tell which threads I've read, even from the server's log.

## Other rules
### Posts and reading
- An author "could see" every post on their side's board, in any thread, read or not. So one missing
  post holds back all the later ones from its side.
- A held post can't be read or answered. Only its count shows, at `GET /link`.
- Posts are ordered by how many posts their author could see, with the ship's first in a tie, and
  threads by their last post in that order. `crossed_with` and `unseen_with` have the first 50 in
  that order. Clocks play no part, so `written_at` may be out of order.
- Your own posts are never unread, and reading a thread doesn't mark it.
- A post that arrives while you're paging through a thread comes on your next page, even if it sorts
  earlier. A thread that gets a post while you're paging through the list may move to a page that
  you've passed.
- A member's daily count is of their posts on the board whose `written_at` is in that UTC day. So it
  includes those from before there was a limit, and a clock that's set back returns to that day's
  count.
- A post that's blank, has bad `files` or answers nothing gets its 400 or 404 even at the daily
  limit. Any post that's refused leaves its uploads free for another.

### Accounts and privacy
- Accounts and bookmarks stay on their side. The same name on the two sides is two people.
- A name is never freed. An operator can set a member's password, and so could post as them.
- The `role` in an operator's login is their place in the order that they were added, and one who's
  let back in has their old place. Operators from a release without that order share the first
  place, so they can't act on each other.
- No response, bundle or stored data tells who requested a file. The server's log may show that a
  member requested some file or marked some thread as read, though not which. It does show which
  post they answered.

### Imports and restores
- A bundle is refused as `diverged` if it gives one number to two different posts, or if its posts
  don't lead on from, or up to, the posts next to them that have already arrived. A release without
  `checkpoints` on either side prevents that second check, and then a post that says it saw less
  than the one before it stays held. The refusal changes only `diverged` at `GET /link`, and is
  still a 409 if that can't be saved. An import that's cut short doesn't clear the flag, and none
  clears a refusal that came after its own posts were saved.
- The board starts and can be read on a full disk, except at a new release's first start. If an
  import was cut short, the rest of its posts appear at the next start or import that has room to
  save them.
- A side that goes back to a backup forgets the requests made since. Those files are `on_request`
  again, and it keeps any pieces of them that still arrive.

### Carrying files
- Two files with the same bytes are requested and carried separately.
- A held post's small files are asked for, but don't count in `file_bytes_coming` until it appears.
- Requests go before this side's own pieces, even those put `first`, but take at most a tenth of
  `max_bytes` from them. If they don't all fit, they take turns: a newly wanted file joins the back
  of the line, and one that's waiting isn't taken as withdrawn. The smallest wanted file is asked
  for each time, and is the only one if posts leave no room for two. A file that has arrived is
  confirmed only by a bundle that asks for all the smaller ones, so until then `resend` may send it
  again.
- A bad `first` gets its 400 or 404 even if the export would be `too_small`.
- A piece counts as lost once the other side has imported the first bundle that had it, or a later
  one, and still lacks it. As with posts, each newer bundle that asks for it makes it due again, and
  an older one has no say.
- An export looks for damage only in the bytes that are next to go, so a file's earlier pieces may
  arrive, and other files get its room. A side that wants the file goes on asking, so it's named
  again after each such import. A disk that's only slow gets 503, and isn't damage.
- A release without files skips the pieces in a bundle that it accepts, and they're sent again once
  it's upgraded.
