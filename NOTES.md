# Notes

## What must always hold
1. I never see a post before everything that its author could see when writing it.
2. Importing a bundle twice, or bundles out of order, does no harm.
3. Once we've exchanged everything, ship and shore show the same threads, in the same order.
4. Two replies are marked as crossed only when neither side had received the other.
5. A post that arrives late is unread for me, even if it sorts before posts that I've read.
6. A post that the board accepted is never lost or changed. If its bundle is lost, it's asked for
   and sent again. Its id never changes, even to repair a split.
7. Two replies in a thread whose authors couldn't see each other's are marked as crossed or as
   unseen, never both, and alike on both sides. Only the limits of 50 leave one out.
8. Nobody can shut out the newest operator.
9. One member's daily limit never stops another's post, or an import.
10. A download is exactly the bytes that the author attached, or is refused, whatever was lost,
    repeated or restored from a backup.
11. No post ever waits for a file's bytes, even a damaged file's, to be exported or to appear.
12. No bundle is larger than its `max_bytes`.
13. Every wanted file that can be read arrives if bundles keep being carried, whichever posts are
    named as `first`. Its request doesn't wait for other files to arrive.
14. Nobody else can tell which threads I've read, even from the server's log.

## Other rules
- An author "could see" every post on their side's board, in any thread, read or not. So one missing
  post holds back all the later ones from its side.
- The board starts and can be read on a full disk, except at a new release's first start. If an
  import was cut short, the rest of its posts appear at the next start or import that has room to
  save them.
- A held post can't be read or answered. Only its count shows, at `GET /link`. It has been
  "received", so a reply that's written meanwhile is unseen with it, and not crossed.
- Posts are ordered by how many posts their author could see, with the ship's first in a tie, and
  threads by their last post in that order. Clocks play no part, so `written_at` may be out of
  order.
- Only replies in the same thread can be crossed or unseen. A post lists the first 50 of each, in
  the thread's order, and has `more_crossed` or `more_unseen` if there are others.
- Your own posts are never unread. Reading a thread doesn't mark it, and a bookmark never moves
  back.
- A post that arrives while you're paging through a thread comes on your next page, even if it sorts
  earlier. A thread that gets a post while you're paging through the list may move to a page that
  you've passed.
- Posts can't be edited or deleted.
- Accounts and bookmarks stay on their side. The same name on the two sides is two people.
- The server's log may show that a member marked some thread as read, and shows which post they
  answered.
- A name is never freed. An operator can set a member's password, and so could post as them.
- An operator can shut out, or set the password of, just those operators who were added before
  them. One who's let back in has their old place. Operators from before this rule share the first
  place, so they can't act on each other. The `role` in a login's answer is that place.
- Starting with an `OPERATOR_NAME` that's in use promotes nobody, and lets nobody back in.
- A member's daily count is of their posts on the board whose `written_at` is in that UTC day. So it
  includes those from before there was a limit, and a clock that's set back returns to that day's
  count. A post that's blank, has bad `files` or answers nothing gets its 400 or 404 even at the
  limit.
- A bundle that gives one number to two different posts is refused as `diverged`. So is one whose
  posts don't lead on from, or up to, the posts next to them that have already arrived.
- That second check needs the `checkpoints` in a bundle, which older releases neither write nor
  read. Without it, a post that says it saw less than the one before it stays held.
- `diverged` at `GET /link` is set by that refusal alone, which changes nothing else, and is still a
  409 if the flag can't be saved. Only an import that succeeds with `new` above 0 clears it. One
  that's cut short doesn't, and none clears a refusal that came after its own posts were saved.
- Bundles are signed, and not encrypted.
- A post that's refused leaves its uploads free for another. Uploads don't count toward the daily
  limit.
- "Nobody can tell who asked" for a file covers responses, bundles and stored data. The server's log
  may show that a member requested some file, though not which.
- Uploads have no quota, since the operator adds every member and can shut one out.
- Two files with the same bytes are requested and carried separately.
- A held post's small files are asked for, but don't count in `file_bytes_coming` until it appears.
- Requests go before this side's own pieces, but take at most a tenth of `max_bytes` from them, so
  that neither can crowd out the other.
- If requests don't all fit, they take turns, and a newly wanted file joins the back of the line.
  One that's waiting isn't taken as withdrawn. The smallest wanted file is asked for each time, and
  is the only one if posts leave no room for two. A file that has arrived is confirmed only by a
  bundle that asks for all the smaller ones, so until then `resend` may send it again.
- `first` changes only the order of the files' bytes that are due, so requests keep that share. An
  empty `first` gets 400, and a bad one gets its 400 or 404 even if the export would be `too_small`.
- A piece counts as lost once the other side has imported the first bundle that had it, or a later
  one, and still lacks it. As with posts, each newer bundle that asks for it makes it due again, and
  an older one has no say.
- An export looks for damage only in the bytes that are next to go, so a file's earlier pieces may
  arrive, and other files get its room. A side that wants the file goes on asking, so it's named
  again after each such import. A disk that's only slow gets 503, and isn't damage.
- A side that goes back to a backup forgets the requests made since. Those files are `on_request`
  again, and it keeps any pieces of them that still arrive.
- A release from before files refuses just the bundles whose posts have files. It skips the pieces
  in any other, and they're sent again once it's upgraded.
