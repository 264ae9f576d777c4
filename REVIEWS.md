# Reviews

## 2027-01-08, of a8056a4

**No bug was found.** Six known gaps could hurt a user, and are listed below for the owner.

### What was tried
All of it was on the built program, unless it says otherwise.
- 60 random voyages against a separate model, with files, `first`, `resend`, bundles from 10,000
  bytes up, losses, repeats and kills. Half had restores that lose none of a side's own posts. The
  boards ended alike, every wanted file downloaded exactly, and no bundle was too large. The order
  of pieces was right, and so were `bytes-left` and the crossed and unseen lists, which were
  compared in the half without restores.
- Odd names for files and members, odd text, bad ids and queries, a retried upload, and bundles
  that were cut short, doubled or given a BOM or a line ending.
- 7,200 of the longest posts released by one import (0.8 s), unread threads among 150,000 (0.4 s),
  and 40 callers at once uploading or downloading 5 MB.
- The release from before files on one side, and then its upgrade. Nothing was lost.
- Requesting a file adds no copy of the member's id to the data folder.

### For the owner to decide
1. **Should a large file's request be able to go ahead of smaller ones?** `first` does nothing until
   the request has arrived, and when requests don't all fit, the largest files' are left out. The
   ship requests 80 photos of 60,000 bytes and a chart of 400,000, while it's sending 5,000,000
   bytes of its own. Each link carries 100,000 bytes each way, and the shore always names the chart
   as `first`. The chart takes 27 links, against 6 when the ship has nothing to send. Until the
   22nd, it's `coming` aboard and gets no bytes, while the shore's `first-bytes-left` is 0, as if it
   had gone. At 10,000 bytes, ten photos keep it from starting until the 53rd link.
2. **May the server's log show what a member has read?** NOTES.md says that nobody else can tell.
   When ann marks ship-1 as read, the log gets `POST /threads/:id/read caller <ann's id> on ship-1`,
   with the time. Its one exception for the log is that a member requested some file.
3. **Should both sides be told of a split?** ship-2 is carried ashore, and the ship goes back to a
   backup from before it. The ship now refuses every bundle, so nothing written ashore arrives. But
   the shore accepts the ship's bundles, and its `diverged` stays false until the ship posts again.
4. **Should a full disk stop the link?** Uploads have no quota, since a member can be shut out. Once
   writes failed, exports, imports, logins and shutting that member out all got 507, while those
   who were signed in could still read. That was with a limit on file size, and all but the import
   on a simulated full disk too. Neither lets the store use its reserve, which is meant to let
   logins and an operator's changes through, so try a real full disk before relying on either answer.
5. **Should lost pieces be sent twice when bundles cross?** If both sides export before either
   imports, the other side's bundle asks again for the pieces that have just been resent. After the
   chart's six bundles were lost, it took 11 more that way, and 6 when the sides took turns.
6. **Should a post with files hold up earlier posts, while the other side isn't upgraded?** ship-1,
   "Winch is down", has no file, and ship-2 has one. They share every bundle that carries them, so
   the old release refuses both. README.md warns only that later posts wait.

## 2027-01-08, a second review, of 51ffc1b

**One bug was found.** It takes damage to the disk to bring it about. Four more gaps follow it.

### Bug: one damaged file stops posts from being exported
**Input.**
1. The ship opens ship-1 with a chart of 400,000 random bytes, and it's carried ashore. It also
   uploads five files of 5,000,000 bytes, so that the store moves the chart out of its journal.
2. Wait two seconds, and stop the ship. Find the chart's bytes 1,000 to 1,031 in
   `DATA/store/*.table`, flip one bit of them, and start it again. The chart's download gets 500, as
   it should, and a new post, ship-2, is still carried ashore.
3. A member ashore requests the chart, and that bundle is carried aboard.
4. The ship writes ship-3, "Winch is down", with no file, and exports.

**The right answer** is a bundle that has ship-3, though the chart can't be sent. Rule 11 in NOTES.md
says that no post ever waits for a file's bytes, to be exported or to appear.

**The program** answered 500 `damaged` to all of 40 exports, over a restart and 40 imports. They
included `max_bytes` 10,000, `resend=true` and `first=ship-3`. The post never came ashore, while
`/healthz` said ok and posting still got 201. A post leaves only when later ones overflow its bundle,
so the newest always stays behind. The error doesn't say which file it is, and no route takes a
request back. Without the flipped bit, all 40 exports got 200.

### What else was tried
All of it was on the built program, and showed no bug.
- 300 random voyages whose restores may lose a side's own posts. No post appeared without the very
  posts that its author saw, and no download was wrong. In 202 the boards ended alike, and in the
  other 98 an import was refused as `diverged`.
- Posts, uploads, retries under one key, exports, imports and readers, all at once on both sides.
  The daily limit held exactly, and each reader met each of 801 posts once, as unread.
- The journal's files and a table cut short, emptied, removed or given a flipped bit. The start or the
  one download was refused, or nothing was lost. Also a data folder that was reached by a link,
  opened twice, or replaced while in use.
- Strangers and members at the operator's routes, odd operators' names and bundle keys, and a retry
  after a new password or being shut out.
- Upgrades from 31cf1e9 and 6cb36e9, one side at a time, with held posts and a bundle of over 1 MB.
- 100,000 small files lost and resent (no export or import over 0.3 s), and 600 MB of files carried
  with `STET_MEMORY=256M`. With that limit, posting got 507 `memory` after 8,610 of the longest
  posts, so README.md's "limited only by the disk" is true only of files' bytes.

Nothing that needs the clock moved was tried, such as an upload's expiry or the next UTC day.

### For the owner to decide
1. **Should one long post stop a short link altogether?** The ship lacks shore-1 and holds shore-2.
   It writes a post of 12,000 bytes, and then "Winch is down". Every export at 10,000 bytes gets
   `too_small`, as README.md says. But the request for shore-1 can't leave either, so the shore's
   next five posts were all held aboard, until the shore used `resend=true`.
2. **Should shutting a member out stop their files?** Within the default daily limit, ann wrote 200
   posts with five files of 40,000 bytes each, and was shut out. All 40 MB stayed due, and nothing
   cancels them. Someone else's file of 45,000 bytes then took 540 links of 100,000, without `first`.
3. **Should a mistyped `max_bytes` be refused?** With `?max-bytes=10000`, or `{"max_bytes": 10000}`
   as the body, an export gets 200 and a bundle of about 989,000 bytes, whose posts count as sent.
4. **Should README.md warn that a restore lets people back in?** relief shuts out radio, and the ship
   goes back to a backup from before that. radio's password works again, and their old token exports.
