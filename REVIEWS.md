# Reviews

## 2027-01-08, of a8056a4

**No bug was found.** Six known gaps could hurt a user, and are listed below for the owner.

### What was tried
All of it was on the built program, unless it says otherwise.
- 60 random voyages against a separate model, with files, `first`, `resend`, bundles from 10,000
  bytes up, losses, repeats and kills. Half had restores that lose none of a side's own posts. The
  boards ended alike, every wanted file downloaded exactly, and no bundle was too large. The order
  of pieces was right, and so were `bytes-left` and the crossed and unseen lists, which were
  compared in the half without restores.
- Odd names for files and members, odd text, bad ids and queries, a retried upload, and bundles
  that were cut short, doubled or given a BOM or a line ending.
- 7,200 of the longest posts released by one import (0.8 s), unread threads among 150,000 (0.4 s),
  and 40 callers at once uploading or downloading 5 MB.
- The release from before files on one side, and then its upgrade. Nothing was lost.
- Requesting a file adds no copy of the member's id to the data folder.

### For the owner to decide
1. **Should a large file's request be able to go ahead of smaller ones?** `first` does nothing until
   the request has arrived, and when requests don't all fit, the largest files' are left out. The
   ship requests 80 photos of 60,000 bytes and a chart of 400,000, while it's sending 5,000,000
   bytes of its own. Each link carries 100,000 bytes each way, and the shore always names the chart
   as `first`. The chart takes 27 links, against 6 when the ship has nothing to send. Until the
   22nd, it's `coming` aboard and gets no bytes, while the shore's `first-bytes-left` is 0, as if it
   had gone. At 10,000 bytes, ten photos keep it from starting until the 53rd link.
2. **May the server's log show what a member has read?** NOTES.md says that nobody else can tell.
   When ann marks ship-1 as read, the log gets `POST /threads/:id/read caller <ann's id> on ship-1`,
   with the time. Its one exception for the log is that a member requested some file.
3. **Should both sides be told of a split?** ship-2 is carried ashore, and the ship goes back to a
   backup from before it. The ship now refuses every bundle, so nothing written ashore arrives. But
   the shore accepts the ship's bundles, and its `diverged` stays false until the ship posts again.
4. **Should a full disk stop the link?** Uploads have no quota, since a member can be shut out. Once
   writes failed, exports, imports, logins and shutting that member out all got 507, while those
   who were signed in could still read. That was with a limit on file size, and all but the import
   on a simulated full disk too. Neither lets the store use its reserve, which is meant to let
   logins and an operator's changes through, so try a real full disk before relying on either answer.
5. **Should lost pieces be sent twice when bundles cross?** If both sides export before either
   imports, the other side's bundle asks again for the pieces that have just been resent. After the
   chart's six bundles were lost, it took 11 more that way, and 6 when the sides took turns.
6. **Should a post with files hold up earlier posts, while the other side isn't upgraded?** ship-1,
   "Winch is down", has no file, and ship-2 has one. They share every bundle that carries them, so
   the old release refuses both. README.md warns only that later posts wait.
