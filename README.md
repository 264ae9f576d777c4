# Ship and Shore Board

A discussion board for a research vessel and its colleagues ashore. Each side runs its own copy of
this HTTP service, and an operator carries bundles of posts between them. A post is held back until
everything that its author could see has arrived, and the next bundle asks for what's missing.
Readers see late arrivals as unread. Two replies whose authors couldn't see each other's are pointed
out: as crossed if they passed on the way, or as unseen if one had arrived and was being held back.
A post may have files, which follow in the room that the posts leave.

## Running it
`stet build` writes the program to tmp/main. This runs both sides on one machine:

```sh
export BUNDLE_KEY=$(head -c 24 /dev/urandom | base64)
export OPERATOR_NAME=radio OPERATOR_PASSWORD='a long password'
mkdir -p data
SIDE=ship PORT=8081 DATA=data/ship tmp/main &
SIDE=shore PORT=8082 DATA=data/shore tmp/main &
```

| Setting | Meaning |
|-|-|
| `SIDE` | `ship` or `shore`. A data folder keeps the side that it was first started as |
| `BUNDLE_KEY` | A secret of 16 bytes or more that signs bundles. Both sides need the same one, and a new board needs a new one |
| `OPERATOR_NAME`, `OPERATOR_PASSWORD` | An operator's account, which is added if the name is new. That's the only way to add an operator |
| `DAILY_POSTS` | How many threads and replies each member or operator may write in a UTC day, from 1 to 1,000,000. It's 200 by default. One more gets 429 `daily_limit` |
| `DATA`, `HOST`, `PORT` | The data folder and the address: data, 127.0.0.1 and 8080 by default |
| `HOSTS` | The names that the server is called by, once it's deployed |

Start a thread aboard, carry it ashore, and read it there:

```sh
log_in() {
  curl -s "$1/login" --json '{"name": "radio", "password": "a long password"}' |
    sed 's/.*"token":"\([^"]*\)".*/Authorization: Bearer \1/'
}
ship=$(log_in 127.0.0.1:8081) shore=$(log_in 127.0.0.1:8082)

curl -H "$ship" 127.0.0.1:8081/threads --json '{"title": "Ice", "text": "Pack ice ahead."}'
curl -H "$ship" -X POST 127.0.0.1:8081/bundles/export -o data/bundle.json
curl -H "$shore" 127.0.0.1:8082/bundles/import --data-binary @data/bundle.json
curl -H "$shore" 127.0.0.1:8082/threads/ship-1
```

Send a file. This one is over 50,000 bytes, so it travels only once someone ashore asks for it:

```sh
carry() {  # from, to
  curl -s -H "$1" -X POST "$2/bundles/export?max_bytes=100000" |
    curl -H "$3" "$4/bundles/import" --data-binary @-
}
head -c 60000 /dev/urandom > data/cast14.bin
id=$(curl -s -H "$ship" '127.0.0.1:8081/files?name=cast14.bin' --data-binary @data/cast14.bin |
  sed 's/.*"id":"\([^"]*\)".*/\1/')
curl -H "$ship" 127.0.0.1:8081/posts/ship-1/replies --json '{"text": "Cast", "files": ["'$id'"]}'
carry "$ship" 127.0.0.1:8081 "$shore" 127.0.0.1:8082  # the post

curl -H "$shore" -X POST 127.0.0.1:8082/posts/ship-2/files/1/request
carry "$shore" 127.0.0.1:8082 "$ship" 127.0.0.1:8081  # the request
carry "$ship" 127.0.0.1:8081 "$shore" 127.0.0.1:8082  # the file
curl -s -H "$shore" 127.0.0.1:8082/posts/ship-2/files/1 | cmp - data/cast14.bin
```

**Files are limited only by the disk.** Members have no quota, and an attached file is kept for
good. Files' bytes are in the data folder and not in memory, and the store holds 50 to 350 MB of that
disk in reserve. Once it's full, uploads and posts get 507. Posts are kept in memory, so they also
get 507 once that's full.

**Upgrade both sides before anyone attaches a file.** A release from before files refuses a bundle
whose posts have them, as `unknown_format`, so later posts wait until it's upgraded. Nor can it open
a data folder that this release has started on. The release before this one accepts all its bundles,
so those two may be upgraded at different times, but going back to it may need a backup.

## The API
Bodies are JSON, and a failure is `{"error": code, "message": …}`. Every route but `/login` and
`/healthz` needs a bearer token. A post's id is its side and number, such as `ship-12`, and a thread
has the id of its first post.

| Members | |
|-|-|
| `POST /login` `{name, password}` | Returns a `token`. `POST /logout` ends it |
| `POST /password` `{password, new_password}` | Changes your password, and returns a new token |
| `POST /files?name=` | Takes 1 to 5,000,000 raw bytes, and returns an `id`, with the `name`, `size` and `sha256`. A name has up to 100 characters, and no slash, backslash or control character. An upload that isn't attached is discarded after 24 hours |
| `POST /threads` `{title, text, files}` | Starts a thread. A title has up to 200 characters, and a text up to 20,000 bytes. `files` is optional, and has up to five ids of your own uploads that no post has |
| `POST /posts/:id/replies` `{text, files}` | Answers any post. With an `idempotency-key` header, either kind of post is safe to retry |
| `GET /threads?unread=&from=&limit=` | Threads, latest first, each with its `unread` count and your `read_to` bookmark. Pass `next` as `from` for the next page, and `unread=true` for just those with something new |
| `GET /threads/:id?after=&limit=` | Posts in order, each with `reply_to`, `files`, `unread`, `crossed_with` and `unseen_with`. Those lists stop at 50, with `more_crossed` or `more_unseen`. While there's `more`, pass `bookmark` as `after`. Pass `read_to` to start where you left off |
| `POST /threads/:id/read` `{bookmark}` | Marks as read the pages up to that bookmark. What has arrived since stays unread |
| `GET /posts/:id/files/:n` | Downloads a post's file, counting from 1. Until it's whole, that's 409 `not_arrived` |
| `POST /posts/:id/files/:n/request` | Asks the other side for a file. One of up to 50,000 bytes comes unasked |
| `GET /link` | This side's posts that are `written`, `confirmed` and `to_send`, and the other's that are `shown`, `held` and `missing`. `diverged` is true from when this side refuses an import for that reason, until one succeeds with `new` posts. `file_bytes_to_send` is what's due to go of this side's files, and `file_bytes_coming` what its `coming` ones lack |

A page has 50 items, or up to 200 with `limit`. Each of a post's `files` has its `name`, `size` and
`sha256`, the bytes `received` on this side, and a `state`: `here`, `coming` or `on_request`.

| Operator | |
|-|-|
| `POST /bundles/export?max_bytes=` | Returns the next bundle: what the other side asked for, then new posts, and a request for this side's gaps. Once no post is waiting, files get the rest, smallest first, beside requests for files, which take turns if they don't all fit. It's full at 1,000 posts or `max_bytes` (10,000 to 1,000,000, the default), so export again while the `posts-left` or `bytes-left` header isn't 0. If the first post can't fit, that's 409 `too_small`, and `bytes-needed` says what would do |
| `POST /bundles/export?resend=true` | Also sends again all that isn't confirmed. Use it when you know that a bundle was lost, to save a round trip. It starts over each time, so fetch what's left without it |
| `POST /bundles/export?first=shore-2` | Puts what's due of that post's files ahead of all other files, in the post's order, for this one export. Waiting posts still go before them, and requests keep their share. It makes nothing due, so a large file still has to be requested. Repeat it while the `first-bytes-left` header, which counts what's still due of those files, isn't 0. A post that wasn't written on this side gets 404, and anything but a post's id 400 |
| `POST /bundles/export?requests_only=true` | Returns a bundle with no posts and no files' bytes, for a link that's too short for the next post. It confirms what has arrived, and asks for missing posts and for as many wanted files as fit. What's due stays due, and the headers count it. It's `too_small` only if an empty bundle is, and gets 400 with `resend=true` or `first` |
| `POST /bundles/import` | Takes a bundle's exact bytes. Returns how many posts were `new` or `duplicates`, how many `appeared`, and how many are still `held` |
| `POST /members` `{name, password}` | Adds a member on this side |
| `DELETE /members/:name` | Shuts out a member, or an operator who was added before you. Their posts stay |
| `PUT /members/:name/password` `{password}` | Replaces such a member's password, and lets them back in |

Carry a bundle each way at every link, even with no new posts, since that's how a lost one is
noticed. An import is refused with 400 if the file is damaged or has another key, and with 409 if
it's this side's own or the sides have `diverged` (NOTES.md). An export gets 400, and changes
nothing, if it has an unknown option, which the answer names, or any body but an empty one or `{}`.

**An export leaves out a file that it finds damaged on the disk,** and carries all else as usual. Its
`damaged-files` header names the first 20, as in `ship-1/1,ship-4/2`, and is absent if there are
none. Such a file isn't due, or counted in `bytes-left`, until the other side asks again or you use
`resend`. If it can be read by then, it arrives. Mend it soon, by stopping the server and copying
the damaged file in `DATA/store` from a backup. The store warns that it will in time stop saving
files' bytes, which would stop uploads, and imports that have some.

## What's proved, and what's only tested
The proofs take the store's word for its tables. They cover calls that return, on data that this
program made from an empty folder. That nothing panics or loops forever is only tested.

### Proved of each side, whatever bundles it's given
- A new post has the author and the words that it was given. It records exactly what was on its
  side's board, and what was being held back.
- It has the files of the uploads that it named, in order. They have to be up to five different
  uploads of its author's that aren't marked as used, and any such list will do. That posting marks
  them, so that no second post gets them, is only tested.
- The daily limit stops a post just when its author's count for that UTC day has reached it, and
  then nothing changes. Each post on the board adds one to the count for its own side, author and
  day, and to no other.
- No post is on the board without a post for each number that it records having seen, and each of
  those sorts before it. That includes the number of the post that it answers.
- A post on the board is never changed or removed, and a held post leaves the hold only for the
  board.
- An import doesn't succeed until every held post that can be shown has been. One that's still held
  lacks a predecessor, or says that it saw less than the post before it.
- A bundle that has been read is refused only if it's this side's own, gives one number to two
  posts, or disagrees with this side about what was posted. A refusal takes in nothing from it.
  Otherwise the very posts that it carried are shown or held from then on.
- Once a bundle is imported, importing it again, however much later, adds no post and doesn't change
  what's to be sent, or which posts are asked for.
- A bundle asks for exactly the posts that are known of and haven't arrived. An ordinary one carries
  what the other side's newest bundle asked for and then the new posts, and leaves some for the next
  only if it's full. Its JSON reads back as it was written.
- Files' bytes and requests get no room in an ordinary bundle while a post is waiting, and never
  push a post out of one. Choosing the posts ends in `too_small` only if the first one, or an empty
  bundle, doesn't fit. That sizes are counted to the byte, and that files never cause a refusal, are
  only tested.
- A `requests_only` bundle has no posts or files' bytes, and all that was due stays due. It's refused
  only if an empty bundle doesn't fit.
- Two replies are marked as crossed only if they're in one thread, and each records that its side
  hadn't received the other. They're marked as unseen only if they're in one thread, and neither
  author could see the other's. No pair is marked as both.
- A page has only its thread's posts, in order, and its bookmark passes over no post that it left
  out. Without `more`, it reaches the end of the thread.
- No bookmark covers a post from the other side before it appears. A member moves only their own,
  and marking a thread never moves its bookmark back.
- The rank that's worked out for a new operator is above everyone else's. That they get it, and that
  nobody can then shut them out, is only tested.

### Proved of single steps in carrying a file
That exports and imports use these steps and keep their results is only tested, and so is that any
bytes get sent at all.
- When a piece arrives, just its own bytes stop being missing, and only from its own file.
- The answer to a request is just the bytes that it says are missing, less those on record as still
  on their way. Keeping that record, and which requests a bundle has, are only tested.
- A bundle's pieces are chosen only from bytes that are due, and just the rest stay due, whatever is
  put `first`.
- While any of a file that's put first is still due, only it and those listed before it are chosen.
  Finding the named post's files is only tested.

### Proved of the two sides together, while neither loses data
src/two_sides.stet covers any run of posts, exports and imports, with bundles lost, repeated or out
of order.
- No bundle from the other side is refused as `diverged`.
- A post's predecessors are the very posts that its author could see.
- After an import, what a side shows depends only on which posts have been brought to it, and not on
  their order or how often they came.
- Once each side has imported all of the other's posts, they have the same posts in the same
  threads, with the same titles and the same places to sort by.
- Whatever posts were lost, three bundles by turns bring them back, or as many as fit: one tells of
  them, one asks for them and one carries them. That's if each is imported before the next is made,
  and no export is refused as `too_small`.
- Every crossed or unseen reply is listed, unless that list has 50 and says that there are more.
  Apart from that limit, two replies mark each other in the same way, on both exchanged boards.

### Where the proofs stop
**They stop where a post's number has been reused.** A side that goes back to a backup from before
some of its exported posts gives their numbers to new ones. The first two lists still hold then, but
go by numbers. It's only tested that a post still never appears without the very posts that its
author saw, and that boards which can't agree end in a refused import. Both sides need a release
whose bundles have `checkpoints` for that. Nothing repairs such a split but the lost data or a new
board, since a post's id never changes. `GET /link` shows it only on a side that has refused an
import, so the other side's members may not know. Members can still post, though what they write may
never be carried over.

They also stop short of HTTP: that each route passes the right values and sends the answer is only
tested.

### Checked as it runs
Each change is checked against `State.rules` before it's saved: a copy keeps its side, posts stay on
the board or in the hold, a post appears only with its predecessors, a bundle's checkpoint stays
until the board reaches it, a refusal as `diverged` stays counted once it's saved, and a bookmark is
its member's and covers only what has appeared. An upload lasts until it expires, or for good once
it's attached, a file's bytes never change, only attached files are sent, a file that's arriving
stays wanted and never lacks more than it did, and no request's turn is past the end of the line.

Every download is checked against its post's `sha256`, and every bundle against its `max_bytes`, with
a fixed allowance for its signature. One that failed would get 500.

### Only tested
- That posts are in order from one page to the next and never come twice, that the list of threads
  is in order, that a post stops being unread once it's marked, and that the counts of posts and
  unread ones are right. Random voyages compare those with a plain model.
- That a side which loses only the other's posts gets them again. Those voyages include that.
- That every wanted file does arrive and download, whichever posts are named as `first`, that smaller
  ones otherwise go first, and that without `resend`, only what the other side last said it lacks is
  sent again. Random voyages with losses and restores compare `received`, `state` and downloads with
  a model of each byte.
- That requests take turns, even if bundles are lost, and that a waiting one isn't withdrawn.
- That requests keep their share beside `first`, and that `first-bytes-left` is right.
- That a damaged file stops no post or other file, and is named. Scenes flip bits on the disk.
- That no response or bundle tells who requested a file.
- That a damaged or forged bundle is refused, and so is an export with an unknown option or a body.
- When `diverged` is set and cleared, and that a refusal changes nothing else.
- That a retry isn't counted or stopped by the daily limit, and that the count outlasts a restart
  and a new password.
- That no response, bundle or line of the server's log tells anyone else what a member has read.
- Sign-in and roles, requests that overlap or meet a crash, a power loss or a full disk, and
  starting on a full disk.
- test/voyage.py runs the built program with the longest posts and the largest files, checks the
  size of its bundles, and kills it while it releases 30,000 held posts.
