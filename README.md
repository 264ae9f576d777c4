# Ship and Shore Board

This is a discussion board for a research vessel and its colleagues ashore, who have a satellite
link only a few times a day. Each side runs its own copy of this HTTP service. At each link, an
operator exports a *bundle* of posts from one copy and imports it into the other.

A post is held back until everything that its author could see has arrived, and the next bundle asks
for what's missing. Readers see late arrivals as unread. Two replies whose authors couldn't see each
other's are pointed out: as *crossed* if they passed on the way, or as *unseen* if one had arrived
and was being held back. A post may have files, which follow in *pieces*, in the room that the posts
leave.

## Trying it
Paste all of this into bash, in the project's folder. It builds the program, which takes a few
minutes the first time, and runs both sides on one machine. It needs curl 7.82 or later.

```sh
work=$(mktemp -d)
stet build < /dev/null > "$work/build.log" 2>&1 || cat "$work/build.log"

# Start both sides, and wait until they answer.
export BUNDLE_KEY=$(head -c 24 /dev/urandom | base64)
export OPERATOR_NAME=radio OPERATOR_PASSWORD='a long password'
ship=8081 shore=8082
SIDE=ship PORT=$ship DATA="$work/ship" tmp/main > "$work/ship.log" 2>&1 & ship_pid=$!
SIDE=shore PORT=$shore DATA="$work/shore" tmp/main > "$work/shore.log" 2>&1 & shore_pid=$!
for port in $ship $shore; do
  curl -s --retry 30 --retry-delay 1 --retry-connrefused -o /dev/null 127.0.0.1:$port/healthz
  curl -sS 127.0.0.1:$port/login --json '{"name": "radio", "password": "a long password"}' |
    sed 's/.*"token":"\([^"]*\)".*/Authorization: Bearer \1/' > "$work/$port.login"
done

call() { curl -sS -H "@$work/$1.login" "127.0.0.1:$1$2" "${@:3}"; }
show() { call "$@"; echo; }
carry() { call $1 /bundles/export -X POST | show $2 /bundles/import --data-binary @-; }

echo 'A thread is started aboard, carried ashore and listed there:'
show $ship /threads --json '{"title": "Ice", "text": "Pack ice ahead."}'
carry $ship $shore
show $shore /threads

echo 'A reply has a file of over 50,000 bytes, which stays aboard:'
head -c 60000 /dev/urandom > "$work/cast14.bin"
id=$(call $ship '/files?name=cast14.bin' --data-binary "@$work/cast14.bin" |
  sed 's/.*"id":"\([^"]*\)".*/\1/')
show $ship /posts/ship-1/replies --json '{"text": "Cast 14", "files": ["'$id'"]}'
carry $ship $shore

echo 'The shore requests the file, and one bundle each way brings it:'
call $shore /posts/ship-2/files/1/request -X POST
carry $shore $ship
carry $ship $shore
call $shore /posts/ship-2/files/1 | cmp - "$work/cast14.bin" && echo 'The file is the same.'

kill $ship_pid $shore_pid; wait $ship_pid $shore_pid
```

Apart from the shell's notices about its jobs, it prints this:

```text
A thread is started aboard, carried ashore and listed there:
{"id":"ship-1","thread":"ship-1"}
{"new":1,"duplicates":0,"appeared":1,"held":0}
{"threads":[{"id":"ship-1","title":"Ice","side":"ship","author":"radio","posts":1,"unread":1,"read_to":"0.0"}],"next":null}
A reply has a file of over 50,000 bytes, which stays aboard:
{"id":"ship-2","thread":"ship-1"}
{"new":1,"duplicates":0,"appeared":1,"held":0}
The shore requests the file, and one bundle each way brings it:
{"new":0,"duplicates":0,"appeared":0,"held":0}
{"new":0,"duplicates":0,"appeared":0,"held":0}
The file is the same.
```

## Settings
The program reads these environment variables.

| Setting | Meaning |
|-|-|
| `SIDE` | `ship` or `shore`. A data folder keeps the side that it was first started as |
| `BUNDLE_KEY` | A secret of 16 bytes or more that signs bundles. Both sides need the same one, and a new board needs a new one |
| `OPERATOR_NAME`, `OPERATOR_PASSWORD` | An operator's account, which is added if the name is new. That's the only way to add an operator. A name that's in use promotes nobody, and lets nobody back in |
| `DAILY_POSTS` | How many threads and replies each member or operator may write in a UTC day, from 1 to 1,000,000. It's 200 by default. One more gets 429 `daily_limit` |
| `DATA`, `HOST`, `PORT` | The data folder and the address: data, 127.0.0.1 and 8080 by default |
| `HOSTS` | The names that the server is called by, once it's deployed |

## The operator's work
### At each link
Carry a bundle each way at every link, even with no new posts, since that's how a lost one is
noticed.

1. **Import first.** Send each bundle that has come, unchanged, to `POST /bundles/import`. Their
   order doesn't matter, and a repeat does no harm. A bundle that's damaged or has another key gets
   400. One that this side made gets 409 `own_bundle`, and one that disagrees with this side about
   what was posted gets 409 `diverged` (see [Limits](#limits)).
2. **Export** with `POST /bundles/export`, and send the answer's body to the other side. Add
   `?max_bytes=` for what the link can take, from 10,000 to the default of 1,000,000. The bundle asks
   for this side's missing posts. It carries those that the other side asked for, and then new ones,
   up to 1,000 in all. Once no post is waiting, files get the rest of the room, smallest first,
   beside this side's requests for files.
3. **Export again** while the link lasts, until the `posts-left` and `bytes-left` headers are both 0.
4. **Look for a `damaged-files` header.** If there is one, [mend the disk](#mending-a-damaged-disk)
   soon.

Three more options are for when something goes wrong or is urgent. Each applies to just one export.

- **If you know that a bundle was lost,** add `resend=true` to save a round trip. It sends again all
  that isn't confirmed. It starts over each time, so fetch what's left without it.
- **If one post's files are urgent,** name that post, as in `first=shore-2`. What's due of its files
  goes ahead of all other files, in the post's order, but still after any waiting posts. This makes
  nothing due, so a large file still has to be requested. Repeat it until the `first-bytes-left`
  header is 0. A post that wasn't written on this side gets 404, and anything but a post's id gets
  400.
- **If the next post doesn't fit,** the export gets 409 `too_small`, and its `bytes-needed` header
  says what `max_bytes` would do. If the link can't take that much, add `requests_only=true`. That
  bundle has no posts and no files' bytes, but it confirms what has arrived, and asks for missing
  posts and for as many wanted files as fit. What's due stays due, and the headers count it. It's
  `too_small` only if an empty bundle is, and it gets 400 with `resend=true` or `first`.

An export gets 400, and changes nothing, if an option is unknown, repeated or empty, or if it has any
body but an empty one or `{}`. The answer names an unknown option.

### Taking a backup
Stop the server, copy its whole data folder to another disk, as with
`cp -a "$DATA" /media/backup/board-monday`, and start it again. Take backups often, and keep several.
To go back to one, stop the server and put a copy of it in the data folder's place, but read
[Limits](#limits) first.

### Mending a damaged disk
An export leaves out any member's file that it finds damaged, and carries all else as usual. Its
`damaged-files` header names the first 20 by post and position, as in `ship-1/1,ship-4/2`. Such a
file isn't due, or counted in `bytes-left`, until the other side asks again or you use `resend`. If
it can be read by then, it arrives.

Members' files are kept inside the store's own files, and it's one of those that you replace. The
server's log names it, as in `store: 10106804646.table is damaged`. Stop the server, copy the file of
that name from a backup's `store` folder into `DATA/store`, and start the server again. Only a backup
that was taken after the store wrote that file has it.

## The API
Bodies are JSON, and a failure is `{"error": code, "message": …}`. Every route but `/login` and
`/healthz` needs a bearer token. A post's id is its side and number, such as `ship-12`, and a thread
has the id of its first post.

| Members | |
|-|-|
| `POST /login` `{name, password}` | Returns a `token`. `POST /logout` ends it |
| `POST /password` `{password, new_password}` | Changes your password, and returns a new token |
| `POST /files?name=` | Takes 1 to 5,000,000 raw bytes, and returns an `id`, with the `name`, `size` and `sha256`. A name has up to 100 characters, and no slash, backslash or control character. An upload that isn't attached is discarded after 24 hours |
| `POST /threads` `{title, text, files}` | Starts a thread. A title has up to 200 characters, and a text up to 20,000 bytes. `files` is optional, and has up to five ids of your own uploads that no post has |
| `POST /posts/:id/replies` `{text, files}` | Answers any post. With an `idempotency-key` header, either kind of post is safe to retry |
| `GET /threads?unread=&from=&limit=` | Threads, latest first, each with its `unread` count and your `read_to` bookmark. Pass `next` as `from` for the next page, and `unread=true` for just those with something new |
| `GET /threads/:id?after=&limit=` | Posts in order, each with `reply_to`, `files`, `unread`, `crossed_with` and `unseen_with`. Those lists stop at 50, with `more_crossed` or `more_unseen`. While there's `more`, pass `bookmark` as `after`. Pass `read_to` to start where you left off |
| `POST /threads/:id/read` `{bookmark}` | Marks as read the pages up to that bookmark. What has arrived since stays unread |
| `GET /posts/:id/files/:n` | Downloads a post's file, counting from 1. Until it's whole, that's 409 `not_arrived` |
| `POST /posts/:id/files/:n/request` | Asks the other side for a file. One of up to 50,000 bytes comes unasked |
| `GET /link` | This side's posts that are `written`, `confirmed` and `to_send`, and the other's that are `shown`, `held` and `missing`. `diverged` is true from when this side refuses an import for that reason, until one succeeds with `new` posts. `file_bytes_to_send` is what's due to go of this side's files, and `file_bytes_coming` what its `coming` ones lack |

A page has 50 items, or up to 200 with `limit`. Each of a post's `files` has its `name`, `size` and
`sha256`, the bytes `received` on this side, and a `state`: `here`, `coming` or `on_request`.

| Operator | |
|-|-|
| `POST /bundles/export?max_bytes=&resend=&first=&requests_only=` | Returns the next bundle. Leave out the options that you don't need (see [At each link](#at-each-link)) |
| `POST /bundles/import` | Takes a bundle's exact bytes. Returns how many posts were `new` or `duplicates`, how many `appeared`, and how many are still `held` |
| `POST /members` `{name, password}` | Adds a member on this side |
| `DELETE /members/:name` | Shuts out a member, or an operator who was added before you. Their posts stay |
| `PUT /members/:name/password` `{password}` | Replaces such a member's password, and lets them back in |

## Limits
### Disk and memory
- Files are limited only by the disk. Members have no quota, and an attached file is kept for good.
  The store also holds 50 to 350 MB of that disk in reserve.
- Once the disk is full, uploads and posts get 507. While writes fail, exports, imports, logins and
  shutting out get 507 too. A real full disk hasn't been tried.
- Posts are kept in memory, so they also get 507 once that's full.
- One bad bit may damage several small files, or stop the start if it's among the store's own rows.
- Until damage is mended, the store warns that it will in time stop saving files' bytes. That would
  stop uploads, and imports that have pieces.

### The link
- Lost pieces may be sent twice when bundles cross, so import before exporting.
- A shut-out member's files stay due. Use `first` to get other files past them.
- Bundles are signed, but they aren't encrypted.

### Going back to a backup
- It lets in anyone who was shut out since, with their old token.
- It can split the board, if the backup lacks posts that this side had exported. Their numbers go to
  new posts, and imports are refused as `diverged`. Nothing repairs that but the lost data or a new
  board, since a post's id never changes.
- `GET /link` shows a split only on a side that has refused an import, so the other side's members
  may not know. Members can still post, though what they write may never be carried over.

### Older releases
- **A release without files** refuses a bundle whose posts have them, as `unknown_format`. So it also
  refuses earlier posts that share such a bundle, and later posts wait until it's upgraded. Upgrade
  both sides before anyone attaches a file. That release can't open a data folder once a release
  with files has started on it.
- **A release with files but without `requests_only`** accepts all of this program's bundles, so the
  two sides may be upgraded from it at different times. Going back to it may need a backup.

## What's proved, and what's only tested
A proof covers every input, and a test covers just the cases that it tries. In short:

- **No post appears before everything that its author could see.** This is proved while neither side
  loses data. After a side goes back to a backup, it's only tested.
- **Importing bundles twice or out of order does no harm.** This is proved of posts, while neither
  side loses data. For files, single steps are proved, and the whole is only tested.
- **Fully exchanged boards show the same threads.** That they have the same posts, threads and places
  to sort by is proved, while neither side loses data. The order of the list of threads, and from one
  page to the next, is only tested.
- **Two replies are crossed only if neither side had received the other.** This is proved.
- **A late arrival is unread.** It's proved that no bookmark covers it before it appears. The counts
  of unread posts are only tested.
- **A post is never changed, and a lost one is sent again.** This is proved, if neither side loses
  data and the exports have room. That posts outlast a crash is only tested.
- **Each member has their own daily limit.** This is proved. Retries and restarts are only tested.
- **No post waits for a file.** It's proved that files take no room from posts. That a damaged file
  stops no post is only tested.
- **A download is exact, and a bundle fits its `max_bytes`.** These are checked on every call.
- **Every wanted file arrives, nobody can tell what you've read, and nobody can shut out the newest
  operator.** These are only tested.

The rest of this page says exactly what each proof covers. They all take the store's word for its
tables, and stop short of HTTP. They cover calls that return, on data that this program made from an
empty folder. That nothing panics or loops forever is only tested.

### Proved of each side, whatever bundles it's given
- A new post has the author and the words that it was given. It records exactly what was on its
  side's board, and what was being held back.
- It has the files of the uploads that it named, in order. They have to be up to five different
  uploads of its author's that aren't marked as used, and any such list will do. That posting marks
  them, so that no second post gets them, is only tested.
- The daily limit stops a post just when its author's count for that UTC day has reached it, and
  then nothing changes. Each post on the board adds one to the count for its own side, author and
  day, and to no other.
- No post is on the board without a post for each number that it records having seen, and each of
  those sorts before it. That includes the number of the post that it answers.
- A post on the board is never changed or removed, and a held post leaves the hold only for the
  board.
- An import doesn't succeed until every held post that can be shown has been. One that's still held
  lacks a predecessor, or says that it saw less than the post before it.
- A bundle that has been read is refused only if it's this side's own, gives one number to two
  posts, or disagrees with this side about what was posted. A refusal takes in nothing from it.
  Otherwise the very posts that it carried are shown or held from then on.
- Once a bundle is imported, importing it again, however much later, adds no post and doesn't change
  what's to be sent, or which posts are asked for.
- A bundle asks for exactly the posts that are known of and haven't arrived. An ordinary one carries
  what the other side's newest bundle asked for and then the new posts, and leaves some for the next
  only if it's full. Its JSON reads back as it was written.
- Files' bytes and requests get no room in an ordinary bundle while a post is waiting, and never
  push a post out of one. Choosing the posts ends in `too_small` only if the first one, or an empty
  bundle, doesn't fit. That sizes are counted to the byte, and that files never cause a refusal, are
  only tested.
- A `requests_only` bundle has no posts or files' bytes, and all that was due stays due. It's refused
  only if an empty bundle doesn't fit.
- Two replies are marked as crossed only if they're in one thread, and each records that its side
  hadn't received the other. They're marked as unseen only if they're in one thread, and neither
  author could see the other's. No pair is marked as both.
- A page has only its thread's posts, in order, and its bookmark passes over no post that it left
  out. Without `more`, it reaches the end of the thread.
- No bookmark covers a post from the other side before it appears. A member moves only their own,
  and marking a thread never moves its bookmark back.
- The rank that's worked out for a new operator is above everyone else's. That they get it, and that
  nobody can then shut them out, is only tested.

### Proved of single steps in carrying a file
That exports and imports use these steps and keep their results is only tested, and so is that any
bytes get sent at all.
- When a piece arrives, just its own bytes stop being missing, and only from its own file.
- The answer to a request is just the bytes that it says are missing, less those on record as still
  on their way. Keeping that record, and which requests a bundle has, are only tested.
- A bundle's pieces are chosen only from bytes that are due, and just the rest stay due, whatever is
  put `first`.
- While any of a file that's put first is still due, only it and those listed before it are chosen.
  Finding the named post's files is only tested.

### Proved of the two sides together, while neither loses data
src/two_sides.stet covers any run of posts, exports and imports, with bundles lost, repeated or out
of order.
- No bundle from the other side is refused as `diverged`.
- A post's predecessors are the very posts that its author could see.
- After an import, what a side shows depends only on which posts have been brought to it, and not on
  their order or how often they came.
- Once each side has imported all of the other's posts, they have the same posts in the same
  threads, with the same titles and the same places to sort by.
- Whatever posts were lost, three bundles by turns bring them back, or as many as fit: one tells of
  them, one asks for them and one carries them. That's if each is imported before the next is made,
  and no export is refused as `too_small`.
- Every crossed or unseen reply is listed, unless that list has 50 and says that there are more.
  Apart from that limit, two replies mark each other in the same way, on both exchanged boards.

### Where the proofs stop
**They stop where a post's number has been reused.** A side that goes back to a backup from before
some of its exported posts gives their numbers to new ones. What's proved of each side, and of
single steps, still holds then, but goes by numbers. It's only tested that a post still never
appears without the very posts that its author saw, and that boards which can't agree end in a
refused import. Both sides need a release whose bundles have `checkpoints` for that.

They also stop short of HTTP: that each route passes the right values and sends the answer is only
tested.

### Checked as it runs
Each change is checked against `State.rules` before it's saved: a copy keeps its side, posts stay on
the board or in the hold, a post appears only with its predecessors, a bundle's checkpoint stays
until the board reaches it, a refusal as `diverged` stays counted once it's saved, and a bookmark is
its member's and covers only what has appeared. An upload lasts until it expires, or for good once
it's attached, a file's bytes never change, only attached files are sent, a file that's arriving
stays wanted and never lacks more than it did, and no request's turn is past the end of the line.

Every download is checked against its post's `sha256`, and every bundle against its `max_bytes`, with
a fixed allowance for its signature. One that failed would get 500.

### Only tested
- That posts are in order from one page to the next and never come twice, that the list of threads
  is in order, that a post stops being unread once it's marked, and that the counts of posts and
  unread ones are right. Random voyages compare those with a plain model.
- That a side which loses only the other's posts gets them again. Those voyages include that.
- That every wanted file does arrive and download, whichever posts are named as `first`, that smaller
  ones otherwise go first, and that without `resend`, only what the other side last said it lacks is
  sent again. Random voyages with losses and restores compare `received`, `state` and downloads with
  a model of each byte.
- That requests take turns, even if bundles are lost, and that a waiting one isn't withdrawn.
- That requests keep their share beside `first`, and that `first-bytes-left` is right.
- That a damaged file stops no post or other file, and is named. Scenes flip bits on the disk.
- That no response or bundle tells who requested a file.
- That a damaged or forged bundle is refused, and so is an export with an unknown option or a body.
- When `diverged` is set and cleared, and that a refusal changes nothing else.
- That a retry isn't counted or stopped by the daily limit, and that the count outlasts a restart
  and a new password.
- That no response, bundle or line of the server's log tells anyone else what a member has read.
- Sign-in and roles, requests that overlap or meet a crash, a power loss or a simulated full disk,
  and starting on such a disk.
- test/voyage.py runs the built program with the longest posts and the largest files, checks the
  size of its bundles, and kills it while it releases 30,000 held posts.
