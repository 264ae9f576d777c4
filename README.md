# Ship and Shore Board

A discussion board for a research vessel and its colleagues ashore. Each side runs its own copy of
this HTTP service, and an operator carries bundles of posts between them. A post is held back until
everything that its author could see has arrived, and the next bundle asks for what's missing.
Readers see late arrivals as unread. Two replies whose authors couldn't see each other's are pointed
out: as crossed if they passed on the way, or as unseen if one had arrived and was being held back.

## Running it
`stet build` writes the program to tmp/main. This runs both sides on one machine:

```sh
export BUNDLE_KEY=$(head -c 24 /dev/urandom | base64)
export OPERATOR_NAME=radio OPERATOR_PASSWORD='a long password'
mkdir -p data
SIDE=ship PORT=8081 DATA=data/ship tmp/main &
SIDE=shore PORT=8082 DATA=data/shore tmp/main &
```

| Setting | Meaning |
|-|-|
| `SIDE` | `ship` or `shore`. A data folder keeps the side that it was first started as |
| `BUNDLE_KEY` | A secret of 16 bytes or more that signs bundles. Both sides need the same one, and a new board needs a new one |
| `OPERATOR_NAME`, `OPERATOR_PASSWORD` | An operator's account, which is added if the name is new. That's the only way to add an operator |
| `DAILY_POSTS` | How many threads and replies each member or operator may write in a UTC day, from 1 to 1,000,000. It's 200 by default. One more gets 429 `daily_limit` |
| `DATA`, `HOST`, `PORT` | The data folder and the address: data, 127.0.0.1 and 8080 by default |
| `HOSTS` | The names that the server is called by, once it's deployed |

Start a thread aboard, carry it ashore, and read it there:

```sh
log_in() {
  curl -s "$1/login" --json '{"name": "radio", "password": "a long password"}' |
    sed 's/.*"token":"\([^"]*\)".*/Authorization: Bearer \1/'
}
ship=$(log_in 127.0.0.1:8081) shore=$(log_in 127.0.0.1:8082)

curl -H "$ship" 127.0.0.1:8081/threads --json '{"title": "Ice", "text": "Pack ice ahead."}'
curl -H "$ship" -X POST 127.0.0.1:8081/bundles/export -o data/bundle.json
curl -H "$shore" 127.0.0.1:8082/bundles/import --data-binary @data/bundle.json
curl -H "$shore" 127.0.0.1:8082/threads/ship-1
```

## The API
Bodies are JSON, and a failure is `{"error": code, "message": …}`. Every route but `/login` and
`/healthz` needs a bearer token. A post's id is its side and number, such as `ship-12`, and a thread
has the id of its first post.

| Members | |
|-|-|
| `POST /login` `{name, password}` | Returns a `token`. `POST /logout` ends it |
| `POST /password` `{password, new_password}` | Changes your password, and returns a new token |
| `POST /threads` `{title, text}` | Starts a thread. A title has up to 200 characters, and a text up to 20,000 bytes |
| `POST /posts/:id/replies` `{text}` | Answers any post. With an `idempotency-key` header, either kind of post is safe to retry |
| `GET /threads?unread=&from=&limit=` | Threads, latest first, each with its `unread` count and your `read_to` bookmark. Pass `next` as `from` for the next page, and `unread=true` for just those with something new |
| `GET /threads/:id?after=&limit=` | Posts in order, each with `reply_to`, `unread`, `crossed_with` and `unseen_with`. Those lists stop at 50, with `more_crossed` or `more_unseen`. While there's `more`, pass `bookmark` as `after`. Pass `read_to` to start where you left off |
| `POST /threads/:id/read` `{bookmark}` | Marks as read the pages up to that bookmark. What has arrived since stays unread |
| `GET /link` | This side's posts that are `written`, `confirmed` and `to_send`, and the other's that are `shown`, `held` and `missing`. `diverged` is true from when this side refuses an import for that reason, until one succeeds with `new` posts |

A page has 50 items, or up to 200 with `limit`.

| Operator | |
|-|-|
| `POST /bundles/export` | Returns the next bundle: what the other side asked for, then new posts, and a request for this side's gaps. It's full at 1,000 posts or about 1 MB, so export again while the `posts-left` header isn't 0 |
| `POST /bundles/export?resend=true` | Also sends again all that isn't confirmed. Use it when you know that a bundle was lost, to save a round trip. It starts over each time, so fetch any `posts-left` without it |
| `POST /bundles/import` | Takes a bundle's exact bytes. Returns how many posts were `new` or `duplicates`, how many `appeared`, and how many are still `held` |
| `POST /members` `{name, password}` | Adds a member on this side |
| `DELETE /members/:name` | Shuts out a member, or an operator who was added before you. Their posts stay |
| `PUT /members/:name/password` `{password}` | Replaces such a member's password, and lets them back in |

Carry a bundle each way at every link, even with no new posts, since that's how a lost one is
noticed. An import is refused with 400 if the file is damaged or has another key, and with 409 if
it's this side's own or the sides have `diverged` (NOTES.md).

## What's proved, and what's only tested
The proofs take the store's word for its tables. They cover calls that return, on data that this
program made from an empty folder. That nothing panics or loops forever is only tested.

### Proved of each side, whatever bundles it's given
- A new post has the author and the words that it was given. It records exactly what was on its
  side's board, and what was being held back.
- The daily limit stops a post just when its author's count for that UTC day has reached it, and
  then nothing changes. Each post on the board adds one to the count for its own side, author and
  day, and to no other.
- No post is on the board without a post for each number that it records having seen, and each of
  those sorts before it. That includes the number of the post that it answers.
- A post on the board is never changed or removed, and a held post leaves the hold only for the
  board.
- An import doesn't succeed until every held post that can be shown has been. One that's still held
  lacks a predecessor, or says that it saw less than the post before it.
- A bundle that has been read is refused only if it's this side's own, gives one number to two
  posts, or disagrees with this side about what was posted. A refusal takes in nothing from it.
  Otherwise the very posts that it carried are shown or held from then on.
- Once a bundle is imported, importing it again, however much later, adds no post and doesn't change
  what's to be sent or asked for.
- A bundle asks for exactly the posts that are known of and haven't arrived. It carries what the
  other side's newest bundle asked for and then the new posts, and leaves some for the next only if
  it's full. Its JSON reads back as it was written.
- A reply's `crossed_with` has only replies in its thread of which, by what each records, neither
  side had received the other. Its `unseen_with` has only other replies there of which neither
  author could see the other's. No reply is in both lists.
- A page has only its thread's posts, in order, and its bookmark passes over no post that it left
  out. Without `more`, it reaches the end of the thread.
- No bookmark covers a post from the other side before it appears. A member moves only their own,
  and marking a thread never moves its bookmark back.
- The role that's chosen for a new operator is above everyone else's. That an operator can act only
  on lower roles, so that nobody can shut out the newest, is only tested.

### Proved of the two sides together, while neither loses data
src/two_sides.stet covers any run of posts, exports and imports, with bundles lost, repeated or out
of order.
- No bundle from the other side is refused as `diverged`.
- A post's predecessors are the very posts that its author could see.
- After an import, what a side shows depends only on which posts have been brought to it, and not on
  their order or how often they came.
- Once each side has imported all of the other's posts, they have the same posts in the same
  threads, with the same titles and the same places to sort by.
- Whatever was lost, one bundle tells of it, one asks for it and the third brings it, or as much as
  fits.
- Every crossed or unseen reply is listed, unless that list has 50 and says that there are more.
  Apart from that limit, two replies mark each other in the same way, on both exchanged boards.

### Where the proofs stop
**They stop where a post's number has been reused.** A side that goes back to a backup from before
some of its exported posts gives their numbers to new ones. The first list still holds then, but it
goes by numbers. It's only tested that a post still never appears without the very posts that its
author saw, and that boards which can't agree end in a refused import. Both sides need a release
whose bundles have `checkpoints` for that. Nothing repairs such a split but the lost data or a new
board, since a post's id never changes. Members can see it at `GET /link`, and can still post,
though what they write may never be carried over.

They also stop short of HTTP: that each route passes the right values and sends the answer is only
tested.

### Checked as it runs
Each change is checked against `State.rules` before it's saved: a copy keeps its side, posts stay on
the board or in the hold, a post appears only with its predecessors, a bundle's checkpoint stays
until the board reaches it, a refusal as `diverged` stays counted once it's saved, and a bookmark is
its member's and covers only what has appeared.

### Only tested
- That posts are in order from one page to the next and never come twice, that the list of threads
  is in order, that a post stops being unread once it's marked, and that the counts of posts and
  unread ones are right. Random voyages compare those with a plain model.
- That a side which loses only the other's posts gets them again. Those voyages include that.
- That a damaged or forged bundle is refused.
- When `diverged` is set and cleared, and that a refusal changes nothing else.
- That a retry isn't counted or stopped by the daily limit, and that the count outlasts a restart
  and a new password.
- That nobody else can tell what a member has read, from a response or from a bundle.
- Sign-in and roles, requests that overlap or meet a crash, a power loss or a full disk, and
  starting on a full disk.
- test/voyage.py runs the built program with the longest posts, checks the size of its bundles, and
  kills it while it releases 30,000 held posts.
