# Ship and Shore Board

A discussion board for a research vessel and its colleagues ashore. Each side runs its own copy of
this HTTP service, and an operator carries bundles of posts between them. A post is held back until
everything that its author could see has arrived, and the next bundle asks for what's missing.
Readers see late arrivals as unread, and replies that crossed on the way are pointed out.

## Running it
`stet build` writes the program to tmp/main. This runs both sides on one machine:

```sh
export BUNDLE_KEY=$(head -c 24 /dev/urandom | base64)
export OPERATOR_NAME=radio OPERATOR_PASSWORD='a long password'
mkdir -p data
SIDE=ship PORT=8081 DATA=data/ship tmp/main &
SIDE=shore PORT=8082 DATA=data/shore tmp/main &
```

| Setting | Meaning |
|-|-|
| `SIDE` | `ship` or `shore`. A data folder keeps the side that it was first started as |
| `BUNDLE_KEY` | A secret of 16 bytes or more that signs bundles. Both sides need the same one, and a new board needs a new one |
| `OPERATOR_NAME`, `OPERATOR_PASSWORD` | The operator's account, which is added the first time that its name is given |
| `DATA`, `HOST`, `PORT` | The data folder and the address: data, 127.0.0.1 and 8080 by default |
| `HOSTS` | The names that the server is called by, once it's deployed |

Start a thread aboard, carry it ashore, and read it there:

```sh
log_in() {
  curl -s "$1/login" --json '{"name": "radio", "password": "a long password"}' |
    sed 's/.*"token":"\([^"]*\)".*/Authorization: Bearer \1/'
}
ship=$(log_in 127.0.0.1:8081) shore=$(log_in 127.0.0.1:8082)

curl -H "$ship" 127.0.0.1:8081/threads --json '{"title": "Ice", "text": "Pack ice ahead."}'
curl -H "$ship" -X POST 127.0.0.1:8081/bundles/export -o data/bundle.json
curl -H "$shore" 127.0.0.1:8082/bundles/import --data-binary @data/bundle.json
curl -H "$shore" 127.0.0.1:8082/threads/ship-1
```

## The API
Bodies are JSON, and a failure is `{"error": code, "message": …}`. Every route but `/login` and
`/healthz` needs a bearer token. A post's id is its side and number, such as `ship-12`, and a thread
has the id of its first post.

| Members | |
|-|-|
| `POST /login` `{name, password}` | Returns a `token`. `POST /logout` ends it |
| `POST /password` `{password, new_password}` | Changes your password, and returns a new token |
| `POST /threads` `{title, text}` | Starts a thread. A title has up to 200 characters, and a text up to 20,000 bytes |
| `POST /posts/:id/replies` `{text}` | Answers any post. With an `idempotency-key` header, either kind of post is safe to retry |
| `GET /threads?unread=&from=&limit=` | Threads, latest first, each with its `unread` count and your `read_to` bookmark. Pass `next` as `from` for the next page, and `unread=true` for just those with something new |
| `GET /threads/:id?after=&limit=` | Posts in order, each with `reply_to`, `unread` and `crossed_with`. While there's `more`, pass `bookmark` as `after`. Pass `read_to` to start where you left off |
| `POST /threads/:id/read` `{bookmark}` | Marks as read the pages up to that bookmark. What has arrived since stays unread |
| `GET /link` | This side's posts that are `written`, `confirmed` and `to_send`, and the other's that are `shown`, `held` and `missing` |

A page has 50 items, or up to 200 with `limit`.

| Operator | |
|-|-|
| `POST /bundles/export` | Returns the next bundle: what the other side asked for, then new posts, and a request for this side's gaps. It's full at 1,000 posts or about 1 MB, so export again while the `posts-left` header isn't 0 |
| `POST /bundles/export?resend=true` | Also sends again all that isn't confirmed. Use it when you know that a bundle was lost, to save a round trip |
| `POST /bundles/import` | Takes a bundle's exact bytes. Returns how many posts were `new` or `duplicates`, how many `appeared`, and how many are still `held` |
| `POST /members` `{name, password}` | Adds a member on this side |
| `DELETE /members/:name` | Shuts a member out. Their posts stay |
| `PUT /members/:name/password` `{password}` | Replaces their password, and lets them back in |

Carry a bundle each way at every link, even with no new posts, since that's how a lost one is
noticed. An import is refused with 400 if the file is damaged or has another key, and with 409 if
it's this side's own or the sides have `diverged` (NOTES.md).

## What's proved, and what's only tested
These are proved, taking the store's word for its tables:
- A new post records exactly what was on its side's board, and what was being held back.
- No post is on the board without all that it records having seen, and each of those sorts before
  it. That includes the post that it answers.
- A post on the board is never changed or removed.
- Once a bundle is imported, importing it again, however much later, adds no post and doesn't change
  what's to be sent or asked for. A bundle that's refused changes nothing either.
- The gaps that are worked out for a bundle are exactly the posts that are known of and haven't
  arrived.
- Two posts are found to have crossed only if, by what each records, neither side had received the
  other.
- No bookmark covers a post from the other side before it appears, and a member moves only their own.

Every change is also checked as it's saved, so that a held post leaves the hold only for the board.

The rest is only tested:
- That fully exchanged boards show identical threads, that held posts do appear, that every crossing
  is found, and that pages and unread counts are right. Random voyages with lost, repeated and
  reordered bundles compare those with a plain model.
- That a bundle reads back as it was written, and that a damaged, forged or diverged one is refused.
- Sign-in and roles, and requests that overlap or meet a crash, a power loss or a full disk.
- test/voyage.py runs the built program with the longest posts, and kills it while it releases
  30,000 held ones.
