#!/usr/bin/env python3
"""Runs the built program at its largest sizes, with real sockets, files and kills.

PROGRAM is the program's path and PORT a free port. The working folder is empty.
"""
import hashlib
import hmac
import http.client
import json
import os
import random
import subprocess
import time
from concurrent.futures import ThreadPoolExecutor
from pathlib import Path

KEY = "the-key-of-this-voyage"
BACKLOG = int(os.environ.get("BACKLOG", 30_000))
FILE_POSTS = int(os.environ.get("FILE_POSTS", 1_500))


class Server:
    def __init__(self, side, data, port_offset):
        self.port = int(os.environ["PORT"]) + port_offset
        self.env = dict(os.environ, SIDE=side, DATA=data, PORT=str(self.port), BUNDLE_KEY=KEY,
                        OPERATOR_NAME="radio", OPERATOR_PASSWORD="radio-password", DAILY_POSTS="1000000")
        self.token = None

    def __enter__(self):
        self.start()
        self.token = self.post("/login", {"name": "radio", "password": "radio-password"})["token"]
        return self

    def __exit__(self, *_):
        self.stop()

    def stop(self):
        self.process.terminate()
        assert self.process.wait(30) == 0, "the server didn't stop cleanly"

    def start(self):
        self.process = subprocess.Popen([os.environ["PROGRAM"]], env=self.env, stdout=subprocess.PIPE)
        assert self.process.stdout.readline(), "the server didn't start"

    def crash(self):
        self.process.kill()
        self.process.wait()
        self.start()

    def send(self, method, path, body=None):
        headers = {"content-type": "application/json"}
        if self.token:
            headers["authorization"] = f"Bearer {self.token}"
        connection = http.client.HTTPConnection("127.0.0.1", self.port, timeout=120)
        connection.request(method, path, body, headers)
        return connection

    def call(self, method, path, body=None):
        connection = self.send(method, path, body)
        response = connection.getresponse()
        content = response.read()
        connection.close()
        assert response.status < 300, (method, path, response.status, content[:300])
        return content, response.headers

    def get(self, path):
        return json.loads(self.call("GET", path)[0])

    def post(self, path, value):
        return json.loads(self.call("POST", path, json.dumps(value))[0] or "null")

    def export_all(self, max_bytes=1_000_000):
        bundles = []
        while True:
            bundle, headers = self.call("POST", f"/bundles/export?max_bytes={max_bytes}")
            assert len(bundle) <= max_bytes
            bundles.append(bundle)
            if headers["posts-left"] == headers["bytes-left"] == "0":
                return bundles

    def take_in(self, bundle):
        return json.loads(self.call("POST", "/bundles/import", bundle)[0])


def timed(what, action):
    began = time.monotonic()
    result = action()
    print(f"{what}: {time.monotonic() - began:.2f} s")
    return result


def longest_posts():
    """Full pages of the longest posts, which all crossed, carried backward through a kill."""
    text = "\x01" * 20_000  # JSON takes six bytes for each.
    with Server("ship", "ship", 0) as ship, Server("shore", "shore", 1) as shore:
        thread = ship.post("/threads", {"title": "\U0001F40B" * 200, "text": text})["id"]
        shore.take_in(ship.export_all()[0])
        for side in (ship, shore):
            for _ in range(100):
                side.post(f"/posts/{thread}/replies", {"text": text})

        for sender, receiver in ((ship, shore), (shore, ship)):
            first, *rest = sender.export_all()
            assert rest and all(len(bundle) <= 1_000_000 for bundle in [first] + rest)
            for bundle in reversed(rest):
                assert receiver.take_in(bundle)["appeared"] == 0
            receiver.crash()
            assert receiver.take_in(first)["appeared"] == 100

        pages = [timed("the largest page", lambda: side.get(f"/threads/{thread}?limit=200"))
                 for side in (ship, shore)]
        for page in pages:
            assert len(page["posts"]) == 200 and page["more"]
            for post in page["posts"]:
                del post["unread"]
                assert post["text"] == text
                assert len(post["crossed_with"]) == (50 if post["reply_to"] else 0)
        assert pages[0] == pages[1]


def shore_bundle(number, post_numbers, held=()):
    """Odd posts open a thread each, and even ones all answer the first."""
    posts = [{"id": f"shore-{n}", "seen": 0, "held": held, "author": "bo", "text": "Hello " * 50,
              "subject": {"title": f"Day {n}"} if n % 2 else {"reply_to": "shore-1"},
              "written_at": "2027-03-01T08:00:00Z"} for n in post_numbers]
    receipt = {"shown": 0, "heard_of": 0, "wanted": [], "fingerprint": "", "newest_imported": 0}
    content = json.dumps({"from": "shore", "number": number, "sent": post_numbers[-1],
                          "posts": posts, "receipt": receipt})
    signature = hmac.new(KEY.encode(), content.encode(), hashlib.sha256).hexdigest()
    return f'{{"format":1,"signature":"{signature}","bundle":{content}}}'


def long_backlog():
    """One missing post holds back many full bundles, and a kill interrupts their release."""
    with Server("ship", "backlog", 0) as ship:
        ship.take_in(shore_bundle(1, [1]))
        bundles = [shore_bundle(3 + i, range(first, first + 1000))
                   for i, first in enumerate(range(3, 3 + BACKLOG, 1000))]
        timed(f"holding {BACKLOG} posts", lambda: [ship.take_in(bundle) for bundle in bundles])
        timed("200 replies beside them",
              lambda: [ship.post("/posts/shore-1/replies", {"text": "Yes"}) for _ in range(200)])
        link = ship.get("/link")
        assert link["held"] == BACKLOG and link["missing"] == [{"first": 2, "last": 2}]

        importing = ship.send("POST", "/bundles/import", shore_bundle(2, [2]))
        deadline = time.monotonic() + 60
        while ship.get("/link")["shown"] == 1:
            assert time.monotonic() < deadline, "nothing was released"
        timed("a restart that finishes the release", ship.crash)
        importing.close()
        link = ship.get("/link")
        assert (link["shown"], link["held"], link["missing"]) == (BACKLOG + 2, 0, [])

        # The ship had received all but shore-2 when it replied.
        page = timed("a page of a long thread", lambda: ship.get("/threads/shore-1?limit=200"))
        crossings = [post["crossed_with"] for post in page["posts"] if post["side"] == "ship"]
        assert crossings and all(crossed == ["shore-2"] for crossed in crossings)
        held = [f"shore-{n}" for n in range(4, 104, 2)]
        assert all(post["unseen_with"] == held and post["more_unseen"]
                   for post in page["posts"] if post["side"] == "ship")

        listed = timed("looking for unread threads", lambda: ship.get("/threads?unread=true&limit=200"))
        assert (listed["threads"][0]["id"], listed["threads"][0]["unread"]) == ("shore-1", BACKLOG // 2 + 2)


def long_silence():
    """Each of the ship's replies has one unseen reply, which comes after a long run of crossings."""
    with Server("ship", "silence", 0) as ship:
        ship.take_in(shore_bundle(1, [1]))
        ship.post("/threads", {"title": "Lost on the way", "text": "Hello"})
        for _ in range(199):
            ship.post("/posts/shore-1/replies", {"text": "Yes"})
        for i, first in enumerate(range(2, 2 + BACKLOG, 1000)):
            ship.take_in(shore_bundle(2 + i, range(first, first + 1000)))
        ship.take_in(shore_bundle(BACKLOG, [BACKLOG + 2], held=[{"first": 2, "last": 200}]))

        page = timed("a page after a long silence", lambda: ship.get("/threads/shore-1?limit=200"))
        unseen = [post["unseen_with"] for post in page["posts"] if post["side"] == "ship"]
        assert unseen and all(ids == [f"shore-{BACKLOG + 2}"] for ids in unseen)


def long_release():
    """An import doesn't answer until all that it frees has appeared, however many changes that takes."""
    with Server("ship", "release", 0) as ship:
        for i, first in enumerate(range(2, 3002, 1000)):
            ship.take_in(shore_bundle(2 + i, range(first, first + 1000)))
        assert ship.take_in(shore_bundle(1, [1])) == {"new": 1, "duplicates": 0, "appeared": 3001, "held": 0}


def share(side, files):
    ids = [json.loads(side.call("POST", "/files?name=cast.csv", file)[0])["id"] for file in files]
    return side.post("/threads", {"title": "Casts", "text": "Hello", "files": ids})["id"]


def largest_files():
    """Five of the largest files. Every other bundle is lost, and the first file's are the smallest."""
    files = [random.Random(seed).randbytes(5_000_000) for seed in range(5)]
    with Server("ship", "files-ship", 0) as ship, Server("shore", "files-shore", 1) as shore:
        post = timed("attaching 25 MB", lambda: share(ship, files))
        shore.take_in(ship.export_all()[0])
        for positions, max_bytes in (([1], 10_000), ([2, 3, 4, 5], 100_000)):
            for n in positions:
                shore.call("POST", f"/posts/{post}/files/{n}/request")
            ship.take_in(shore.export_all()[0])
            due = ship.get("/link")["file_bytes_to_send"]
            assert due == shore.get("/link")["file_bytes_coming"]
            bundles = timed(f"exporting {due} bytes, {max_bytes} at a time",
                            lambda: ship.export_all(max_bytes))
            assert sum(map(len, bundles)) <= 1.5 * due
            timed("importing half", lambda: [shore.take_in(bundle) for bundle in bundles[::-2]])

        for side in (ship, shore):
            side.crash()
        ship.take_in(shore.export_all()[0])
        timed("carrying the rest", lambda: [shore.take_in(bundle) for bundle in ship.export_all()])
        for side in (ship, shore):
            assert files == timed("downloading 25 MB", lambda: [
                side.call("GET", f"/posts/{post}/files/{n}")[0] for n in range(1, 6)])


def largest_files_first():
    """Five of the largest files go ahead of a smaller one, in full bundles, and a kill interrupts them."""
    files = [random.Random(seed).randbytes(5_000_000) for seed in range(5)]
    with Server("ship", "first-ship", 0) as ship, Server("shore", "first-shore", 1) as shore:
        photo, post = share(ship, [files[0][:800_000]]), share(ship, files)
        shore.take_in(ship.export_all()[0])
        for path in [f"{photo}/files/1"] + [f"{post}/files/{n}" for n in range(1, 6)]:
            shore.call("POST", f"/posts/{path}/request")
        ship.take_in(shore.export_all()[0])

        def carry_first():
            bundle, headers = ship.call("POST", f"/bundles/export?first={post}")
            assert len(bundle) <= 1_000_000
            shore.take_in(bundle)
            return int(headers["first-bytes-left"]), int(headers["bytes-left"])

        left = timed("carrying 25 MB first", lambda: [carry_first() for _ in range(33)])
        assert all(first > 0 and total == first + 800_000 for first, total in left)
        ship.crash()
        assert carry_first()[0] == 0
        assert files == [shore.call("GET", f"/posts/{post}/files/{n}")[0] for n in range(1, 6)]
        assert carry_first() == (0, 0)
        assert shore.call("GET", f"/posts/{photo}/files/1")[0] == files[0][:800_000]


def many_files():
    """Full bundles of the smallest files are all lost once, and then all confirmed at once."""
    with Server("ship", "many-ship", 0) as ship, Server("shore", "many-shore", 1) as shore:
        with ThreadPoolExecutor(16) as pool:
            posts = list(pool.map(lambda _: share(ship, [b"x"] * 5), range(FILE_POSTS)))
        timed(f"exporting {5 * FILE_POSTS} files", ship.export_all)
        for sender, receiver in ((ship, shore), (shore, ship)) * 2:
            timed("a turn of their recovery",
                  lambda: [receiver.take_in(bundle) for bundle in sender.export_all()])
        assert shore.get("/link")["file_bytes_coming"] == 0
        assert shore.call("GET", f"/posts/{posts[-1]}/files/5")[0] == b"x"
        assert b'"pieces":[]' in ship.call("POST", "/bundles/export?resend=true")[0]


def many_requests():
    """More files are wanted than the largest bundle can ask for, and none of them is sent."""
    with Server("ship", "turns-ship", 0) as ship, Server("shore", "turns-shore", 1) as shore:
        with ThreadPoolExecutor(16) as pool:
            posts = list(pool.map(lambda _: share(shore, [b"x"] * 5), range(FILE_POSTS)))

        # The files' bytes wait for this post, and are lost with it.
        shore.post("/threads", {"title": "Log", "text": "\x01" * 20_000})
        while ship.get("/link")["shown"] < len(posts):
            ship.take_in(shore.call("POST", "/bundles/export?max_bytes=100000")[0])
        shore.export_all()
        ship.take_in(shore.export_all()[0])  # A later bundle shows that they're lost.

        for _ in range(1 + FILE_POSTS // 1000):
            bundle, _ = timed("a full bundle of requests",
                              lambda: ship.call("POST", "/bundles/export?requests_only=true"))
            assert len(bundle) <= 1_000_000
            shore.take_in(bundle)
        assert shore.get("/link")["file_bytes_to_send"] == 5 * FILE_POSTS


def damaged_files():
    """200 small files and one of the largest are damaged, and one export gets past all that are due."""
    files = [random.Random(seed).randbytes(50_000 if seed < 200 else 5_000_000) for seed in range(206)]
    with Server("ship", "damage-ship", 0) as ship, Server("shore", "damage-shore", 1) as shore:
        posts = [share(ship, [file]) for file in files]
        shore.take_in(ship.export_all()[0])
        for post in posts[200:202]:
            shore.call("POST", f"/posts/{post}/files/1/request")
        ship.take_in(shore.export_all()[0])

        # The last few files push the others out of the journal, and into the store's tables.
        def tables():
            return {path: path.read_bytes() for path in Path("damage-ship/store").glob("*.table")}

        spots = [file[-32:] for file in files[:200]] + [files[200][1000:1032]]
        deadline = time.monotonic() + 60
        while not any(spots[-1] in table for table in tables().values()):
            assert time.monotonic() < deadline, "the files stayed in the journal"
            time.sleep(0.1)
        time.sleep(2)
        ship.stop()
        for path, table in tables().items():
            for spot in spots:
                table = table.replace(spot, bytes([spot[0] ^ 1]) + spot[1:])
            path.write_bytes(table)
        ship.start()

        ship.post("/threads", {"title": "Winch is down", "text": "Hello"})
        bundle, headers = timed("an export past the damaged files",
                                lambda: ship.call("POST", "/bundles/export?resend=true&first=ship-201"))
        assert shore.take_in(bundle)["appeared"] == 1 and 999_000 < len(bundle) <= 1_000_000
        named = headers["damaged-files"].split(",")
        assert len(named) == 20 and named[0] == "ship-201/1" and headers["first-bytes-left"] == "0"
        for bundle in ship.export_all():
            shore.take_in(bundle)
        assert shore.call("GET", "/posts/ship-202/files/1")[0] == files[201]


def short_key():
    """The server doesn't start with a key that's short enough to guess."""
    env = dict(Server("ship", "short-key", 0).env, BUNDLE_KEY="k" * 15)
    ended = subprocess.run([os.environ["PROGRAM"]], env=env, capture_output=True, timeout=30)
    assert ended.returncode == 2 and b"BUNDLE_KEY" in ended.stderr, ended


short_key()
longest_posts()
long_release()
long_backlog()
long_silence()
largest_files()
largest_files_first()
many_files()
many_requests()
damaged_files()
