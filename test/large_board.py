#!/usr/bin/env python3
"""Runs the built server with a long comic and a busy board, and checks what it sends back.

To try a larger board by hand, set CONVERSATIONS.
"""
import concurrent.futures
import json
import os
import subprocess
import time
import urllib.error
import urllib.request
import uuid

CHAPTERS = 1_100
CONVERSATIONS = int(os.environ.get("CONVERSATIONS", CHAPTERS))
DEPTH = 500
REPLIES = 1_200
URL = os.environ["URL"]
ADMIN = {"email": "admin@example.com", "password": "a-long-password"}
cookie = ""


def call(export, **arguments):
    global cookie
    headers = {
        "content-type": "application/json",
        "origin": URL,
        "cookie": cookie,
        "idempotency-key": str(uuid.uuid4()),
    }
    request = urllib.request.Request(f"{URL}/_calls/{export}", json.dumps(arguments).encode(), headers)
    with urllib.request.urlopen(request, timeout=60) as reply:
        cookie = reply.headers.get("set-cookie", cookie).split(";")[0]
        return json.loads(reply.read() or "null")


def timed(export, **arguments):
    start = time.monotonic()
    result = call(export, **arguments)
    print(f"{export}: {(time.monotonic() - start) * 1000:.0f} ms")
    return result


def wait_until_serving():
    for _ in range(300):
        try:
            return urllib.request.urlopen(f"{URL}/healthz", timeout=5).close()
        except urllib.error.URLError:
            time.sleep(0.1)
    raise SystemExit("the server didn't start")


def chapter_of(conversation):
    return conversation % CHAPTERS + 1


def check_board():
    call("account/sign_in", **ADMIN)
    comic = call("comics/add", comic={"title": "Iron Orchard"})
    edition = call("catalog/add_edition", comic=comic, details={"name": "Weekly"})
    run = {"number": 1, "contents": f"1-{CHAPTERS}", "per_release": 1}
    timed("catalog/add_releases", comic=comic, edition_id=edition, **run)
    issues = timed("catalog/of_comic", comic=comic)["editions"][0]["releases"]
    timed("reading/tick_all", comic=comic, edition=edition, shown=issues)

    def begin(number):
        post = {"title": f"Talk {number}", "body": "word " * 100, "gives_away": [str(chapter_of(number))]}
        return call("posts/begin", comic=comic, post=post)

    with concurrent.futures.ThreadPoolExecutor(8) as pool:
        first = list(pool.map(begin, range(CONVERSATIONS)))[0]

    # Each reply answers the one before it, and only the one halfway down gives anything away.
    parent = first
    for depth in range(1, DEPTH + 1):
        post = {"body": "é" * 5_000, "gives_away": ["1000"] if depth == DEPTH // 2 else []}
        parent = call("posts/reply", comic=comic, parent=parent, post=post)
    assert len(timed("conversations/get", comic=comic, id=first)) == DEPTH + 1

    call("reading/untick_all", comic=comic, edition=edition, numbers=list(range(601, CHAPTERS + 1)))
    chapters = [chapter_of(number) for number in range(CONVERSATIONS)]
    shown = sum(chapter <= 600 for chapter in chapters)
    assert len(timed("conversations/get", comic=comic, id=first)) == DEPTH // 2
    assert timed("library/list")[0]["conversations"] == shown
    assert timed("talk/list", comic=comic)["counts"][0]["count"] == shown
    assert timed("talk/list", comic=comic, search="word talk")["counts"][0]["count"] == shown
    assert timed("unlocked/tally", comic=comic)["conversations"] == chapters.count(600)

    # Every reply that's left is reported, and then can't be found.
    assert call("talk/list", comic=comic, search="é" * 200)["counts"][0]["count"] == 1
    for post in call("conversations/get", comic=comic, id=first)[1:]:
        call("reports/set", comic=comic, id=post["id"], reason="abuse")
    replies = timed("conversations/get", comic=comic, id=first)[1:]
    assert all(it["reporters"] == [{"name": "Admin", "reason": "abuse"}] for it in replies)
    assert timed("talk/list", comic=comic, search="é" * 200)["counts"][0]["count"] == 0


# Each short reply here inherits 5,000 separate chapters, and adds one of its own.
def check_scattered_chapters():
    comic = call("comics/add", comic={"title": "Scattered"})
    edition = call("catalog/add_edition", comic=comic, details={"name": "Omnibus"})
    call("catalog/add_releases", comic=comic, edition_id=edition, number=1, contents="0-9999")
    volumes = call("catalog/of_comic", comic=comic)["editions"][0]["releases"]
    call("reading/tick_all", comic=comic, edition=edition, shown=volumes)
    odd = [str(chapter) for chapter in range(1, 10_000, 2)]
    first = call("posts/begin", comic=comic, post={"title": "Odd", "body": "x", "gives_away": odd})
    for number in range(REPLIES):
        call("posts/reply", comic=comic, parent=first, post={"body": "x", "gives_away": [str(number * 2)]})

    assert timed("library/list")[1]["conversations"] == 1
    assert timed("talk/list", comic=comic)["conversations"][0]["reply_count"] == REPLIES
    assert timed("unlocked/tally", comic=comic)["conversations"] == 1
    assert len(timed("conversations/get", comic=comic, id=first)) == REPLIES + 1

    # One request ticks the volume for those chapters, and then 25,000 more times for none.
    spans = [{"strand": "main", "first": int(it), "last": int(it)} for it in odd]
    ticks = [{"number": 1, "name": "", "chapters": {"spans": it}} for it in [spans] + [[]] * 25_000]
    call("reading/untick_all", comic=comic, edition=edition, numbers=[1])
    timed("reading/tick_all", comic=comic, edition=edition, shown=ticks)
    assert timed("reading/progress", comic=comic)["finished"]["spans"] == spans


settings = {"ADMIN_EMAIL": ADMIN["email"], "ADMIN_PASSWORD": ADMIN["password"]}
server = subprocess.Popen([os.environ["PROGRAM"]], env={**os.environ, **settings}, stderr=subprocess.DEVNULL)
try:
    wait_until_serving()
    check_board()
    check_scattered_chapters()
finally:
    server.terminate()
    server.wait()
