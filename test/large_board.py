#!/usr/bin/env python3
"""Runs the built server with a long comic and a busy board, and checks what it sends back.

To try a larger board by hand, set CONVERSATIONS.
"""
import concurrent.futures
import contextlib
import json
import os
import subprocess
import time
import urllib.error
import urllib.request
import uuid

CHAPTERS = 1_100
CONVERSATIONS = int(os.environ.get("CONVERSATIONS", CHAPTERS))
DEPTH = 500
REPLIES = 1_200
LONG_RUN_POSTS = 15_000
URL = os.environ["URL"]
ADMIN = {"email": "admin@example.com", "password": "a-long-password"}
LATECOMER = {**ADMIN, "email": "latecomer@example.com"}
cookie = ""


def call(export, **arguments):
    global cookie
    headers = {
        "content-type": "application/json",
        "origin": URL,
        "cookie": cookie,
        "idempotency-key": str(uuid.uuid4()),
    }
    request = urllib.request.Request(f"{URL}/_calls/{export}", json.dumps(arguments).encode(), headers)
    with urllib.request.urlopen(request, timeout=60) as reply:
        cookie = reply.headers.get("set-cookie", cookie).split(";")[0]
        return json.loads(reply.read() or "null")


def timed(export, **arguments):
    start = time.monotonic()
    result = call(export, **arguments)
    print(f"{export}: {(time.monotonic() - start) * 1000:.0f} ms")
    return result


# Scripts run side by side, so one slow reply proves nothing. Each of `tries` has a call's arguments.
def within_a_fifth_of_a_second(export, tries):
    results, times = [], []
    for arguments in tries:
        start = time.monotonic()
        results.append(call(export, **arguments))
        times.append(time.monotonic() - start)
    print(f"{export}: {min(times) * 1000:.0f} to {max(times) * 1000:.0f} ms")
    assert min(times) < 0.2
    return results[0]


def wait_until_serving():
    for _ in range(300):
        try:
            return urllib.request.urlopen(f"{URL}/healthz", timeout=5).close()
        except urllib.error.URLError:
            time.sleep(0.1)
    raise SystemExit("the server didn't start")


def chapter_of(conversation):
    return conversation % CHAPTERS + 1


def check_board():
    comic = call("comics/add", comic={"title": "Iron Orchard"})
    edition = call("catalog/add_edition", comic=comic, details={"name": "Weekly"})
    run = {"number": 1, "contents": f"1-{CHAPTERS}", "per_release": 1}
    timed("catalog/add_releases", comic=comic, edition_id=edition, **run)
    issues = timed("catalog/of_comic", comic=comic)["editions"][0]["releases"]
    timed("reading/tick_all", comic=comic, edition=edition, shown=issues)

    def begin(number):
        post = {"title": f"Talk {number}", "body": "word " * 100, "gives_away": [str(chapter_of(number))]}
        return call("posts/begin", comic=comic, post=post)

    with concurrent.futures.ThreadPoolExecutor(8) as pool:
        first = list(pool.map(begin, range(CONVERSATIONS)))[0]

    # Each reply answers the one before it, and only the one halfway down gives anything away.
    parent = first
    for depth in range(1, DEPTH + 1):
        post = {"body": "é" * 5_000, "gives_away": ["1000"] if depth == DEPTH // 2 else []}
        parent = call("posts/reply", comic=comic, parent=parent, post=post)
    assert len(timed("conversations/get", comic=comic, id=first)) == DEPTH + 1

    call("reading/untick_all", comic=comic, edition=edition, numbers=list(range(601, CHAPTERS + 1)))
    chapters = [chapter_of(number) for number in range(CONVERSATIONS)]
    shown = sum(chapter <= 600 for chapter in chapters)
    assert len(timed("conversations/get", comic=comic, id=first)) == DEPTH // 2
    assert timed("library/list")[0]["conversations"] == shown
    assert timed("talk/list", comic=comic)["counts"][0]["count"] == shown
    assert timed("talk/list", comic=comic, search="word talk")["counts"][0]["count"] == shown
    assert timed("unlocked/tally", comic=comic)["conversations"] == chapters.count(600)

    # Every reply that's left is reported, and then can't be found.
    assert call("talk/list", comic=comic, search="é" * 200)["counts"][0]["count"] == 1
    for post in call("conversations/get", comic=comic, id=first)[1:]:
        call("reports/set", comic=comic, id=post["id"], reason="abuse")
    replies = timed("conversations/get", comic=comic, id=first)[1:]
    assert all(it["reporters"] == [{"name": "Admin", "reason": "abuse"}] for it in replies)
    assert timed("talk/list", comic=comic, search="é" * 200)["counts"][0]["count"] == 0


# Each short reply here inherits 5,000 separate chapters, and adds one of its own.
def check_scattered_chapters():
    comic = call("comics/add", comic={"title": "Scattered"})
    edition = call("catalog/add_edition", comic=comic, details={"name": "Omnibus"})
    call("catalog/add_releases", comic=comic, edition_id=edition, number=1, contents="0-9999")
    volumes = call("catalog/of_comic", comic=comic)["editions"][0]["releases"]
    call("reading/tick_all", comic=comic, edition=edition, shown=volumes)
    odd = [str(chapter) for chapter in range(1, 10_000, 2)]
    first = call("posts/begin", comic=comic, post={"title": "Odd", "body": "x", "gives_away": odd})
    for number in range(REPLIES):
        call("posts/reply", comic=comic, parent=first, post={"body": "x", "gives_away": [str(number * 2)]})

    assert timed("library/list")[1]["conversations"] == 1
    assert timed("talk/list", comic=comic)["conversations"][0]["reply_count"] == REPLIES
    assert timed("unlocked/tally", comic=comic)["conversations"] == 1
    assert timed("sections/list", comic=comic)["rows"][0]["posts"] == REPLIES + 1
    assert len(timed("conversations/get", comic=comic, id=first)) == REPLIES + 1

    # One request ticks the volume for those chapters, and then 25,000 more times for none.
    spans = [{"strand": "main", "first": int(it), "last": int(it)} for it in odd]
    ticks = [{"number": 1, "name": "", "chapters": {"spans": it}} for it in [spans] + [[]] * 25_000]
    call("reading/untick_all", comic=comic, edition=edition, numbers=[1])
    timed("reading/tick_all", comic=comic, edition=edition, shown=ticks)
    assert timed("reading/progress", comic=comic)["finished"]["spans"] == spans


# Each post declares every chapter up to its own. A third of them are replies in one conversation,
# which is in every issue's section, and the omnibus has all of the posts in one section.
def write_long_run():
    comic = call("comics/add", comic={"title": "Long Run"})
    for name, per_release in [("Weekly", 1), ("Omnibus", None)]:
        edition = call("catalog/add_edition", comic=comic, details={"name": name})
        run = {"number": 1, "contents": f"1-{CHAPTERS}", "per_release": per_release}
        call("catalog/add_releases", comic=comic, edition_id=edition, **run)
    omnibus = call("catalog/of_comic", comic=comic)["editions"][1]
    call("reading/tick_all", comic=comic, edition=omnibus["id"], shown=omnibus["releases"])

    def write(number):
        post = {"body": "word " * 100, "gives_away": [f"1-{chapter_of(number)}"]}
        if number % 3 == 2:
            return call("posts/reply", comic=comic, parent=first, post=post)
        return call("posts/begin", comic=comic, post={"title": f"Talk {number}", **post})

    first = write(0)
    with concurrent.futures.ThreadPoolExecutor(16) as pool:
        return comic, [first, *pool.map(write, range(1, LONG_RUN_POSTS))]


# A conversation in another comic links to every one of those posts, in replies that are full.
def check_links(long_run, ids):
    comic = call("comics/add", comic={"title": "Index"})
    addresses = [f"{URL}/comics/{long_run}/talk/{id}" for id in ids]
    per_post = 5_000 // (len(addresses[0]) + 1)
    opening = {"title": "All of it", "body": addresses[2], "gives_away": ["Nothing"]}
    index = call("posts/begin", comic=comic, post=opening)
    [link] = timed("links/in_conversation", comic=comic, id=index)
    assert link["label"] == "Admin's reply in Talk 0"
    assert len(timed("conversations/get", comic=long_run, id=ids[2])) == LONG_RUN_POSTS // 3 + 1
    assert timed("links/in_conversation", comic=long_run, id=ids[2]) == []

    # The server draws a visit's first screen, unless that needs a browser or the machine is busy.
    request = urllib.request.Request(f"{URL}/comics/{comic}/talk/{index}", headers={"cookie": cookie})
    drawn = f'href="/comics/{long_run}/talk/{ids[2]}"'.encode()
    assert any(drawn in urllib.request.urlopen(request, timeout=60).read() for _ in range(10))

    for start in range(0, len(ids), per_post):
        call("posts/reply", comic=comic, parent=index, post={"body": " ".join(addresses[start : start + per_post])})
    links = timed("links/in_conversation", comic=comic, id=index)
    assert len(links) == len(ids)
    assert {it["to"]["id"]: it["label"] for it in links} == {
        id: "Admin's reply in Talk 0" if number % 3 == 2 else f"Talk {number}" for number, id in enumerate(ids)
    }


def check_sections(comic):
    editions = call("catalog/of_comic", comic=comic)["editions"]
    weekly, omnibus = (it["id"] for it in editions)
    call("reading/tick_all", comic=comic, edition=weekly, shown=editions[0]["releases"])

    def ask(export, **arguments):
        return within_a_fifth_of_a_second(export, [{"comic": comic, **arguments}] * 10)

    posts = [0] * CHAPTERS
    for number in range(LONG_RUN_POSTS):
        posts[chapter_of(number) - 1] += 1
    rows = ask("sections/list", edition=weekly)["rows"]
    assert [(it["posts"], it["unread"]) for it in rows] == list(zip(posts, posts))
    assert ask("sections/get", edition=weekly, section=rows[700]["section"])["unread"] == posts[700]

    [whole] = ask("sections/list", edition=omnibus)["rows"]
    found = ask("sections/get", edition=omnibus, section=whole["section"], search="word", page=500)
    assert (found["unread"], found["talk"]["page"]) == (LONG_RUN_POSTS, 500)
    assert found["talk"]["counts"][0]["count"] == whole["conversations"] == LONG_RUN_POSTS * 2 // 3

    marks = [{"comic": comic, "edition": weekly, "section": it["section"]} for it in rows[:10]]
    within_a_fifth_of_a_second("sections/mark_read", marks)
    rows = call("sections/list", comic=comic, edition=weekly)["rows"]
    assert [it["unread"] for it in rows] == [0] * 10 + posts[10:]
    timed("sections/mark_read", comic=comic, edition=omnibus, section=whole["section"])
    assert timed("talk/list", comic=comic, show="unread")["conversations"] == []


# Starting with a new address adds another admin, which takes no mail.
@contextlib.contextmanager
def serving(admin):
    settings = {"ADMIN_EMAIL": admin["email"], "ADMIN_PASSWORD": admin["password"], "HOSTS": "127.0.0.1"}
    server = subprocess.Popen([os.environ["PROGRAM"]], env={**os.environ, **settings}, stderr=subprocess.DEVNULL)
    try:
        wait_until_serving()
        call("account/sign_in", **admin)
        yield
    finally:
        server.terminate()
        server.wait()


with serving(ADMIN):
    check_board()
    check_scattered_chapters()
    long_run, long_run_ids = write_long_run()
    check_links(long_run, long_run_ids)
with serving(LATECOMER):
    check_sections(long_run)
