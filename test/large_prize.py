#!/usr/bin/env python3
# Runs the built server on a far larger prize than most: 1,000 books, and 40 judges in four circles.
# It makes the suggested exchanges until the plan is complete. Then it empties the piles, fills them
# from a draft, merges two books and enters the duplicate again. It prints each route's slowest call.
import json
import os
import re
import subprocess
import time
import urllib.error
import urllib.request
import uuid

BOOKS, JUDGES, CIRCLES, READERS = 1000, 40, 4, 3
MOST_REFUSALS = 100
URL = os.environ["URL"]
PASSWORD = "a-long-test-password"
chair = urllib.request.build_opener(urllib.request.HTTPCookieProcessor())
slowest = {}


def call(route, browser=chair, is_refused=False, **arguments):
    headers = {"Content-Type": "application/json", "Origin": URL, "Idempotency-Key": str(uuid.uuid4())}
    request = urllib.request.Request(f"{URL}/_calls/{route}", json.dumps(arguments).encode(), headers)
    began = time.monotonic()
    try:
        reply = browser.open(request, timeout=60).read()
    except urllib.error.HTTPError as refusal:
        if is_refused and refusal.code == 400:
            return json.loads(refusal.read())
        raise SystemExit(f"{route} got {refusal.code}: {refusal.read()}")
    slowest[route] = max(slowest.get(route, 0), time.monotonic() - began)
    return json.loads(reply)


def wait_for_server():
    for _ in range(300):
        try:
            return urllib.request.urlopen(f"{URL}/healthz")
        except OSError:
            time.sleep(0.1)
    raise SystemExit("the server didn't start")


def fill_piles():
    for number in range(JUDGES):
        call("people/invite", name=f"Judge {number}", email=f"judge{number}@example.com")
    lines = [f"Book {number}, A. Writer, {120 + number * 37 % 600}" for number in range(BOOKS)]
    call("entries/add_list", list="\n".join(lines), readers=READERS)

    judges = [judge["id"] for judge in call("overview/show")["judges"]]
    for number, book in enumerate(call("books/list")):
        circle = judges[number % CIRCLES :: CIRCLES]
        for place in range(READERS):
            call("piles/add", book_id=book["id"], judge_id=circle[(number // CIRCLES + place) % len(circle)])


def decline_the_most():
    """The chair takes a seat, declines as many books as one judge may, and leaves again."""
    me = call("account/me")["id"]
    call("panel/seat", id=me)
    books = call("books/list")[:MOST_REFUSALS]
    for book in books:
        call("offers/decline", exchange={"hand_over": [book["id"], book["readers"][0]["id"], me]})

    call("step_backs/declare", book_id=books[0]["id"], reason="")
    assert len(call("exchanges/list")["declined"]) == MOST_REFUSALS
    assert sum(row["has_declined"] for row in call("books/one", id=books[1]["id"])["panel"]) == 1
    call("panel/unseat", id=me)
    assert not call("exchanges/list")["declined"]


def join_circles():
    for circles_left in range(CIRCLES, 1, -1):
        plan = call("overview/show")
        assert plan["circle_count"] == circles_left and not plan["is_complete"], circles_left
        for suggestion in call("exchanges/list")["suggested"]:
            call("offers/propose", exchange=suggestion["exchange"])
        call("offers/make_now", exchange=call("exchanges/list")["offered"][0]["exchange"])

    plan = call("overview/show")
    assert plan["is_complete"]
    call("judges/pile", id=plan["judges"][0]["id"])
    call("spreadsheet/as_csv")


def set_limit(number, pages):
    email = f"judge{number}@example.com"
    code = re.search(re.escape(email) + r".*?/reset#(\w+)", open("server.log").read(), re.DOTALL)[1]
    browser = urllib.request.build_opener(urllib.request.HTTPCookieProcessor())
    call("reset/set_password", browser, code=code, password=PASSWORD)
    call("account/sign_in", browser, email=email, password=PASSWORD)
    for wrong in (0, 1_000_001):
        assert "Enter a limit" in call("limits/set", browser, is_refused=True, change={"now": wrong})["message"]
    call("limits/set", browser, change={"now": pages})


def fill_from_a_draft():
    for judge in call("overview/show")["judges"]:
        call("panel/unseat", id=judge["id"])
        call("panel/seat", id=judge["id"])
    shown = call("drafts/show")["shown"]
    loads = [pile["after"]["pages"] for pile in shown["piles"]]
    assert shown["circle_count"] == 1 and not shown["short_books"] and max(loads) - min(loads) <= 120

    # An even share is about 31,500 pages, so these leave places open.
    for number in range(JUDGES):
        set_limit(number, 10_000 + 900 * number)
    draft = call("drafts/show")
    call("drafts/accept", seen=draft["fingerprint"])
    plan = call("overview/show")
    assert plan["judges"] == [pile["after"] for pile in draft["shown"]["piles"]]
    assert all(judge["pages"] <= plan["limits"][judge["id"]] for judge in plan["judges"])
    assert plan["books_lacking_readers"] == len(draft["shown"]["short_books"]) > 0
    assert slowest["drafts/show"] < 5


def merge_two_books():
    """The longest book goes into the shortest, so that no limit is in the way."""
    books = sorted((book for book in call("books/list") if book["readers"]), key=lambda book: book["details"]["pages"])
    kept, duplicate = books[0], books[-1]
    call("entries/update", id=kept["id"], change={"was": kept["details"], "now": kept["details"] | {"readers_needed": 99}})
    others = [book for book in call("books/list") if book["id"] not in (kept["id"], duplicate["id"])]
    preview = call("merges/preview", duplicate_id=duplicate["id"], kept_id=kept["id"])
    call("merges/merge", seen=preview["pair"])
    readers = call("books/one", id=kept["id"])["book"]["readers"]
    assert {it["id"] for it in readers} == {it["id"] for it in kept["readers"] + duplicate["readers"]}
    assert [book for book in call("books/list") if book["id"] != kept["id"]] == others

    details = duplicate["details"]
    lines = [f"Late {number}, A. Writer, 100,," for number in range(BOOKS)] + [f"{details['title']}, AWriter, 100"]
    assert kept["details"]["title"] in call("entries/add_list", is_refused=True, list="\r".join(lines), readers=2)["message"]
    assert call("entries/add", is_refused=True, details=details)["code"] == "merged_away"
    assert call("entries/add_different", details=details) == duplicate["id"]
    assert len(call("books/list")) == BOOKS


settings = {"ADMIN_EMAIL": "chair@example.com", "ADMIN_PASSWORD": PASSWORD, "SMTP": "log"}
server = subprocess.Popen([os.environ["PROGRAM"]], env=os.environ | settings, stderr=open("server.log", "w"))
try:
    wait_for_server()
    call("account/sign_in", email=settings["ADMIN_EMAIL"], password=settings["ADMIN_PASSWORD"])
    fill_piles()
    decline_the_most()
    join_circles()
    fill_from_a_draft()
    merge_two_books()
finally:
    server.terminate()
    server.wait()

for route, seconds in slowest.items():
    print(f"{route}: {seconds * 1000:.0f} ms")
