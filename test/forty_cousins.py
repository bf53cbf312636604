#!/usr/bin/env python3
"""Runs a draw of full size on the built server, and checks it with the program that the site offers."""
import json
import os
import random
import re
import subprocess
import sys
import time
import urllib.error
import urllib.request
import uuid
from concurrent.futures import ThreadPoolExecutor
from datetime import datetime, timedelta, timezone

URL, PASSWORD, ITEMS = os.environ["URL"], "a-long-password", 150
COUSINS_BY_BRANCH = [12, 1, 9, 18]


class Browser:
    def __init__(self):
        self.opener = urllib.request.build_opener(urllib.request.HTTPCookieProcessor())

    def call(self, export, **arguments):
        return self.post(export, "application/json", json.dumps(arguments).encode())

    def post(self, export, content_type, body):
        headers = {"content-type": content_type, "origin": URL, "idempotency-key": str(uuid.uuid4())}
        request = urllib.request.Request(f"{URL}/_calls/{export}", body, headers)
        try:
            return json.loads(self.opener.open(request, timeout=30).read() or "null")
        except urllib.error.HTTPError as refusal:
            raise AssertionError(f"{export} was refused: {refusal.read()}")

    def upload(self, export, files, **arguments):
        boundary, counts = uuid.uuid4().hex, {name: 1 for name in files}
        parts = [('name="arguments"', json.dumps(arguments | counts).encode())]
        parts += [(f'name="{name}"; filename="a.gif"', contents) for name, contents in files.items()]
        body = b"".join(
            f"--{boundary}\r\ncontent-disposition: form-data; {label}\r\n\r\n".encode() + contents + b"\r\n"
            for label, contents in parts
        )
        self.post(export, f"multipart/form-data; boundary={boundary}", body + f"--{boundary}--\r\n".encode())

    def get(self, path):
        return self.opener.open(URL + path, timeout=30).read()


def wait_for(find):
    for _ in range(600):
        try:
            if found := find():
                return found
        except urllib.error.URLError:
            pass  # The server hasn't started yet.
        time.sleep(0.1)
    raise TimeoutError


def record_family(historian):
    """Returns each cousin's line."""

    def add(name, line):
        details = {"name": name, "parent": str(line[-1]) if line else None}
        return line + [historian.call("ancestry/add", details=details)]

    for number in range(ITEMS):
        historian.call("items/add", description={"title": f"Letter {number}"})

    ancestors, cousins = add("Ancestors", []), []
    for count in COUSINS_BY_BRANCH:
        grandparent = add("Grandparent", ancestors)
        parents = [add("Parent", grandparent) for _ in range(3)]
        cousins += parents[:1] + [add("Cousin", parents[index % 3]) for index in range(count - 1)]
    return cousins


def photograph_items(historian):
    """Gives each item a small copy of the largest size, and the first a photograph of the largest."""
    for number in range(1, ITEMS + 1):
        photo = f"GIF89a {number}".encode().ljust(8_000_000 if number == 1 else 100_000)
        small_copy = f"GIF89a small {number}".encode().ljust(50_000)
        historian.upload("photos/set", {"photo": photo, "small_copy": small_copy}, number=number)
        assert historian.get(f"/photos/{number}") == photo
        assert historian.get(f"/photos/{number}/small") == small_copy


def enter(historian, line):
    def mailed_codes():
        return re.findall(r"/reset#([\w-]+)", open("server.log").read())

    cousin, email, earlier = Browser(), f"cousin{line[-1]}@example.com", len(mailed_codes())
    historian.call("people/invite", email=email, person=line[-1])
    cousin.call("reset/set_password", code=wait_for(lambda: mailed_codes()[earlier:])[0], password=PASSWORD)
    cousin.call("account/sign_in", email=email, password=PASSWORD)
    cousin.call("places/confirm_descent", line=line)
    return cousin


def rank(index, cousin):
    wanted = random.Random(index).sample(range(1, ITEMS + 1), index + 1)
    for item in wanted:
        cousin.call("rankings/add", item=item)
    return wanted


def passes_check(record, seal):
    with open("draw.json", "w") as file:
        json.dump(record, file)
    return subprocess.run([sys.executable, "check_draw.py", "draw.json", seal]).returncode == 0


def set_deadlines(historian):
    """Gives every keeper a different date, all at once."""

    def set_deadline(keeper):
        historian.call("time_limit/set_deadline", keeper=keeper, deadline=dates[keeper].isoformat())

    start = datetime.now(timezone.utc).replace(microsecond=0) + timedelta(days=30)
    keepers = {row["keepers_number"] for row in historian.call("desk/list") if row.get("keeper")}
    dates = {keeper: start + timedelta(hours=keeper) for keeper in keepers}
    with ThreadPoolExecutor(8) as pool:
        list(pool.map(set_deadline, keepers))
    for row in historian.call("desk/list"):
        if row.get("keeper"):
            assert datetime.fromisoformat(row["deadline"].replace("Z", "+00:00")) == dates[row["keepers_number"]]


def hand_over(cousin, line):
    for item in cousin.call("items/list"):
        if (item.get("keeper") or {}).get("person") == line[-1]:
            cousin.call("custody/accept", item=item["number"])
    for parcel in cousin.call("handover/mine")["awaited"]:
        cousin.call("handover/confirm_arrival", item=parcel["item"])


def run_draw():
    wait_for(lambda: urllib.request.urlretrieve(f"{URL}/check_draw.py", "check_draw.py"))
    historian = Browser()
    historian.call("account/sign_in", email="historian@example.com", password=PASSWORD)
    lines = record_family(historian)
    photograph_items(historian)
    historian.call("schedule/open", closes_at="2200-01-01T00:00:00Z")
    seal = historian.call("schedule/status")["seal"]
    cousins = [enter(historian, line) for line in lines]
    with ThreadPoolExecutor(8) as pool:
        rankings = list(pool.map(rank, range(len(cousins)), cousins))

    historian.call("schedule/close_now")
    record = wait_for(lambda: cousins[0].call("drawing/record"))
    assert len(record["entrants"]) == 40 and passes_check(record, seal)

    assert len(cousins[0].call("changes/list")) == 40  # Each was given a place while entries were open.

    kept = {entry["number"] for entry in Browser().call("register/get")["entries"] if entry.get("keeper")}
    assert kept == set().union(*rankings)

    set_deadlines(historian)
    with ThreadPoolExecutor(8) as pool:
        list(pool.map(hand_over, cousins, lines))
    for row in historian.call("desk/list"):
        assert row["stage"] == ("received" if row["number"] in kept else "remaining")

    first, *rest = record["turns"]
    assert not passes_check(record | {"turns": [first | {"outcome": "reserve"}] + rest}, seal)

    record["turns"][:2] = reversed(record["turns"][:2])
    assert not passes_check(record, seal)


settings = {"SMTP": "log", "ADMIN_EMAIL": "historian@example.com", "ADMIN_PASSWORD": PASSWORD}
with open("server.log", "w") as log:
    server = subprocess.Popen([os.environ["PROGRAM"]], env=os.environ | settings, stdout=log, stderr=log)
try:
    run_draw()
finally:
    server.terminate()
    server.wait()
