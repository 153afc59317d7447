#!/usr/bin/env python3
"""Runs the built server with a very full board, while a crew answers its lists all at once."""
import json
import os
import re
import subprocess
import time
import urllib.request
from concurrent.futures import ThreadPoolExecutor

LESSONS, WORKERS, LIMIT, AREAS, INCIDENTS = 500, 12, 5, 40, 100
URL, PASSWORD = os.environ["URL"], "a-password"
SETTINGS = {
    "ADMIN_EMAIL": "admin@example.com",
    "ADMIN_PASSWORD": PASSWORD,
    "SMTP": "log",
    "MAIL_FROM": "app@example.com",
    "SITE_URL": URL,
}
slowest = {}


class Client:
    def __init__(self):
        cookies = urllib.request.HTTPCookieProcessor()
        self.opener = urllib.request.build_opener(cookies, urllib.request.ProxyHandler({}))

    def call(self, export, **arguments):
        body = json.dumps(arguments, ensure_ascii=False).encode()
        request = urllib.request.Request(f"{URL}/_calls/{export}", body, {"content-type": "application/json"})
        start = time.monotonic()
        with self.opener.open(request, timeout=30) as reply:
            result = json.loads(reply.read() or "null")
        slowest[export] = max(slowest.get(export, 0), time.monotonic() - start)
        return result


def wait_for_log(pattern, count=1):
    """Returns the newest match, once the server's log has that many."""
    for _ in range(600):
        with open("server.log") as log:
            found = re.findall(pattern, log.read())
        if len(found) >= count:
            return found[-1]
        time.sleep(0.05)
    raise TimeoutError(pattern)


def signed_in(email):
    client = Client()
    client.call("account/sign_in", email=email, password=PASSWORD)
    return client


def hire(admin, number, area_ids):
    email = f"worker{number}@example.com"
    admin.call("people/invite", name=f"Worker {number}", email=email, role="worker", area_ids=area_ids)
    code = wait_for_log(r"/reset#([\w-]+)", number + 1)
    Client().call("reset/set_password", code=code, password=PASSWORD)
    return signed_in(email)


def longest_lesson(is_critical, audience):
    choices = [letter * 160 for letter in "ABCD"]
    return {
        "bulletin": {"title": "⛏" * 80, "body": "⛏" * 1000, "topic": "ground", "is_critical": is_critical,
                     "audience": audience},
        "question": {"prompt": "⛏" * 300, "right": choices[0], "wrong": choices[1:], "explanation": "⛏" * 500},
    }


def go_through_list(worker):
    """Misses the critical lesson, and gets the rest right."""
    to_do = worker.call("today/list")["to_do"]
    assert [item["posting"]["bulletin"]["is_critical"] for item in to_do] == [True] + [False] * (LIMIT - 1)
    for i, item in enumerate(to_do):
        worker.call("withdrawals/record_opening", id=item["posting"]["id"])
        assert worker.call("today/card", id=item["posting"]["id"])["has_opened"]
        worker.call("today/answer", id=item["posting"]["id"], choice=("A" if i else "C") * 160)
    assert worker.call("today/list")["held_over"] == LESSONS - LIMIT
    assert len(worker.call("library/list")) == LESSONS


def change_shift():
    admin = signed_in(SETTINGS["ADMIN_EMAIL"])
    office, *areas = [admin.call("areas/add", name=f"{number:⛏>40}") for number in range(AREAS)]
    for number in range(LESSONS):
        audience = {"areas": areas} if number % 2 else "everyone"
        admin.call("lessons/post", new=longest_lesson(number == LESSONS - 1, audience))
    crew = [hire(admin, number, areas[:number]) for number in range(WORKERS)]
    with ThreadPoolExecutor(WORKERS) as pool:
        list(pool.map(go_through_list, crew))

    overview = admin.call("overview/get")
    assert overview["answered_today"] == WORKERS
    assert overview["answers"] == {"right": WORKERS * (LIMIT - 1), "missed": WORKERS}
    assert len(admin.call("reports/lessons")) == LESSONS

    # Half of the lessons aren't for the office, and the critical one is among those.
    clerk = hire(admin, WORKERS, [office])
    hire(admin, WORKERS + 1, areas)
    assert clerk.call("today/list")["held_over"] == LESSONS // 2 - LIMIT
    [unanswered] = admin.call("overview/get")["unanswered"]
    report = admin.call("reports/lesson", id=unanswered["lesson_id"])
    assert [worker["name"] for worker in report["yet_to_answer"]] == [f"Worker {WORKERS + 1}"]

    # Every lesson is brought back, and the critical one very often, by several calls at once.
    ids = [summary["posting"]["id"] for summary in admin.call("reports/lessons")]
    overview = admin.call("overview/get")
    with ThreadPoolExecutor(4) as pool:
        list(pool.map(lambda id: admin.call("lessons/bring_back", id=id), ids + [unanswered["lesson_id"]] * INCIDENTS))
    assert admin.call("overview/get") == overview
    assert admin.call("reports/lesson", id=unanswered["lesson_id"])["last_brought_back_on"] == overview["today"]
    assert [item["is_brought_back"] for item in clerk.call("today/list")["to_do"]] == [True] * LIMIT
    assert [item["days_until_due"] for item in crew[0].call("today/list")["done"]] == [1] * LIMIT


with open("server.log", "w") as log:
    server = subprocess.Popen([os.environ["PROGRAM"]], env=os.environ | SETTINGS, stdout=log, stderr=log)
try:
    wait_for_log(r"ready \d+")
    change_shift()
finally:
    server.terminate()
    server.wait()
for export, seconds in slowest.items():
    print(f"{export}: at most {seconds * 1000:.0f} ms")
