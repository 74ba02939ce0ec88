#!/usr/bin/env python3
"""Files several years of a large network's reports with the built server, restarts it, and compares
its current and shared totals with ones that are counted here. It also sends the largest arguments
that fit, and removes a coordinator who has sent many invitations."""
import collections
import concurrent.futures
import contextlib
import datetime
import http.cookiejar
import json
import os
import random
import subprocess
import tempfile
import time
import urllib.error
import urllib.request
import uuid

REPORTS = int(os.environ.get("REPORTS", 10_000))
OBSTACLES = 30
SHELTERS = 100
INVITATIONS = int(os.environ.get("INVITATIONS", 500))
PASSWORD = "a-long-password"

browser = urllib.request.build_opener(
    urllib.request.ProxyHandler({}), urllib.request.HTTPCookieProcessor(http.cookiejar.CookieJar())
)


def call(name, /, **arguments):
    headers = {"content-type": "application/json", "idempotency-key": str(uuid.uuid4())}
    address = f"{os.environ['URL']}/_calls/{name}"
    request = urllib.request.Request(address, json.dumps(arguments).encode(), headers)
    with browser.open(request, timeout=60) as reply:
        return json.loads(reply.read() or "null")


def timed(name, **arguments):
    started = time.monotonic()
    result = call(name, **arguments)
    print(f"{name}: {(time.monotonic() - started) * 1000:.0f} ms")
    return result


@contextlib.contextmanager
def server(folder, coordinator):
    settings = {"DATA": folder, "ADMIN_EMAIL": coordinator, "ADMIN_PASSWORD": PASSWORD}
    # Nothing listens there, so the invitations are saved and never mailed.
    settings |= {"SMTP": "127.0.0.1:9", "MAIL_FROM": coordinator, "SITE_URL": os.environ["URL"]}
    process = subprocess.Popen(
        [os.environ["PROGRAM"]], env=os.environ | settings, stderr=subprocess.DEVNULL
    )
    try:
        wait_until_up()
        call("account/sign_in", email=coordinator, password=PASSWORD)
        yield
    finally:
        process.terminate()
        process.wait()


def wait_until_up():
    for _ in range(600):
        with contextlib.suppress(OSError):
            return browser.open(f"{os.environ['URL']}/healthz", timeout=5).close()
        time.sleep(0.1)
    raise SystemExit("The server didn't start.")


def made_up_report(chance):
    day = datetime.date.today() - datetime.timedelta(days=chance.randrange(1, 1500))
    obstacles = chance.sample(range(OBSTACLES + 1), chance.randint(1, 4))
    size, shelter = chance.randint(1, 4), chance.randint(0, SHELTERS)
    return {"date": str(day), "party_size": size, "obstacles": obstacles, "shelter": shelter}


def check_counts(totals, reports):
    expected = collections.Counter(tuple(sorted(report["obstacles"])) for report in reports)
    assert {tuple(it["obstacles"]): it["attempts"] for it in totals["combinations"]} == expected


def check_question(report, reports):
    def facts(it):
        return it | {"obstacles": sorted(it["obstacles"])}

    count, started = [facts(it) for it in reports].count(facts(report)), time.monotonic()
    try:
        call("reports/file_unless_matched", report=report)
    except urllib.error.HTTPError as refusal:
        print(f"reports/file_unless_matched: {(time.monotonic() - started) * 1000:.0f} ms")
        assert json.load(refusal)["message"].startswith(f"{count} attempt")
    else:
        raise SystemExit("A report that has a match was filed with no question.")


def oversized_calls(filed):
    """Each call whose lists or texts have no small limit, with those filled to a megabyte or so."""
    for part in ["search", "filter", "sort"]:
        for item in ["obstacles:{}", "author:{}", "shelter:{}", "f{}:1", "-f{}", "f{} "]:
            for count in [1_200, 100_000]:
                text = ",".join(item.format(number) for number in range(count))
                yield "report_list/page", {"query": {part: text}}

    for ids in [list(range(100_000)), [1] * 100_000]:
        report = filed["report"] | {"obstacles": ids}
        yield "reports/correct", {"id": filed["id"], "change": {"was": report, "now": report}}
        yield "reports/delete", {"seen": filed | {"report": report}}
        yield "reports/file", {"report": report}
        yield "reports/file_unless_matched", {"report": report}


def check_none_is_slow(calls):
    for name, arguments in calls:
        started, status = time.monotonic(), 200
        try:
            call(name, **arguments)
        except urllib.error.HTTPError as refusal:
            status = refusal.code
        seconds = time.monotonic() - started
        assert status in (200, 400) and seconds < 5, f"{name} gave {status} after {seconds:.0f} s"


def check_withdrawal(leaver, coordinator):
    addresses = sorted(f"{number}@example.com" for number in range(INVITATIONS))
    call("account/sign_in", email=leaver, password=PASSWORD)
    for address in addresses:
        call("people/invite", name="Someone", email=address, role="coordinator")
    call("account/sign_in", email=coordinator, password=PASSWORD)
    [account] = [it for it in timed("people/list") if it["email"] == leaver]
    assert timed("people/set_role", id=account["id"], role="worker") == addresses
    assert len(call("people/list")) == 2


def sign_in_as_manager(email):
    """Takes an account that's already there, since an invitation would need mail."""
    [account] = [it for it in call("people/list") if it["email"] == email]
    call("people/set_role", id=account["id"], role="manager")
    call("people/set_shelter", id=account["id"], change={"was": {}, "now": {"shelter": 1}})
    call("account/sign_in", email=email, password=PASSWORD)


def main():
    chance = random.Random(1)
    reports = [made_up_report(chance) for _ in range(REPORTS)]
    with tempfile.TemporaryDirectory() as parent:
        folder = os.path.join(parent, "data")
        with server(folder, "first@example.com"):
            for number in range(OBSTACLES):
                call("obstacles/add", wording={"name": f"Obstacle {number}"})
            for number in range(SHELTERS):
                call("shelters/add", name=f"Shelter {number}".ljust(100, "w"))

        with server(folder, "second@example.com"):
            with concurrent.futures.ThreadPoolExecutor(16) as workers:
                list(workers.map(lambda report: call("reports/file", report=report), reports))

        with server(folder, "second@example.com"):
            check_question(reports[0], reports)
            totals = timed("totals/of_period", period="all_time")
            table = timed("totals/by_shelter", period="all_time")
            page = timed("report_list/page", query={})["page"]
            timed("sharing/update_now", scope="all")
            check_none_is_slow(oversized_calls(page["rows"][0]["filed"]))
            check_withdrawal("first@example.com", "second@example.com")
            sign_in_as_manager("first@example.com")
            shared = timed("totals/of_period", period="all_time", wanted="all")
            own = timed("totals/of_period", period="all_time")
            sheet = browser.open(f"{os.environ['URL']}/attempts.csv?shelter=all", timeout=5).read()

    check_counts(totals, reports)
    check_counts(own, [report for report in reports if report["shelter"] == 1])
    filed = collections.Counter(report["shelter"] for report in reports)
    rows = {it["shelter"]: (it["attempts"], it["unshared"]) for it in table}
    assert rows == {it: (filed[it], filed[it] % 10) for it in range(SHELTERS + 1)}
    assert len(sheet.splitlines()) == 1 + len(shared["combinations"])
    assert totals["parties"]["two"] == sum(report["party_size"] == 2 for report in reports)
    assert shared["combinations"] == totals["combinations"] and "parties" not in shared
    assert page["total"] == REPORTS
    assert page["rows"][0]["filed"]["report"]["date"] == max(report["date"] for report in reports)


main()
