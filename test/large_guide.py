#!/usr/bin/env python3
"""Runs 600 cases through a guide of 60 faults and 30 checks, on the built server."""
import http.cookiejar, json, os, random, subprocess, time, urllib.error, urllib.request, uuid

URL = os.environ["URL"]
FAULTS, CHECKS, CASES = 60, 30, 600
browser = urllib.request.build_opener(
    urllib.request.ProxyHandler({}),
    urllib.request.HTTPCookieProcessor(
        http.cookiejar.CookieJar(http.cookiejar.DefaultCookiePolicy(secure_protocols=("http",)))
    ),
)


def call(export, **arguments):
    headers = {"Content-Type": "application/json", "Origin": URL, "Idempotency-Key": uuid.uuid4().hex}
    request = urllib.request.Request(f"{URL}/_calls/{export}", json.dumps(arguments).encode(), headers)
    with browser.open(request, timeout=30) as reply:
        return json.loads(reply.read() or "null")


def wait_until_serving():
    for _ in range(300):
        try:
            return browser.open(f"{URL}/healthz", timeout=5).close()
        except OSError:
            time.sleep(0.1)
    raise SystemExit("The server didn't start.")


def write_guide():
    """Returns the guide's id, and each fault's answers by check id."""
    coin = random.Random(1)
    guide_id = call("guides/add", details={"machine": "Press", "summary": ""})
    answers = {}
    for n in range(FAULTS):
        answers[call("faults/add", guide_id=guide_id, details={"name": f"Fault {n}", "fix": ""})] = {}
    for n in range(CHECKS):
        details = {"question": f"Check {n}?", "instructions": "x" * 2000, "minutes": n % 5 + 1}
        check_id = call("checks/add", guide_id=guide_id, details=details)
        for fault_id, by_check in answers.items():
            by_check[check_id] = coin.choice(["yes", "no"])
            cell = {"guide_id": guide_id, "check_id": check_id, "fault_id": fault_id}
            call("checks/set_outcome", cell=cell, revision=0, outcome=by_check[check_id])
    call("publishing/set_published", id=guide_id, is_published=True)
    return guide_id, answers


def turn_checks_around(guide_id, answers):
    """Rewords every check while it's retired, and swaps its results."""
    for check in call("checks/list", guide_id=guide_id):
        which, was = {"guide_id": guide_id, "id": check["id"]}, check["details"]
        now = was | {"question": f"Not {was['question']}".ljust(200, "?")}
        call("checks/set_retired", **which, seen=was, is_retired=True)
        call("checks/update", **which, revision=0, change={"was": was, "now": now}, results="swap")
        call("checks/set_retired", **which, seen=now, is_retired=False)
        for by_check in answers.values():
            by_check[check["id"]] = "no" if by_check[check["id"]] == "yes" else "yes"


def try_every_fix_in_three_wordings(guide_id):
    id, tried = call("cases/start", guide_id=guide_id), []
    for words in ["a" * 2000, "é" * 2000, "語" * 2000]:
        for fault in call("faults/list", guide_id=guide_id):
            change = {"was": fault["details"], "now": fault["details"] | {"fix": words}}
            call("faults/update", guide_id=guide_id, id=fault["id"], change=change)
            tried.append({"fault_id": fault["id"], "words": words})
            call("cases/report_fix", id=id, seen=tried[-1], has_worked=True)
    call("cases/report_relapse", id=id, fix=tried[-1])
    assert [failed["fix"] for failed in call("case_view/one", id=id)["failed_fixes"]] == tried
    call("cases/close", id=id)


def correct_to_the_limit(guide_id, answers):
    """Declines every check, and then answers ten wrongly and mends them, one at a time."""
    id, (real, truth) = call("cases/start", guide_id=guide_id), list(answers.items())[-1]
    while (case := call("case_view/one", id=id)).get("offer"):
        call("cases/reply", id=id, seen=case["offer"]["asked"], answer="declined")
    assert len(case["tried"]) == CHECKS

    standing, last_ten = {}, [tried["check_id"] for tried in case["tried"][-10:]]
    for times in [0, 1]:
        for check_id in last_ten:
            standing[check_id] = truth[check_id] if times else {"yes": "no", "no": "yes"}[truth[check_id]]
            seen = {"check_id": check_id, "times_corrected": times}
            call("corrections/correct", id=id, seen=seen, answer=standing[check_id])
            against = {fault: sum(gives[c] != standing[c] for c in standing) for fault, gives in answers.items()}
            suspects = [it["fault_id"] for it in call("case_view/one", id=id)["suspects"]]
            near_misses = [it["fault_id"] for it in call("desk/briefing", id=id)["near_misses"]]
            assert suspects == [fault for fault, count in against.items() if count == 0]
            assert near_misses == [fault for fault, count in against.items() if count == 1]
    assert real in suspects

    try:
        call("corrections/correct", id=id, seen=seen | {"times_corrected": 2}, answer="declined")
        raise SystemExit("A twenty-first correction was taken.")
    except urllib.error.HTTPError as refusal:
        assert b"up to 20 corrections" in refusal.read()
    call("cases/close", id=id)


def pick_every_check(guide_id):
    """Picks the checks from last to first, taking each back once, and declines them."""
    id = call("cases/start", guide_id=guide_id)
    check_ids = [choice["check_id"] for choice in call("picks/on_desk", id=id)["choices"]]
    assert len(check_ids) == CHECKS
    while check_ids:
        desk, usual = call("picks/on_desk", id=id), call("case_view/one", id=id)["offer"]
        assert [choice["check_id"] for choice in desk["choices"] if choice["is_usable"]] == check_ids
        assert not desk.get("pick")
        call("picks/make", id=id, check_id=check_ids[-1])
        call("picks/take_back", id=id, seen=call("picks/on_desk", id=id)["pick"]["saved"])
        assert call("case_view/one", id=id)["offer"] == usual

        call("picks/make", id=id, check_id=check_ids[-1])
        asked = call("case_view/one", id=id)["offer"]["asked"]
        assert asked["check_id"] == check_ids.pop()
        call("cases/reply", id=id, seen=asked, answer="declined")
    call("cases/close", id=id)


def find_and_confirm(guide_id, fault_id, answers):
    id = call("cases/start", guide_id=guide_id)
    while (case := call("case_view/one", id=id)).get("offer"):
        asked = case["offer"]["asked"]
        call("cases/reply", id=id, seen=asked, answer=answers[asked["check_id"]])
    assert [suspect["fault_id"] for suspect in case["suspects"]] == [fault_id]
    call("desk/confirm", seen=case["standing"], fault_id=fault_id)


def main():
    wait_until_serving()
    call("account/sign_in", email="admin@example.com", password="a-long-password")
    guide_id, answers = write_guide()
    turn_checks_around(guide_id, answers)
    try_every_fix_in_three_wordings(guide_id)
    correct_to_the_limit(guide_id, answers)
    pick_every_check(guide_id)
    assert call("publishing/review", guide_id=guide_id)["look_alikes"] == []
    for fault_id in list(answers) * (CASES // FAULTS):
        find_and_confirm(guide_id, fault_id, answers[fault_id])

    counts = [fault["times_confirmed"] for fault in call("faults/list", guide_id=guide_id)]
    assert counts == [CASES // FAULTS] * FAULTS
    assert call("queue/unsolved") == [] and len(call("queue/recently_ended")) == 500


settings = {"ADMIN_EMAIL": "admin@example.com", "ADMIN_PASSWORD": "a-long-password"}
with open("server.log", "w") as log:
    server = subprocess.Popen([os.environ["PROGRAM"]], env=os.environ | settings, stdout=log, stderr=log)
try:
    main()
finally:
    server.terminate()
    server.wait()
