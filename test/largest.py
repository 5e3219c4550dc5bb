#!/usr/bin/env python3
"""Takes the largest pattern that's allowed through the built server, and then large charts."""
import http.cookiejar
import json
import os
import re
import subprocess
import sys
import time
import urllib.error
import urllib.request
import uuid

SIZES, ROWS, STEPS = 12, 300, 40
SIZE_IDS = list(range(SIZES))
URL = os.environ["URL"]


class Person:
    def __init__(self):
        cookies = urllib.request.HTTPCookieProcessor(http.cookiejar.CookieJar())
        self.opener = urllib.request.build_opener(urllib.request.ProxyHandler({}), cookies)

    def call(self, name, /, **arguments):
        body = json.dumps(arguments, separators=(",", ":"), ensure_ascii=False).encode()
        headers = {"content-type": "application/json", "origin": URL, "idempotency-key": str(uuid.uuid4())}
        try:
            with self.opener.open(urllib.request.Request(f"{URL}/_calls/{name}", body, headers), timeout=60) as reply:
                return json.load(reply)
        except urllib.error.HTTPError as refusal:
            raise SystemExit(f"{name} got {refusal.code}: {refusal.read()[:300]}")


def eventually(attempt):
    for _ in range(300):
        try:
            if found := attempt():
                return found
        except OSError:
            pass
        time.sleep(0.1)
    raise SystemExit("The server didn't answer.")


def timed(label, work):
    start = time.monotonic()
    result = work()
    print(f"{label}: {time.monotonic() - start:.2f} s")
    return result


def sign_in():
    designer, editor = Person(), Person()
    eventually(lambda: editor.opener.open(f"{URL}/healthz"))
    editor.call("account/sign_in", email="admin@example.com", password="a-password")
    ann = dict(name="Ann", email="ann@example.com", password="a-password")
    designer.call("account/join", **ann)
    code = eventually(lambda: re.search(r'mail: +([\w-]{6,})$', open("server.log").read(), re.M))
    designer.call("account/join", code=code[1], **ann)
    return designer, editor


def send_pattern(designer, row_count, step_count, note):
    """Each step is k200, so every row adds up."""
    sizes = [dict(id=size, name=f"Size {size}", cast_on=200 * step_count) for size in SIZE_IDS]
    pattern = designer.call("patterns/create", new=dict(details=dict(title="Blanket"), sizes=sizes))
    parts = [dict(id=part, steps=[dict(stitch="k", counts=[200] * SIZES)]) for part in range(step_count)]
    row = dict(parts=parts, is_worked=[True] * SIZES, note=note)
    designer.call("rows/add", id=pattern, size_ids=SIZE_IDS, new_rows=[row] * row_count)
    designer.call("patterns/set_sent", id=pattern, is_sent=True)
    return pattern


def largest_instructions(size, note):
    """One size of a pattern that has the most rows and steps."""
    line = dict(repeats=[dict(runs=[dict(stitch="k", count=200)], times=1)] * STEPS, note=note)
    return dict(size_name=f"Size {size}", cast_on=200 * STEPS, lines=[line] * ROWS)


def approve(editor, pattern, size, note):
    editor.call("reviews/decide", id=pattern, seen=dict(size_id=size, instructions=largest_instructions(size, note)), verdict="approved")


def check_largest_pattern(designer, editor):
    note = "🧶" * 200
    pattern = timed("paste", lambda: send_pattern(designer, ROWS, STEPS, note))
    for size in SIZE_IDS:
        timed("approve", lambda: approve(editor, pattern, size, note))

    last = timed("read", lambda: designer.call("sheets/one", id=pattern))["design"]["rows"][-1]
    changed = json.loads(json.dumps(last["row"]))
    changed["parts"][-1]["steps"][0]["counts"][-1] += 1
    edited = dict(was=last["row"], now=changed)
    timed("correct", lambda: designer.call("rows/change", id=pattern, size_ids=SIZE_IDS, row_id=last["id"], edited=edited))
    statuses = [size["status"] for size in editor.call("sheets/one", id=pattern)["sizes"]]
    assert statuses == ["approved"] * (SIZES - 1) + ["miscounted"], statuses
    found = timed("look up", lambda: editor.call("sheets/look_up", id=pattern))["found"]
    assert len(found["design"]["rows"]) == ROWS
    check_longest_details(designer, editor, pattern, found["details"])


def check_longest_details(designer, editor, pattern, was):
    """Fills a page of the history with changes to every detail."""
    for letter in "🧶🐑" * 25:
        now = dict(title=letter * 80, issue=letter * 40, description=letter * 1000)
        was = designer.call("patterns/change_details", id=pattern, change=dict(was=was, now=now))
    entries = timed("history", lambda: editor.call("history/page", id=pattern, **{"from": ""}))["entries"]
    assert len(entries) == 50
    assert entries[0]["event"]["changed_details"]["description"] == dict(was="🧶" * 1000, now="🐑" * 1000)


def check_large_chart(designer, editor):
    for _ in range(200):
        send_pattern(designer, 100, 5, "")
    assert len(timed("chart", lambda: editor.call("chart/rows"))) == 201


def check_back_catalog(designer, editor):
    """Together, these patterns are larger than the 256 MiB that one request may use."""
    for _ in range(125):
        approve(editor, send_pattern(designer, ROWS, STEPS, ""), 0, "")
    for reader in (editor, designer):
        chart = timed("back catalog", lambda: reader.call("chart/rows"))
        assert len(chart) == 326, len(chart)
        assert sum(row["sizes"][0]["status"] == "approved" for row in chart) == 126


def check_largest_shaping(designer, editor):
    """Every part is open, every row has a repeat, every count is stated, and each size works 2,000 rows."""
    note, count = "🧶" * 200, 9_999
    stops = [200 * (STEPS - 1 - part) for part in range(STEPS)]
    mores = [5] * (ROWS - 1) + [205]
    sizes = [dict(id=size, name=f"Size {size}", cast_on=count) for size in SIZE_IDS]
    pattern = designer.call("patterns/create", new=dict(details=dict(title="Throw"), sizes=sizes))
    parts = [dict(id=stop, steps=[dict(stitch="k", counts=[1] * SIZES)], until=[stop] * SIZES) for stop in stops]
    row = dict(parts=parts, is_worked=[True] * SIZES, note=note, stated=[count] * SIZES)
    repeats = [dict(id="", start=at, end=at + 1, repeat=dict(more=[more] * SIZES, stated=[count] * SIZES, note=note)) for at, more in enumerate(mores)]
    in_sizes = dict(id=pattern, size_ids=SIZE_IDS)
    timed("paste shaping", lambda: designer.call("rows/paste", row_ids=[], pasted=dict(rows=[row] * ROWS, repeats=repeats), **in_sizes))
    designer.call("patterns/set_sent", id=pattern, is_sent=True)

    line = dict(repeats=[dict(runs=[dict(stitch="k", count=1)], times=1, until=stop) for stop in stops], note=note, stated=count)
    line_repeats = [dict(start=at, end=at + 1, more=more, stated=count, note=note) for at, more in enumerate(mores)]
    for size in SIZE_IDS:
        instructions = dict(size_name=f"Size {size}", cast_on=count, lines=[line] * ROWS, line_repeats=line_repeats)
        timed("approve shaping", lambda: editor.call("reviews/decide", id=pattern, seen=dict(size_id=size, instructions=instructions), verdict="approved"))

    design = timed("read shaping", lambda: designer.call("sheets/one", id=pattern))["design"]
    last, row_id = design["repeats"][-1], design["rows"][-1]["id"]
    was = dict(first_id=row_id, last_id=row_id, repeat=last["repeat"])
    now = dict(was, repeat=dict(last["repeat"], more=[205] * (SIZES - 1) + [204]))
    timed("change a repeat", lambda: designer.call("repeats/change", repeat_id=last["id"], edited=dict(was=was, now=now), **in_sizes))
    statuses = [size["status"] for size in editor.call("sheets/one", id=pattern)["sizes"]]
    assert statuses == ["approved"] * (SIZES - 1) + ["corrected"], statuses
    timed("remove a repeat", lambda: designer.call("repeats/delete", id=pattern, repeat_id=last["id"], seen=now))
    timed("move over repeats", lambda: designer.call("rows/move", id=pattern, row_id=row_id, before=design["rows"][0]["id"]))
    timed("add a repeat", lambda: designer.call("repeats/add", chosen=was, **in_sizes))
    check_one_press(editor, pattern)
    timed("delete a repeated row", lambda: designer.call("rows/delete", id=pattern, seen=design["rows"][0]))
    timed("reverse the sizes", lambda: designer.call("patterns/change_sizes", id=pattern, change=dict(was=sizes, now=sizes[::-1])))


def check_one_press(editor, pattern):
    """Every size has been corrected since it was approved."""
    sheet = editor.call("sheets/one", id=pattern)
    decided_at = {review["size_id"]: review["decided_at"] for review in sheet["reviews"]}
    seen = [dict(size_id=size["id"], last_decided_at=decided_at[size["id"]]) for size in sheet["sizes"]]
    names = timed("approve all", lambda: editor.call("reviews/approve_waiting", id=pattern, shown=sheet["design"], seen=seen))
    assert names == [size["name"] for size in sheet["sizes"]] and len(names) == SIZES, names
    assert editor.call("sheets/one", id=pattern)["stage"] == "ready"


def check_changed_back(designer, editor):
    """Every size but the last is returned, and then they're all changed and changed back."""
    note = "🧶" * 200
    pattern = send_pattern(designer, ROWS, STEPS, note)
    for size in SIZE_IDS[:-1]:
        seen = dict(size_id=size, instructions=largest_instructions(size, note))
        editor.call("reviews/decide", id=pattern, seen=seen, verdict="returned", note="🐑" * 2000)
    sizes = designer.call("sheets/one", id=pattern)["design"]["sizes"]
    wider = [dict(size, cast_on=size["cast_on"] + 1) for size in sizes]
    for was, now in ((sizes, wider), (wider, sizes)):
        designer.call("patterns/change_sizes", id=pattern, change=dict(was=was, now=now))
    sheet = timed("read changed back", lambda: editor.call("sheets/look_up", id=pattern))["found"]
    assert [review["is_back_as_returned"] for review in sheet["reviews"]] == [True] * (SIZES - 1)
    last = [dict(size_id=SIZE_IDS[-1])]
    names = timed("approve the rest", lambda: editor.call("reviews/approve_waiting", id=pattern, shown=sheet["design"], seen=last))
    assert names == [sizes[-1]["name"]], names


def check_disabled_designer(editor, pattern_count):
    """None of the designer's patterns is ready, so they're all left off."""
    ann = next(person for person in editor.call("people/list") if person["name"] == "Ann")
    editor.call("people/set_disabled", id=ann["id"], is_disabled=True)
    assert timed("left off", lambda: editor.call("chart/rows")) == []
    assert len(timed("brought back", lambda: editor.call("chart/rows", show_disabled=True))) == pattern_count


settings = dict(os.environ, SMTP="log", ADMIN_EMAIL="admin@example.com", ADMIN_PASSWORD="a-password")
with open("server.log", "w") as log:
    server = subprocess.Popen([os.environ["PROGRAM"]], env=settings, stdout=log, stderr=log)
try:
    people = sign_in()
    check_largest_pattern(*people)
    check_large_chart(*people)
    if "--back-catalog" in sys.argv:  # slow/back_catalog.sh passes this.
        check_back_catalog(*people)
        check_disabled_designer(people[1], 326)
    else:
        check_largest_shaping(*people)
        check_changed_back(*people)
        check_disabled_designer(people[1], 203)
finally:
    server.terminate()
    server.wait()
