#!/usr/bin/env python3
"""Fills the built server's plan and twenty masts to their limits, and races real requests."""
import json
import os
import subprocess
import tempfile
import time
import urllib.error
import urllib.request
from collections import Counter
from concurrent.futures import ThreadPoolExecutor

URL = os.environ["URL"]
ADMIN = {"email": "admin@example.com", "password": "a-long-test-password"}
opener = urllib.request.build_opener(urllib.request.ProxyHandler({}))
headers = {"content-type": "application/json", "origin": URL}


class Refused(Exception):
    pass


def call(name, **arguments):
    request = urllib.request.Request(f"{URL}/_calls/{name}", json.dumps(arguments).encode(), headers)
    try:
        with opener.open(request, timeout=60) as reply:
            if cookies := reply.headers.get_all("set-cookie"):
                headers["cookie"] = "; ".join(cookie.split(";")[0] for cookie in cookies)
            return json.loads(reply.read() or "null")
    except urllib.error.HTTPError as error:
        raise Refused(error.read().decode()) from None


def timed(name, **arguments):
    start = time.monotonic()
    result = call(name, **arguments)
    print(f"{name}: {time.monotonic() - start:.3f} s")
    return result


def wait_until_up():
    for _ in range(300):
        try:
            return opener.open(f"{URL}/healthz").close()
        except OSError:
            time.sleep(0.1)
    raise SystemExit("The server didn't start.")


def add_radio(mast_id, channel, name):
    """Returns why it was refused, or None."""
    try:
        call("radios/add", mast_id=mast_id, channel=channel, details={"name": name})
    except Refused as refusal:
        return str(refusal)


def fill_plan():
    # No stray gets near these receivers, which is the slowest case since no check ends early.
    for block in range(5):
        first = {"transmit": 400 + 5 * block, "receive": 900 + 5 * block, "width": 25}
        series = {"prefix": f"Block {block}", "count": 200, "spacing": 25, "first": first}
        call("channels/add_series", series=series)
    return [listed["channel"] for listed in call("channels/list")]


def fill_mast(name, plan):
    """Offers 64 radios at once, of which the mast has room for 60."""
    mast_id = call("masts/add", details={"name": name})
    with ThreadPoolExecutor(4) as pool:
        replies = list(pool.map(lambda n: add_radio(mast_id, plan[15 * n], f"Radio {n}"), range(64)))
    refusals = [reply for reply in replies if reply]
    assert len(refusals) == 4 and all("any more radios" in it for it in refusals), refusals
    return mast_id


def check_race(plan):
    mast_id = call("masts/add", details={"name": "Race"})
    for channel in plan[:20]:
        with ThreadPoolExecutor(4) as pool:
            names = [f"{channel['details']['name']} try {n}" for n in range(4)]
            replies = list(pool.map(lambda name: add_radio(mast_id, channel, name), names))
        refusals = [reply for reply in replies if reply]
        assert len(refusals) == 3 and all("leave a clash" in it for it in refusals), refusals


def check_widest_channel(mast_id, unused):
    """Widens a channel in the middle of a full mast's, so that it overlaps most of them."""
    wide = unused["details"] | {"tuning": {"transmit": 411, "receive": 2000, "width": 20000}}
    call("channels/remove", seen=unused)
    call("channels/add", details=wide)
    [channel] = [it["channel"] for it in call("channels/list") if it["channel"]["details"] == wide]
    survey = timed("survey/of_mast", id=mast_id, channel_id=channel["id"], moving_id="")
    covered = [it for it in survey["lineup"][:60] if 401 <= it["tuning"]["transmit"] <= 421]
    assert len(survey["trial"]["clashes"]) == len(covered) >= 50


def room(card):
    return card["radio_count"], card["is_full"], card["clean_count"]


def marks(survey):
    return Counter(choice["status"] for choice in survey["choices"])


def check_full_register(plan):
    mast_ids = [fill_mast(f"Mast {number}", plan) for number in range(20)]
    summaries = timed("survey/of_all_masts")
    assert [room(it) for it in summaries] == [(60, True, 0)] * 20
    survey = timed("survey/of_mast", id=mast_ids[0], channel_id=plan[1]["id"], moving_id="")
    assert len(survey["choices"]) == 1000 and survey["trial"]["clashes"] == []
    assert marks(survey) == {"in_use": 60, "no_room": 940}
    moving_id = survey["radios"][0]["radio"]["id"]
    move = timed("survey/of_mast", id=mast_ids[0], channel_id=plan[1]["id"], moving_id=moving_id)
    assert marks(move) == {"in_use": 60, "clean": 940}
    radios = timed("radios/list")
    assert len(radios) == 1200
    last_radios = {it["mast_id"]: it["radio"] for it in radios}
    for mast_id in mast_ids[1:]:
        call("radios/remove", seen=last_radios[mast_id])
    summaries = timed("survey/of_all_masts")
    assert [room(it) for it in summaries] == [(60, True, 0)] + [(59, False, 941)] * 19
    check_widest_channel(mast_ids[0], plan[451])


def main():
    with tempfile.TemporaryDirectory() as data:
        settings = {"DATA": data, "ADMIN_EMAIL": ADMIN["email"], "ADMIN_PASSWORD": ADMIN["password"]}
        server = subprocess.Popen(
            [os.environ["PROGRAM"]], env=os.environ | settings, stderr=subprocess.DEVNULL
        )
        try:
            wait_until_up()
            call("account/sign_in", **ADMIN)
            plan = fill_plan()
            check_full_register(plan)
            check_race(plan)
        finally:
            server.terminate()
            server.wait()


if __name__ == "__main__":
    main()
