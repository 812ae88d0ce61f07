#!/usr/bin/env python3
"""Fills the built server's plan and twenty masts to their limits, and races real requests."""
import random
import tempfile
import time
from collections import Counter
from concurrent.futures import ThreadPoolExecutor
from itertools import combinations

from built_server.client import Refused, call, running

MOST_SECONDS = {"survey/of_mast": 2, "survey/of_all_masts": 5}


def timed(name, **arguments):
    start = time.monotonic()
    result = call(name, **arguments)
    seconds = time.monotonic() - start
    print(f"{name}: {seconds:.3f} s")
    assert seconds < MOST_SECONDS.get(name, 60), f"{name} is too slow"
    return result


def add_radio(mast_id, channel, name):
    """Returns why it was refused, or None."""
    try:
        call("radios/add", mast_id=mast_id, channel=channel, details={"name": name})
    except Refused as refusal:
        return str(refusal)


def fill_plan():
    # No stray gets near these receivers, which is the slowest case since no check ends early.
    for block in range(5):
        first = {"transmit": 400 + 5 * block, "receive": 900 + 5 * block, "width": 25}
        series = {"prefix": f"Block {block}", "count": 200, "spacing": 25, "first": first}
        call("channels/add_series", series=series)
    return [listed["channel"] for listed in call("channels/list")]


def fill_mast(name, plan):
    """Offers 64 radios at once, of which the mast has room for 60."""
    mast_id = call("masts/add", details={"name": name})
    with ThreadPoolExecutor(4) as pool:
        replies = list(pool.map(lambda n: add_radio(mast_id, plan[15 * n], f"Radio {n}"), range(64)))
    refusals = [reply for reply in replies if reply]
    assert len(refusals) == 4 and all("any more radios" in it for it in refusals), refusals
    return mast_id


def check_race(plan):
    mast_id = call("masts/add", details={"name": "Race"})
    for channel in plan[:20]:
        with ThreadPoolExecutor(4) as pool:
            names = [f"{channel['details']['name']} try {n}" for n in range(4)]
            replies = list(pool.map(lambda name: add_radio(mast_id, channel, name), names))
        refusals = [reply for reply in replies if reply]
        assert len(refusals) == 3 and all("leave a clash" in it for it in refusals), refusals


def check_usual_channels(plan):
    """Tries a busy mast whose radios are each one channel above those on the twenty others."""
    # This leaves out plan[451], which check_widest_channel has removed.
    own_id = add_mast("Usual", plan[1:450:15] + plan[466::15][:29], False)
    radios = [it for it in call("radios/list") if it["mast_id"] != own_id]
    survey = timed("survey/of_mast", id=own_id, channel_id=plan[301]["id"], moving_id="")
    assert [(it["channel"], it["used_on"]) for it in survey["trial"]["suggestions"]] == [
        (plan[at], sorted(it["mast"] for it in radios if it["radio"]["channel_id"] == plan[at]["id"]))
        for at in (300, 315, 285, 330, 270)
    ]


def check_widest_channel(mast_id, unused):
    """Widens a channel in the middle of a full mast's, so that it overlaps most of them."""
    wide = unused["details"] | {"tuning": {"transmit": 411, "receive": 2000, "width": 20000}}
    call("channels/remove", seen=unused)
    call("channels/add", details=wide)
    [channel] = [it["channel"] for it in call("channels/list") if it["channel"]["details"] == wide]
    survey = timed("survey/of_mast", id=mast_id, channel_id=channel["id"], moving_id="")
    covered = [it for it in survey["lineup"][:60] if 401 <= it["tuning"]["transmit"] <= 421]
    assert len(survey["trial"]["clashes"]) == len(covered) >= 50


def room(card):
    return card["radio_count"], card["is_full"], card["clean_count"]


def marks(survey):
    return Counter(choice["status"] for choice in survey["choices"])


def check_full_register(plan):
    mast_ids = [fill_mast(f"Mast {number}", plan) for number in range(20)]
    summaries = timed("survey/of_all_masts")
    assert [room(it) for it in summaries] == [(60, True, 0)] * 20
    survey = timed("survey/of_mast", id=mast_ids[0], channel_id=plan[1]["id"], moving_id="")
    assert len(survey["choices"]) == 1000 and survey["trial"]["clashes"] == []
    assert marks(survey) == {"in_use": 60, "no_room": 940}
    moving_id = survey["radios"][0]["radio"]["id"]
    move = timed("survey/of_mast", id=mast_ids[0], channel_id=plan[1]["id"], moving_id=moving_id)
    assert marks(move) == {"in_use": 60, "clean": 940}
    radios = timed("radios/list")
    assert len(radios) == 1200
    last_radios = {it["mast_id"]: it["radio"] for it in radios}
    for mast_id in mast_ids[1:]:
        call("radios/remove", seen=last_radios[mast_id])
    summaries = timed("survey/of_all_masts")
    assert [room(it) for it in summaries] == [(60, True, 0)] + [(59, False, 941)] * 19
    check_widest_channel(mast_ids[0], plan[451])


def add_channel(name, transmit, receive):
    """The frequencies are in kilohertz, and the channel is 1 kHz wide."""
    tuning = {"transmit": transmit / 1000, "receive": receive / 1000, "width": 1}
    call("channels/add", details={"name": name, "tuning": tuning})


def add_mast(name, channels, is_strict):
    mast_id = call("masts/add", details={"name": name, "is_strict": is_strict})
    for number, channel in enumerate(channels):
        assert add_radio(mast_id, channel, f"Radio {number}") is None
    return mast_id


def count_hits(radios):
    """Each radio is its two frequencies. Four widths of 1 kHz reach 2 kHz."""
    heard = Counter(receive + offset for _, receive in radios for offset in range(-2, 3))
    sent = [transmit for transmit, _ in radios]
    return sum(heard[abs(a + b - c)] for a, b in combinations(sent, 2) for c in set(sent) - {a, b})


def check_three_way():
    # Scattered transmitters make the most different signals, and none gets near any receiver.
    for number, transmit in enumerate(random.Random(1).sample(range(2_000_000, 2_150_000), 940)):
        add_channel(f"Scattered {number}", transmit, 9_000_000 + 10 * number)

    # One from the first group plus one from the second, less one from the third, is near 500 MHz.
    crowd = [(start + n, 500_010) for start in (280_000, 330_000, 110_000) for n in range(20)]
    for number, radio in enumerate(crowd):
        add_channel(f"Crowd {number}", *radio)
    plan = [listed["channel"] for listed in call("channels/list")]
    crowded, scattered = plan[:60], plan[60:]

    mast_ids = [add_mast(f"Mast {n:02}", scattered[n::15][:60], n % 2 == 0) for n in range(20)]
    assert [room(it) for it in timed("survey/of_all_masts")] == [(60, True, 0)] * 20
    for mast_id in mast_ids[:2]:
        survey = timed("survey/of_mast", id=mast_id, channel_id=scattered[2]["id"], moving_id="")
        assert marks(survey) == {"in_use": 60, "no_room": 940}
        assert survey["trial"]["clash_count"] == survey["trial"]["warnings"]["count"] == 0

    mast_id = add_mast("Crowded", crowded, False)
    assert timed("survey/of_all_masts")[0]["warning_count"] == count_hits(crowd) > 80_000
    radios = call("survey/of_mast", id=mast_id, channel_id="", moving_id="")["radios"]
    [moving] = [it["radio"] for it in radios if it["mounted"]["channel"] == "Crowd 0"]
    moving_id, own_id = moving["id"], moving["channel_id"]
    survey = timed("survey/of_mast", id=mast_id, channel_id=own_id, moving_id=moving_id)
    standing, tried = survey["warnings"], survey["trial"]["warnings"]
    assert (standing["count"], len(standing["named"])) == (count_hits(crowd), 50)
    assert (tried["count"], len(tried["named"])) == (count_hits(crowd) - count_hits(crowd[1:]), 50)


def check_plain_plan():
    plan = fill_plan()
    check_full_register(plan)
    check_usual_channels(plan)
    check_race(plan)


for check in check_plain_plan, check_three_way:
    with tempfile.TemporaryDirectory() as data, running(data):
        check()
