#!/usr/bin/env python3
"""Follows README.md's steps for mending a register, since only a built server refuses one."""
import re
import shutil
from pathlib import Path

from built_server.client import call, refused_start, running

DATA = Path("data").absolute()


def clashing_masts():
    return [card["mast"] for card in call("survey/of_all_masts") if card["clash_count"]]


def mend(mast):
    """Removes the newer radio of the first clash that the mast's screen names, and returns its name."""
    screen = call("survey/of_mast", id=mast["id"], channel_id="", moving_id="")
    radio = screen["radios"][max(screen["clashes"][0]["overlap"])]["radio"]
    call("radios/remove", seen=radio)
    return radio["name"]


# src/mending.tests says what's in this.
shutil.copytree(Path(__file__).parent / "old_register", DATA)
refusal = refused_start(DATA)
assert refusal.returncode == 2 and "no mast has a clash" in refusal.stderr, refusal

(DATA / "state.through").write_text(re.search(r"skip-invariants: \w+", refusal.stderr)[0])
with running(DATA):
    assert [mast["details"]["name"] for mast in clashing_masts()] == ["Beacon Hill", "Harbor Light"]
    assert mend(clashing_masts()[0]) == "Wide link"

(DATA / "state.through").unlink()
with running(DATA):
    assert [mend(mast) for mast in clashing_masts()] == ["Pier office"]

with running(DATA):
    assert clashing_masts() == []
