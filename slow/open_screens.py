#!/usr/bin/env python3
"""Leaves each screen that lists pages open in Chromium, with 3,001 of them. This takes 6 minutes.

    stet build && PROGRAM=tmp/main PORT=8090 slow/open_screens.py
"""
import os
import sys

sys.path.append(os.path.join(os.path.dirname(__file__), "..", "test"))
from built_server import call
from long_list import address, audited_register, check_idle, check_new_value, open_list

MINUTE, HOUR, DAY = 60, 60 * 60, 24 * 60 * 60

# By the real clock, as an editor would meet it.
with audited_register() as (tab, fee, _):
    open_list(tab)
    check_idle(tab, 70)
    for value in ["£35", "£25", "£40"]:
        assert check_new_value(tab, fee, value) < 5

# Whatever a row says of its age, it changes as that passes a whole minute, hour or day.
with audited_register() as (tab, fee, began):
    page = call("overview/all_pages")[0]["page"]["id"]
    for path in ["/", f"/facts/{fee}", "/pages", f"/pages/{page}"]:
        for age in [MINUTE, HOUR, DAY]:
            tab.visit(address(path), now=began + age - 10)
            tab.wait_until("document.querySelector('.appearance, tbody tr') != null")
            check_idle(tab, 20)
