#!/usr/bin/env python3
"""The program won't start without an ADMIN_TOKEN of at least 16 bytes."""
import os
import subprocess

from service import ok, with_server


def check_refused(settings):
    others = {name: value for name, value in os.environ.items() if name != "ADMIN_TOKEN"}
    ended = subprocess.run(
        [os.environ["PROGRAM"]], env=others | settings, capture_output=True, text=True, timeout=60
    )
    assert ended.returncode == 2 and "ADMIN_TOKEN" in ended.stderr, ended


def check_accepted(token):
    accounts = ok("GET", "/accounts", token=token)["items"]
    assert accounts == [{"id": 1, "name": "admin", "role": "staff"}], accounts


check_refused({})
check_refused({"ADMIN_TOKEN": "x" * 15})
with_server(lambda: check_accepted("x" * 16), admin_token="x" * 16)
