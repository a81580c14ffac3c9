#!/usr/bin/env python3
"""Runs the `sh` blocks of README.md's example, and checks that they print just its `json` blocks."""
import os
import re
import secrets
import subprocess
from pathlib import Path

from service import with_server

README = (Path(__file__).parent.parent / "README.md").read_text()
TOKEN = secrets.token_hex(16)


def blocks(language):
    return "".join(re.findall(rf"^```{language}\n(.*?)^```", README, re.M | re.S))


def lines_of(text):
    """Whether jq keeps the .00 of an amount depends on its version."""
    return text.replace(".00", "").splitlines()


def check():
    commands = blocks("sh").replace("127.0.0.1:8080", os.environ["URL"])
    settings = {**os.environ, "ADMIN_TOKEN": TOKEN}
    printed = subprocess.check_output(["bash", "-ec", commands], env=settings, text=True)
    assert printed and lines_of(printed) == lines_of(blocks("json")), printed


with_server(check, admin_token=TOKEN)
