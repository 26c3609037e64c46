#!/usr/bin/env python3
"""Runs the commands of README.md's first audit, and expects the replies that it shows."""
import os
import pathlib
import re
import shutil
import subprocess

from service import running, skip

PROJECT = pathlib.Path(__file__).resolve().parent.parent


def comparable(replies):
    """Leaves out the line breaks, a CSV's byte order mark and the time of an upload."""
    return re.sub(r'\s*\n\s*|\ufeff|(?<="uploaded_at":")[^"]*', "", replies)


if not shutil.which("curl"):
    skip("curl isn't installed")

section = (PROJECT / "README.md").read_text("utf-8").split("## A first audit\n")[1].split("\n## ")[0]
blocks = re.findall(r"```(\w+)\n(.*?)```", section, re.DOTALL)
commands = "".join(text for language, text in blocks if language == "sh")
shown = "".join(text for language, text in blocks if language != "sh")
assert commands and shown

with running():
    script = commands.replace("http://127.0.0.1:8080", os.environ["URL"])
    printed = subprocess.check_output(["sh", "-ec", script], cwd=PROJECT, encoding="utf-8")
assert comparable(printed) == comparable(shown), printed
