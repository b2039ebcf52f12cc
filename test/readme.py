#!/usr/bin/env python3
"""Runs each command that README.md shows after a $, and compares what it prints."""

import os
import re
import subprocess
from pathlib import Path

project = Path(__file__).resolve().parent.parent
Path("examples").symlink_to(project / "examples")
Path("tmp").mkdir(exist_ok=True)
Path("tmp/packs").symlink_to(os.environ["PROGRAM"])

readme = (project / "README.md").read_text(encoding="utf-8")
examples = re.findall(r"^\$ (.*?)\n(.*?)\n*^(?=\$ |```)", readme, re.MULTILINE | re.DOTALL)
assert any(command.startswith("tmp/packs buy ") for command, _ in examples)
for command, shown in examples:
    ran = subprocess.run(command, shell=True, capture_output=True, encoding="utf-8")
    assert (ran.returncode, ran.stdout, ran.stderr) == (0, f"{shown}\n", ""), (command, ran)
