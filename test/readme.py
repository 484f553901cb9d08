#!/usr/bin/env python3
"""Runs the commands of README.md's example. The text after one has to be how its output begins."""
import os
import re
import shutil
import subprocess
from pathlib import Path

project = Path(__file__).parent.parent
shutil.copytree(project / "example", "example")
os.mkdir("tmp")
os.symlink(os.environ["PROGRAM"], "tmp/main")

blocks = re.findall(r"^```(sh|text)\n(.*?)^```$", (project / "README.md").read_text(), re.M | re.S)
assert any("tmp/main payroll" in block for _, block in blocks)
for kind, block in blocks:
    if kind == "sh":
        printed = subprocess.check_output(["sh", "-ec", block], text=True)
    else:
        assert printed.startswith(block), f"README.md shows\n{block}\nbut the command printed\n{printed}"
