#!/usr/bin/env python3
"""Runs the example in README.md, and checks that it prints what's shown there."""
import re
import subprocess
import sys
import textwrap
from pathlib import Path

sys.dont_write_bytecode = True
sys.path.insert(0, str(Path(__file__).parent / "support"))
import broker

readme = (Path(__file__).parent.parent / "README.md").read_text(encoding="utf-8")
section = readme.split("### An example\n")[1].split("\n#")[0]
commands, shown = map(textwrap.dedent, re.findall(r"(?m)(?:^    .*\n)+", section))

with broker.running():
    script = commands.replace("/9000", f"/{broker.PORT}")
    printed = subprocess.run(["bash", "-c", script], stdout=subprocess.PIPE, encoding="utf-8", timeout=60, check=True)
    assert printed.stdout == shown, printed.stdout
