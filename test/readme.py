#!/usr/bin/env python3
"""Checks that demo.py prints what README.md shows."""
import pathlib
import re
import subprocess
import sys
import textwrap

PROJECT = pathlib.Path(__file__).resolve().parent.parent

demo = subprocess.run([sys.executable, PROJECT / "demo.py"], stdout=subprocess.PIPE, check=True)

# A ring lasts for what's left of its turn, which may have begun a moment earlier.
printed = re.sub(r'"for_ms":9\d\d\d}', '"for_ms":10000}', demo.stdout.decode())
shown = f"\n\n{textwrap.indent(printed, '    ')}\n"
assert printed and shown in (PROJECT / "README.md").read_text(), printed
