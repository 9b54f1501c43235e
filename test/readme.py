#!/usr/bin/env python3
# Each example in README.md prints just what's shown under it.
import os, pathlib, re, shlex, subprocess

readme = (pathlib.Path(__file__).parent.parent / "README.md").read_text()
examples = re.findall(r"^\$ tmp/main (.*?)\n(.*?)^```", readme, re.MULTILINE | re.DOTALL)
assert examples, "README.md has no examples"
for arguments, shown in examples:
    printed = subprocess.check_output([os.environ["PROGRAM"], *shlex.split(arguments)], text=True)
    assert printed == shown, arguments
