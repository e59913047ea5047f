#!/usr/bin/env python3
"""Runs README.md's examples in order, and compares each with the output that the page shows."""
import os
import pathlib
import re
import subprocess
import textwrap

README = (pathlib.Path(__file__).parent.parent / "README.md").read_text()
BLOCK = r"((?:^    .*\n)+)"
EXAMPLE = rf"{BLOCK}(?:\nThat exits with (\d), and prints:\n\n{BLOCK})?"

os.umask(0o022)
os.mkdir("tmp")
os.symlink(os.environ["PROGRAM"], "tmp/main")

examples = re.findall(EXAMPLE, README, re.MULTILINE)
assert len(examples) == 5, examples
for commands, code, shown in examples:
    done = subprocess.run(["bash", "-c", commands], capture_output=True, text=True, timeout=60)
    assert (done.returncode, done.stderr) == (int(code or 0), ""), done
    assert not shown or done.stdout == textwrap.dedent(shown), done
