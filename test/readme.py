#!/usr/bin/env python3
"""README.md's first assay has to run as it's shown, by the commands that are given there."""
import os
import re
import shlex
import subprocess
import tempfile
from pathlib import Path

blocks = re.findall(r"```\w+\n(.*?)```", Path("README.md").read_text(encoding="utf-8"), re.DOTALL)
making, program, running, output = blocks[:4]

with tempfile.TemporaryDirectory() as folder:
    commands = making.replace("PATH/TO/THIS/FOLDER", shlex.quote(os.getcwd()))
    subprocess.run(["sh", "-ec", commands], cwd=folder, check=True)

    project = Path(folder, "fineness")
    (project / "src/main.stet").write_text(program, encoding="utf-8")
    printed = subprocess.check_output(["sh", "-ec", running], cwd=project, text=True)
    assert printed == output, printed
