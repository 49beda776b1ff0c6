#!/usr/bin/env python3
# Follows README.md's first example in a new project, and compares its output with what that shows.

import pathlib
import re
import shlex
import subprocess
import tempfile

package = pathlib.Path.cwd()
readme = (package / "README.md").read_text()


def block(language):
    return re.search(f"```{language}\n(.*?)```", readme, re.DOTALL)[1]


with tempfile.TemporaryDirectory() as scratch:
    setup = block("sh").replace("PATH/TO/THIS/FOLDER", shlex.quote(str(package)))
    subprocess.run(["sh", "-ec", setup], cwd=scratch, check=True)
    project = pathlib.Path(scratch, "activate")
    (project / "src/main.stet").write_text(block("stet"))
    ran = subprocess.run(["stet", "run"], cwd=project, stdout=subprocess.PIPE, text=True)
    assert (ran.returncode, ran.stdout) == (0, block("text")), ran
