#!/usr/bin/env python3
"""Follows README.md in a new program outside this project, as a site would, and runs tests/ there.

The demo and the tests import the package where it stands, so they can't show that it works once
it's added. `stet add` proves its guards, so this takes over a minute after any change to the source.
"""

import re
import shlex
import shutil
import subprocess
import sys
import tempfile
from pathlib import Path

sys.path.insert(0, str(Path(__file__).resolve().parents[1] / "test"))

from examples import first_example, release_job
from support import readme
from support.program import Program
from support.readme import PACKAGE
from support.sites import RECORD, Sites


def make_program(parent):
    """Makes a program from README.md's commands and access, just as they're printed."""
    commands = readme.find(r"```sh\n(.*?)```")
    script = commands.replace("PATH/TO/THIS/FOLDER", shlex.quote(str(PACKAGE)))
    subprocess.run(["sh", "-ec", script], cwd=parent, check=True)
    folder = parent / readme.find(r"(?m)^cd (\w+)$", commands)

    limits = "limits src/main.stet\n"
    before, after = (folder / "package.stet").read_text().split(limits)
    access = readme.find(r"`(may [^`]*)`")
    (folder / "package.stet").write_text(f"{before}{limits}  {access}\n{after}")
    return Program(folder, "feeds/stablefeed")


def check_stet_run(program):
    program.write_main(readme.FIRST_EXAMPLE)
    program.run("stet", "run")
    assert (program.folder / RECORD).exists() and (program.folder / "public/feed.xml").exists()


def check_interface(program):
    """Runs all of tests/ as the program's own, on the package that it added."""
    shutil.copytree(PACKAGE / "tests", program.folder / "tests")
    for path in (program.folder / "tests").rglob("*.tests"):
        path.write_text(re.sub(r"(?m)^import stablefeed\b", "import feeds/stablefeed", path.read_text()))

    program.run("stet", "test", "tests")


with tempfile.TemporaryDirectory() as temporary:
    program, sites = make_program(Path(temporary)), Sites(Path(temporary))
    check_stet_run(program)
    first_example.check(program, sites)
    release_job.check(program, sites)
    check_interface(program)
