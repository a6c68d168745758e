#!/usr/bin/env python3
"""Checks README.md's examples on the package where it stands. slow/new_program.py adds it first."""

import tempfile
from pathlib import Path

from examples import first_example, release_job
from support.program import Program
from support.readme import PACKAGE
from support.sites import Sites

(PACKAGE / "tmp").mkdir(exist_ok=True)
with tempfile.TemporaryDirectory(dir=PACKAGE / "tmp") as inside, tempfile.TemporaryDirectory() as outside:
    program, sites = Program(Path(inside), "stablefeed"), Sites(Path(outside))
    first_example.check(program, sites)
    release_job.check(program, sites)
