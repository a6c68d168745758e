#!/usr/bin/env python3
"""Follows README.md in a new program outside this project, as a site would, and runs tests/ there.

The demo and the tests import the package where it stands, so they can't show that it works once
it's added. That's why this belongs in the gate, although `stet add` proves the package's guards, and
so it can take over a minute after any change to the source. The checks in examples/ share one program.
"""

import tempfile
from pathlib import Path

from examples import first_example, release_job
from support.program import Program
from support.sites import Sites

with tempfile.TemporaryDirectory() as temporary:
    program = Program(Path(temporary))
    sites = Sites(Path(temporary))
    first_example.check(program, sites)
    release_job.check(program, sites)
    program.run_interface_tests()
