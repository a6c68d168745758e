#!/usr/bin/env python3
"""Follows README.md in a new program outside this project, as a site would, and runs tests/ there.

The demo and the tests import the package where it stands, so they can't show that it works once
it's added. `stet add` proves its guards, which takes about a minute after any change to the source.
"""

import re
import shlex
import shutil
import subprocess
import tempfile
import time
from pathlib import Path
from xml.etree import ElementTree

ATOM = "{http://www.w3.org/2005/Atom}"
PACKAGE = Path.cwd()


def from_readme(pattern):
    found = re.findall(pattern, (PACKAGE / "README.md").read_text(), re.DOTALL)
    assert len(found) == 1, f"README.md should have one match for {pattern}, and has {found}"
    return found[0]


def run(folder, *command):
    subprocess.run(command, cwd=folder, check=True)


def files_in(folder):
    return {str(path.relative_to(folder)): path.read_bytes() for path in folder.rglob("*") if path.is_file()}


def make_program(program):
    """Makes a program from README.md's command, access and example, just as they're printed."""
    run(program.parent, "stet", "new", program.name, "tool", "empty")
    command = shlex.split(from_readme(r"`(stet add [^`]*)`"))
    run(program, *[PACKAGE if word == "PATH/TO/THIS/FOLDER" else word for word in command])

    limits = "limits src/main.stet\n"
    before, after = (program / "package.stet").read_text().split(limits)
    access = from_readme(r"`(may [^`]*)`")
    (program / "package.stet").write_text(f"{before}{limits}  {access}\n{after}")
    (program / "src/main.stet").write_text(from_readme(r"```stet\n(.*?)```"))


def check_example(program, site):
    run(program, "stet", "build", "-o", program / "tmp/example")
    site.mkdir()
    run(site, program / "tmp/example")
    written = files_in(site)
    assert sorted(written) == ["feed-record.json", "public/feed.xml"], sorted(written)

    page = ElementTree.fromstring(written["public/feed.xml"])
    entries = [
        [entry.findtext(ATOM + tag) for tag in ["title", "published", "updated"]]
        for entry in page.findall(ATOM + "entry")
    ]
    assert entries == [["Winter hours", "2027-01-02T09:00:00Z", "2027-01-02T09:00:00Z"]], entries
    assert [link.get("rel") for link in page.findall(ATOM + "link")] == ["self"]

    # Times are kept in whole seconds, so an earlier repeat couldn't show one that moves.
    time.sleep(1)
    run(site, program / "tmp/example")
    assert files_in(site) == written, "a repeat changed the files"


def check_interface(program):
    """Runs every test of the public interface as the program's own, on the package that it added."""
    shutil.copytree(PACKAGE / "tests", program / "tests")
    for path in (program / "tests").rglob("*.tests"):
        path.write_text(re.sub(r"(?m)^import stablefeed\b", "import feeds/stablefeed", path.read_text()))

    run(program, "stet", "test", "tests")


with tempfile.TemporaryDirectory() as temporary:
    program = Path(temporary) / "program"
    make_program(program)
    check_example(program, Path(temporary) / "site")
    check_interface(program)
