"""Folders for README.md's examples to run in: empty, as the demo leaves one, or damaged."""

import itertools
import subprocess
import tempfile
import time
from collections import namedtuple
from pathlib import Path
from xml.etree import ElementTree

from support.pages import ATOM, read_feed
from support.readme import PACKAGE

DEMO_IDS = {f"tag:example.com,2027:news/{number}" for number in range(1, 6)}
FEED_NAMES = ["all.atom", "feed.xml", "atom"]
RECORD = "feed-record.json"

Outcome = namedtuple("Outcome", "is_accepted said")

# Each of these files is "whole", "cut", "empty" or "lost".
Mishap = namedtuple("Mishap", "record sealed current")


class Site:
    def __init__(self, parent, files):
        self.folder = Path(tempfile.mkdtemp(dir=parent))
        for name, text in files.items():
            (self.folder / name).parent.mkdir(exist_ok=True)
            (self.folder / name).write_bytes(text)

        self.public = self.folder / "public"

    def files(self):
        paths = [path for path in self.folder.rglob("*") if path.is_file()]
        return {str(path.relative_to(self.folder)): path.read_bytes() for path in paths}

    def titles(self):
        """Returns the entries' titles in each file, by its name. Every file has to be a page."""
        pages = [ElementTree.fromstring(xml) for _, xml in sorted(self.files().items())]
        return [[entry.findtext(ATOM + "title") for entry in page.findall(ATOM + "entry")] for page in pages]

    def ids_reached(self, file_name):
        return set(read_feed(self.public, file_name))

    def run(self, *command):
        subprocess.run(command, cwd=self.folder, check=True)

    def attempt(self, *command):
        """Runs a command that may refuse, in which case it has to exit with 1 and write nothing."""
        before = sorted(self.folder.rglob("*")), self.files()
        ended = subprocess.run(command, cwd=self.folder, capture_output=True, text=True)
        if ended.returncode != 0:
            assert ended.returncode == 1, ended
            assert (sorted(self.folder.rglob("*")), self.files()) == before, "a refusal changed the files"

        return Outcome(ended.returncode == 0, ended.stderr)

    def check_refusal(self, command, reason):
        outcome = self.attempt(command)
        assert not outcome.is_accepted and reason in outcome.said, f"expected {reason}, and got {outcome}"

    def check_repeat(self, command):
        # Times are kept in whole seconds, so an earlier repeat couldn't show one that moves.
        before = self.files()
        time.sleep(1)
        self.run(command)
        assert self.files() == before, "a repeat changed the files"


class Sites:
    """Makes sites in a folder. The demo leaves posts 2 and 1 sealed, and 5, 4 and 3 in feed.xml."""

    def __init__(self, folder):
        self.folder = folder
        subprocess.run(["stet", "build", "demo/main.stet", "-o", folder / "demo"], cwd=PACKAGE, check=True)
        site = Site(folder, {"posts.json": (PACKAGE / "demo/posts.json").read_bytes()})
        site.run(folder / "demo")
        self.demo_files = site.files()
        del self.demo_files["posts.json"]

    def empty(self):
        return Site(self.folder, {})

    def demo_without_record(self):
        return Site(self.folder, {name: text for name, text in self.demo_files.items() if name != RECORD})

    def after_mishaps(self, file_name):
        """Yields the demo's site with its current page under this name, after each possible mishap."""
        [sealed] = [name for name in self.demo_files if "-archive-" in name]
        current = f"public/{file_name}"
        for fates in itertools.product(["whole", "cut", "empty", "lost"], repeat=3):
            files = {**self.demo_files, current: self.demo_files["public/feed.xml"]}
            for name, fate in zip([RECORD, sealed, current], fates):
                text = files.pop(name)
                if fate != "lost":
                    files[name] = {"whole": text, "cut": text[:100], "empty": b""}[fate]

            site = Site(self.folder, files)
            site.public.mkdir(exist_ok=True)
            yield site, Mishap(*fates)
