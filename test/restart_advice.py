#!/usr/bin/env python3
"""README.md has no example of starting a new record, so its tests have to pass the feed that it prints."""

from support import readme

feed = readme.find(r"Pass your feed as `([^`]*)`")
tests = (readme.PACKAGE / "tests/restarting.tests").read_text()
assert f"publish({feed}, stand_ins, none," in tests, f"tests/restarting.tests doesn't pass {feed}"
