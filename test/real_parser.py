#!/usr/bin/env python3
"""Runs the built demo, and reads what it writes with an XML parser that isn't ours."""

import json
import subprocess
import tempfile
from pathlib import Path

from support.pages import read_feed

WHITE_SPACE = " \t\n\r"
AWKWARD = ["</entry><entry>", "a & b &amp; &#0;", "]]><!--", "\"'", " a\tb\nc ", "\x7f\x85\u2028\ufffd 雪 🚢"]


def post(number, text):
    date = f"{2000 + number % 20}-01-01T00:00:00Z"
    return {"number": number, "date": date, "title": text, "html": text * 9, "tags": [text]}


def as_published(post):
    return post["title"].strip(WHITE_SPACE), post["html"], [tag.strip(WHITE_SPACE) for tag in post["tags"]]


def publish(demo, site, posts):
    (site / "posts.json").write_text(json.dumps(posts))
    subprocess.run([demo], cwd=site, check=True)
    latest = read_feed(site / "public")
    assert {key: content for key, (_, content) in latest.items() if content} == {
        f"tag:example.com,2027:news/{post['number']}": as_published(post)
        for post in posts
    }
    return latest


with tempfile.TemporaryDirectory() as temporary:
    site = Path(temporary)
    demo = site / "demo"
    subprocess.run(["stet", "build", "demo/main.stet", "-o", demo], check=True)

    posts = [post(number, AWKWARD[number % len(AWKWARD)]) for number in range(2000)]
    before = publish(demo, site, posts)
    sealed = {path: path.read_bytes() for path in (site / "public").glob("*-archive-*")}
    assert len(sealed) == 999

    # Without the old files, each sealed page has to come back from the record.
    for path in sealed:
        path.unlink()

    after = publish(demo, site, [post(number, "Corrected") for number in range(100)] + posts[200:])
    assert all(path.read_bytes() == xml for path, xml in sealed.items())
    assert sum(after[key] != before[key] for key in before) == 200
