#!/usr/bin/env python3
"""Runs the built demo, and reads what it writes with an XML parser that isn't ours."""

import json
import subprocess
import tempfile
from datetime import datetime
from pathlib import Path
from xml.etree import ElementTree

ATOM = "{http://www.w3.org/2005/Atom}"
REMOVAL = "{http://purl.org/atompub/tombstones/1.0}deleted-entry"
ARCHIVE = "{http://purl.org/syndication/history/1.0}archive"
WHITE_SPACE = " \t\n\r"
AWKWARD = ["</entry><entry>", "a & b &amp; &#0;", "]]><!--", "\"'", " a\tb\nc ", "\x7f\x85\u2028\ufffd 雪 🚢"]


def post(number, text):
    date = f"{2000 + number % 20}-01-01T00:00:00Z"
    return {"number": number, "date": date, "title": text, "html": text * 9, "tags": [text]}


def as_published(post):
    return post["title"].strip(WHITE_SPACE), post["html"], [tag.strip(WHITE_SPACE) for tag in post["tags"]]


def read_feed(folder):
    """Returns each id's latest time and content, by following the links."""
    latest, name = {}, "feed.xml"
    while name:
        page = ElementTree.parse(folder / name).getroot()
        links = {link.get("rel"): link.get("href").split("/")[-1] for link in page.findall(ATOM + "link")}
        assert page.tag == ATOM + "feed" and links["self"] == name
        assert all(len(page.findall(ATOM + tag)) == 1 for tag in ["id", "title", "updated", "author"])
        assert (page.find(ARCHIVE) is not None) == (name != "feed.xml") == ("current" in links)

        items = [(notice.get("ref"), notice.get("when"), None) for notice in page.findall(REMOVAL)]
        for entry in page.findall(ATOM + "entry"):
            tags = [category.get("term") for category in entry.findall(ATOM + "category")]
            content = (entry.findtext(ATOM + "title"), entry.findtext(ATOM + "content"), tags)
            items.append((entry.findtext(ATOM + "id"), entry.findtext(ATOM + "updated"), content))

        for key, text, content in items:
            updated = datetime.strptime(text, "%Y-%m-%dT%H:%M:%SZ")
            assert text <= page.findtext(ATOM + "updated")
            if key in latest:
                assert updated < latest[key][0], "an older page has an older version"
            else:
                latest[key] = (updated, content)

        name = links.get("prev-archive")

    return latest


def publish(demo, site, posts):
    (site / "posts.json").write_text(json.dumps(posts))
    subprocess.run([demo], cwd=site, check=True)
    latest = read_feed(site / "public")
    assert {key: content for key, (_, content) in latest.items() if content} == {
        f"tag:example.com,2027:news/{post['number']}": as_published(post)
        for post in posts
    }
    return latest


with tempfile.TemporaryDirectory() as temporary:
    site = Path(temporary)
    demo = site / "demo"
    subprocess.run(["stet", "build", "demo/main.stet", "-o", demo], check=True)

    posts = [post(number, AWKWARD[number % len(AWKWARD)]) for number in range(2000)]
    before = publish(demo, site, posts)
    sealed = {path: path.read_bytes() for path in (site / "public").glob("*-archive-*")}
    assert len(sealed) == 999

    # Without the old files, each sealed page has to come back from the record.
    for path in sealed:
        path.unlink()

    after = publish(demo, site, [post(number, "Corrected") for number in range(100)] + posts[200:])
    assert all(path.read_bytes() == xml for path, xml in sealed.items())
    assert sum(after[key] != before[key] for key in before) == 200
