"""Takes what a site would copy from README.md, so that the scripts try it just as it's printed."""

import re
from pathlib import Path

PACKAGE = Path(__file__).resolve().parents[2]
TEXT = (PACKAGE / "README.md").read_text()


def find(pattern, text=TEXT):
    """Returns the group, or the groups, in the pattern's only match."""
    found = re.findall(pattern, text, re.DOTALL)
    assert len(found) == 1, f"README.md should have one of {pattern}, and has {found}"
    return found[0]


def examples_under(*headings):
    """Returns the example under each heading. README.md may have no other, which would go untried."""
    assert TEXT.count("```stet") == len(headings), "README.md has an example that no script runs"
    sections = [find(rf"(?m)^#+ {heading}\n(.*?)^#") for heading in headings]
    return [find(r"```stet\n(.*?)```", section) for section in sections]


FIRST_EXAMPLE, RELEASE_JOB = examples_under("Publishing a feed", "Publishing with no saved record")
