"""A new program outside this project, which adds the package as README.md says."""

import re
import shlex
import shutil
import subprocess

from support import readme
from support.readme import PACKAGE


class Program:
    def __init__(self, parent):
        commands = readme.find(r"```sh\n(.*?)```")
        script = commands.replace("PATH/TO/THIS/FOLDER", shlex.quote(str(PACKAGE)))
        subprocess.run(["sh", "-ec", script], cwd=parent, check=True)
        self.folder = parent / readme.find(r"(?m)^cd (\w+)$", commands)
        self.main = self.folder / readme.find(r"Then put this in (\S+):")
        self.builds = {}

        settings = self.folder / readme.find(r"In (\S+), add the line")
        access = readme.find(r"`(may [^`]*)`")
        limits = readme.find(r"under `([^`]*)`, indented by two spaces")
        before, found, after = settings.read_text().partition(f"\n{limits}\n")
        assert found, f"{settings.name} has no line `{limits}`"
        settings.write_text(f"{before}{found}  {access}\n{after}")

    def run(self, *command):
        subprocess.run(command, cwd=self.folder, check=True)

    def build(self, source, file_name="feed.xml"):
        """Builds an example with its feed under this name, once, and returns the executable."""
        source = source.replace("https://example.com/feed.xml", f"https://example.com/{file_name}")
        if source not in self.builds:
            self.builds[source] = self.folder / f"tmp/example-{len(self.builds)}"
            self.main.write_text(source)
            self.run("stet", "build", "-o", self.builds[source])

        return self.builds[source]

    def run_interface_tests(self):
        """Runs all of tests/ as the program's own, on the package that it added."""
        shutil.copytree(PACKAGE / "tests", self.folder / "tests")
        for path in (self.folder / "tests").rglob("*.tests"):
            path.write_text(re.sub(r"(?m)^import stablefeed\b", "import feeds/stablefeed", path.read_text()))

        self.run("stet", "test", "tests")
