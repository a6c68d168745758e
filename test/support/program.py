"""A folder in which README.md's examples are built."""

import subprocess


class Program:
    def __init__(self, folder, package_name):
        """`package_name` is what the package is imported as from this folder."""
        self.folder = folder
        self.package_name = package_name
        self.builds = {}

    def run(self, *command):
        subprocess.run(command, cwd=self.folder, check=True)

    def write_main(self, source):
        (self.folder / "src").mkdir(exist_ok=True)
        (self.folder / "src/main.stet").write_text(source.replace("feeds/stablefeed", self.package_name))

    def build(self, source, file_name="feed.xml"):
        """Builds an example with its feed under this name, once, and returns the executable."""
        source = source.replace("https://example.com/feed.xml", f"https://example.com/{file_name}")
        if source not in self.builds:
            self.builds[source] = self.folder / f"tmp/example-{len(self.builds)}"
            self.write_main(source)
            self.run("stet", "build", "src/main.stet", "-o", self.builds[source])

        return self.builds[source]
