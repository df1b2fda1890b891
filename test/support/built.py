"""Builds the command as PROGRAM, in a folder that's removed on exit."""
import os
import subprocess
import tempfile

folder = tempfile.TemporaryDirectory()
PROGRAM = os.path.join(folder.name, "unbundle")
subprocess.run(["stet", "build", "src/unbundle/main.stet", "-o", PROGRAM], check=True)
