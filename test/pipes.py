#!/usr/bin/env python3
# An export reads the files beside the essay, and mustn't wait for one that's a named pipe.
import os, subprocess

for ending, exit_code in [("txt", 1), ("rtf", 1), ("exported", 0)]:
    essay = f"beside-{ending}"
    open(essay, "w").close()
    os.mkfifo(f"{essay}.{ending}")
    if ending != "txt":
        with open(f"{essay}.txt", "w") as file:
            file.write("mine")
    assert subprocess.run([os.environ["PROGRAM"], essay, "--export"], timeout=60).returncode == exit_code
