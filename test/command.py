"""What the scripts share. This file has no #! line, so it isn't run as one."""
import os
import subprocess
import time


def lost(*arguments, on="2020-04-01"):
    """Runs the built command, which has to succeed. Prints its time, and returns its output."""
    started = time.monotonic()
    output = subprocess.check_output([os.environ["PROGRAM"], *arguments, "--on", on], text=True)
    print(f"{arguments[0]}: {time.monotonic() - started:.2f} s")
    return output
