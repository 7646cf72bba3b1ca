"""What the Python scripts here share."""
import time


def wait_for(condition, case="", seconds=30):
    deadline = time.monotonic() + seconds
    while not condition():
        assert time.monotonic() < deadline, f"still not true {case}"
        time.sleep(0.02)
