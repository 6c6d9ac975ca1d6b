"""Runs the built program for the scripts in this folder."""
import json
import os
import re
import resource
import subprocess
from concurrent.futures import ThreadPoolExecutor

MAX_SECONDS = 40


def limit_time():
    """Each later run inherits this limit. It counts processor time, so a busy machine doesn't matter."""
    resource.setrlimit(resource.RLIMIT_CPU, (MAX_SECONDS, MAX_SECONDS))


def run_all(waves):
    """Takes waves by name, and returns their reports by name. Every run has to succeed."""
    def run(wave):
        return subprocess.run([os.environ["PROGRAM"], "-"], input=json.dumps(wave), text=True, stdout=subprocess.PIPE)

    with ThreadPoolExecutor(os.cpu_count()) as pool:
        runs = dict(zip(waves, pool.map(run, waves.values())))

    failed = [name for name, each in runs.items() if each.returncode != 0 or "Complete baskets" not in each.stdout]
    assert not failed, f"these failed, or ran out of time: {failed}"
    return {name: each.stdout for name, each in runs.items()}


def new_totals(report):
    """Returns the plan's counts of complete baskets and missing items."""
    baskets, missing = re.findall(r"^(?:Complete baskets|Missing items) +\d+ +(\d+)$", report, re.MULTILINE)
    return int(baskets), int(missing)
