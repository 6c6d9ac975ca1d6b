#!/usr/bin/env python3
"""Runs the built program on waves of awkward shapes, each of which has to take seconds and not minutes."""
import json
import os
import resource
import subprocess
from concurrent.futures import ThreadPoolExecutor

# Each run inherits this limit. It counts processor time, so a busy machine doesn't matter.
MAX_SECONDS = 40
resource.setrlimit(resource.RLIMIT_CPU, (MAX_SECONDS, MAX_SECONDS))


def product(sku, category, stock):
    return dict(sku=sku, category=category, size=1, unit="each", price=1, stock=stock, contains=[])


def rolls(kinds, stock):
    """Any of these can stand in for any other."""
    return [product(f"roll{n}", "rolls", stock // kinds) for n in range(kinds)]


def one_line(kinds, **line):
    return dict(products=rolls(kinds, 10 * kinds), orders=[dict(id="caterer", lines=[dict(sku="roll0") | line])])


def finishes(wave):
    run = subprocess.run([os.environ["PROGRAM"], "-"], input=json.dumps(wave), text=True, stdout=subprocess.PIPE)
    return run.returncode == 0 and "Complete baskets" in run.stdout


waves = {
    "the longest line, with 2,000 kinds": one_line(2000, quantity=65535),
    "a tied line that can't be supplied": one_line(300, quantity=4000, tie="all"),
}

with ThreadPoolExecutor(os.cpu_count()) as pool:
    failed = [name for name, finished in zip(waves, pool.map(finishes, waves.values())) if not finished]

assert not failed, f"these failed, or took over {MAX_SECONDS} s: {failed}"
