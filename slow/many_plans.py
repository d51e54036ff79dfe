#!/usr/bin/env python3
"""Times a built program on two large models with many plans: python3 many_plans.py PROGRAM

Each report has to take about ten seconds at most, and to be the one that's got by comparing each
design with every earlier plan. That takes minutes, so only those reports' hashes are kept here.
"""
import hashlib
import os
import subprocess
import sys
import tempfile
import time
from pathlib import Path

program = os.path.abspath(sys.argv[1])
estate = (Path(__file__).parent / "../samples/make_estate.py").read_text()

# One tower in the building's coordinates, with 2,000 apartments of 2,500 tiles.
shifted = """
for f in range(100):
  print('floor at 0 0 0 {')
  for a in range(20):
    print('apartment at 0 0 0 {')
    for t in range(2500): print('tile clay 1 at', 12000*a + t%50*200, t//50*200, 3000*f)
    print('}')
  print('}')
"""

# Four towers of the estate, with every apartment fitted out like no other.
one_offs = estate.replace("chance < 0.02", "True")

for generator, reports in [
    (shifted, {"apartment": "42d634c33350ce7f"}),
    (one_offs, {"room": "7f9354be49bc7c41", "door": "2329f5a98f7675a4"}),
]:
    with tempfile.TemporaryDirectory() as folder:
        index = f"{folder}/model.idx"
        with subprocess.Popen([sys.executable, "-c", generator, "4"], stdout=subprocess.PIPE) as model:
            subprocess.check_call([program, "fold", "-", index], stdin=model.stdout)
        for kind, expected in reports.items():
            start = time.perf_counter()
            report = subprocess.check_output([program, "plans", index, "--kind", kind], timeout=10)
            print(f"{report.decode().splitlines()[-1]}: {time.perf_counter() - start:.1f} s")
            assert hashlib.sha256(report).hexdigest().startswith(expected)
