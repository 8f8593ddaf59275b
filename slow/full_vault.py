#!/usr/bin/env python3
"""The largest vault: 50 systems with 2,000 backups each.

Run it in an empty folder, with the built server's path in PROGRAM and a free port in PORT.
"""
import pathlib
import shutil
import sys

sys.path.insert(0, str(pathlib.Path(__file__).resolve().parent.parent / "test"))

import domino
import ladder
import newcomer
import rollback
from harness import LONGEST_NAMES

for vault in [domino, ladder, newcomer, rollback]:
    vault.run(LONGEST_NAMES, depth=2000)
    shutil.rmtree("data")
