#!/usr/bin/env python3
"""The most systems, and the most backups for one. slow/full_vault.py has both at once."""
import shutil

import domino
import ladder
import newcomer
import rollback
from harness import LONGEST_NAMES

for vault in [domino, ladder, newcomer, rollback]:
    for names, depth in [(LONGEST_NAMES, 20), (LONGEST_NAMES[:2], 2000)]:
        vault.run(names, depth)
        shutil.rmtree("data")
