#!/usr/bin/env python3
"""The most systems, and the most backups for one. slow/full_vault.py has both at once."""
import shutil

import domino
from harness import LONGEST_NAMES

domino.run(LONGEST_NAMES, depth=20)
shutil.rmtree("data")
domino.run(LONGEST_NAMES[:2], depth=2000)
