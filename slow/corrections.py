#!/usr/bin/env python3
"""Does what test/corrections.py does, with 600 drawers.

Run it in an empty folder, with PROGRAM and PORT set. Its argument, if any, is an earlier release,
which then records the corrections. One that stored each list whole needs 5 GB for that.
"""
import os
import sys

sys.path.insert(0, os.path.join(os.path.dirname(os.path.abspath(__file__)), "..", "test", "lib"))
import drawers

drawers.compare(600, *sys.argv[1:])
