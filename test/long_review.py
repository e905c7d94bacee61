#!/usr/bin/env python3
"""Reads the unidentified list of 2.2 million specimens, and of twice that many."""
import os
import sys

sys.path.insert(0, os.path.join(os.path.dirname(os.path.abspath(__file__)), "lib"))
import long_list
from service import Service

with Service() as service:
    long_list.upload(service)
    long_list.check(service, "unidentified", 0, long_list.TOTAL)
    long_list.upload(service, long_list.IMAGES)
    long_list.check(service, "unidentified", 0, 2 * long_list.TOTAL)
