#!/usr/bin/env python3
"""Checks that browsing takes about as long however a few drawers' lists were arrived at."""
import os
import sys

sys.path.insert(0, os.path.join(os.path.dirname(os.path.abspath(__file__)), "lib"))
import drawers

drawers.compare(10)
