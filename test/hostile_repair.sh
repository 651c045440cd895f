#!/bin/sh
# Gives repair the same slow files as to-text. It's a script of its own so that the two run side by side.
exec python3 "$(dirname "$0")/hostile.py" repair
