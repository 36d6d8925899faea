#!/bin/sh
# The same checks with --round, at a step that doesn't divide a metre.
exec python3 "$(dirname "$0")/large_site.py" 0.35
