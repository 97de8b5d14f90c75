#!/bin/sh
# On 50,000 pages, a run with --by-source may take at most twice as long as one without.
exec "$(dirname "$0")/../test/sources.py" 50000
