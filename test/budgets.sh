#!/bin/sh
# The budgets are for optimized code, and a .stet script isn't optimized.
set -e
stet build bench/main.stet -o tmp/budgets
tmp/budgets
