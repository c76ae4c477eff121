#!/bin/sh
# The budgets are for optimized code, and a .stet script isn't optimized.
set -e
stet build bench/budgets.stet -o tmp/budgets
tmp/budgets
