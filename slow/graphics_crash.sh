#!/bin/sh
# Runs test/graphics_restart.py with real crashes of Chromium's GPU process. It takes two minutes.
set -e
cd "$(dirname "$0")/.."
stet build
SITE=site/tmp/site test/graphics_restart.py --crash
