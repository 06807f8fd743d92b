#!/bin/sh
# Runs test/graphics_reset.py on an emulated GPU, which takes about two minutes.
set -e
cd "$(dirname "$0")/.."
stet build
SITE=site/tmp/site test/graphics_reset.py --accelerated
