#!/bin/sh
# Charts every beach again, hints first, and compares the answer with models.txt.
set -eu
cd "$(dirname "$0")/.."
stet build survey/main.stet -o tmp/survey
tmp/survey | diff - site/src/models.txt
echo "The models are the same."
