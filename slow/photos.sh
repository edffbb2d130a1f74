#!/bin/sh
# Runs test/photos.sh at the size that was reported, which takes a quarter of an hour. Start it in an
# empty folder, with $PROGRAM naming the built program.
PHOTOS=300 exec "$(dirname "$0")/../test/photos.sh"
