#!/bin/sh
# Builds the library and its C caller, and runs the caller's tests. It runs in the package's folder.
set -eu

stet build --lib c plumes.stet -o dist/c
cc -g -Wall -Wextra -Werror -fsanitize=address,undefined -fno-sanitize-recover=all -Idist/c \
  hosts/c/replay.c dist/c/plumes_rt.c dist/c/libplumes.a -pthread -lm -o dist/replay_checked
python3 -B -m unittest discover -s hosts/c

cc -O2 -Wall -Wextra -Werror -Idist/c \
  hosts/c/time_sites.c dist/c/plumes_rt.c dist/c/libplumes.a -pthread -lm -o dist/time_sites
dist/time_sites
