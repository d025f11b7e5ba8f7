#!/bin/sh
# Runs the C module and its glue under the address and undefined-behavior sanitizers.
set -eu
project=$(cd "$(dirname "$0")/.." && pwd)

# This works on a copy, since `stet foreign` writes the glue's header beside it.
cp -R "$project/package.stet" "$project/src" "$project/legacy" .
stet foreign c src/old_module.stet >/dev/null

# Without -no-pie, some kernels load the program where the sanitizer wants its own memory.
${CC:-cc} -g -O1 -w -no-pie -fsanitize=address,undefined -fno-sanitize-recover=all \
  -Isrc -Ilegacy "$project/test/memory.c" legacy/pathfinder.c -o memory

# memory.c counts the bytes itself. The sanitizer's leak check needs ptrace, which may be denied.
ASAN_OPTIONS=detect_leaks=0 ./memory
