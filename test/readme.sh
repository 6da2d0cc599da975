#!/bin/sh
# Keeps the code in README.md true.
. test/support/common.sh

# The wrapper that's tested is the one that's shown, word for word.
wrapper=$(readme_display Wrapper)
case $(cat tests/readme_wrapper.tests) in
  *"$wrapper"*) ;;
  *) echo "tests/readme_wrapper.tests doesn't have the wrapper in README.md"; exit 1 ;;
esac
