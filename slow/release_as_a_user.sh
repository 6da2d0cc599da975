#!/bin/sh
# Releases a new program that makes every call. Such a release proves some of the package's claims
# and guards again for its own display, and can fail where ours passes.
exec sh test/as_a_user.sh release
