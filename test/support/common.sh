# What the scripts in test/ and slow/ share. They start in the package's folder, and source this.
set -eu
package=$(pwd)

# Goes into a new program that has added the package, as a user would. It's removed at the end.
enter_new_program() {
  work=$(mktemp -d)
  trap 'rm -rf "$work"' EXIT
  cd "$work"
  stet new . tool empty >/dev/null
  stet add "$package" local/softcursor >added.txt 2>&1
  if grep 'unproved guard' added.txt; then exit 1; fi
}
