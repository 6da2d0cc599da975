# What the scripts in test/ and slow/ share. They start in the package's folder, and source this.
set -eu
package=$(pwd)

# Goes into a new program that has added the package, as a user would. It's removed at the end.
enter_new_program() {
  work=$(mktemp -d)
  trap 'rm -rf "$work"' EXIT
  cd "$work"
  stet new . tool empty >/dev/null
  stet add "$package" local/softcursor >added.txt 2>&1
  if grep 'unproved guard' added.txt; then exit 1; fi
}

# Prints the example in README.md that has some text, and fails if none does.
readme_example() {
  awk -v text="$1" '
    /^```/ { if (is_code && index(code, text)) { printf "%s", code; is_found = 1; exit } }
    /^```/ { is_code = !is_code; code = ""; next }
    { code = code $0 "\n" }
    END { exit !is_found }
  ' "$package/README.md"
}

# Prints one of README.md's displays without its import, to go into another file.
readme_display() {
  example=$(readme_example "type $1")
  printf '%s\n' "$example" | sed 1,2d
}
