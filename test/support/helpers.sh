# What the scripts in test/ and slow/ share. Read it with `.` from the package's folder.

package=$PWD
scratch=$(mktemp -d)
trap 'rm -rf "$scratch"' EXIT

# Makes an empty program with this name, adds the package as a user would, and goes to its folder.
start_importer() {
  mkdir "$scratch/$1"
  cd "$scratch/$1"
  stet new . tool empty > /dev/null
  stet add "$package" local/groups > /dev/null
}

# Runs a command, and shows what it printed only if it fails. That's kept in $report either way.
report=$scratch/report
quietly() {
  "$@" > "$report" 2>&1 || { cat "$report"; exit 1; }
}

# Prints a block of README.md. The arguments are the heading that it's under, and its language.
readme_block() {
  awk -v heading="$1" -v fence="\`\`\`$2" '
    is_inside && $0 == "```" { is_found = 1; exit }
    is_inside { print; next }
    /^#+ / { sub(/^#+ /, ""); is_under = ($0 == heading) }
    is_under && $0 == fence { is_inside = 1 }
    END { exit !is_found }
  ' "$package/README.md" || { echo "README.md has no $2 block under $1" >&2; exit 1; }
}

# Runs a program, and stops the script unless it prints this text.
expect_output() {
  printed=$("$1")
  [ "$printed" = "$2" ] || { echo "it printed $printed, and not $2"; exit 1; }
}
