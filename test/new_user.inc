# For scripts that use the package as a newcomer does. This moves to a new, empty command-line
# project, and runs README.md's install line there.
scratch=$(mktemp -d)
trap 'rm -rf "$scratch"' EXIT
package=$scratch/package
mkdir "$package" "$scratch/project"

# It installs from a copy, since other scripts are writing to tmp/ meanwhile.
for entry in *; do
  [ "$entry" = tmp ] || cp -R "$entry" "$package"
done

cd "$scratch/project"

# Runs a command, which has to succeed and report nothing as unproved. $printed gets its output.
passes() {
  if ! printed=$("$@" 2>&1) || echo "$printed" | grep -q -e "NOT PROVED" -e "NOT READY"; then
    printf '`%s` should have passed:\n%s\n' "$*" "$printed"
    exit 1
  fi
}

# Prints one of README.md's blocks of Stet, or of the language given, counting from 1.
readme_example() {
  awk -v wanted="$1" -v language="${2:-stet}" \
    '/^```/ { inside = $0 ~ language && ++seen == wanted; next } inside' "$package/README.md"
}

passes stet new . tool empty
name=$(sed -n 's/.*`stet add PATH\/TO\/THIS\/FOLDER \([^`]*\)`.*/\1/p' "$package/README.md")
passes stet add "$package" "$name"
