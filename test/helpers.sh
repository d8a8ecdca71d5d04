# What the scripts here share. It has no #! line, so stet doesn't run it as one of them.

package=$PWD

# Moves to a new, empty project, which is removed when the script ends.
enter_new_project() {
  scratch=$(mktemp -d)
  trap 'rm -rf "$scratch"' EXIT
  cd "$scratch"
  stet new project tool empty > /dev/null
  cd project
}

add_package() { stet add "$package" local/hypercall > /dev/null; }

# Releases the program on standard input, which is called $1, and expects it to print $2.
releases() {
  cat > src/main.stet
  if ! stet release > log 2>&1 || ! out/main > log || [ "$(cat log)" != "$2" ]; then
    echo "expected a release that prints '$2' for: $1"
    cat log
    exit 1
  fi
}
