# Makes a new project outside this one, and adds the package to it as README.md says. Source this
# from the package's folder.
package=$PWD
scratch=$(mktemp -d)
trap 'rm -rf "$scratch"' EXIT
app=$scratch/app
stet new "$app" tool empty
(cd "$app" && stet add "$package" local/singleflight)

# Releases the program on standard input, and checks that it prints its arguments, one on each line.
release_and_expect() {
  cat > "$app/src/main.stet"
  (cd "$app" && stet release)
  "$app/out/main" > "$scratch/printed"
  printf '%s\n' "$@" | diff - "$scratch/printed"
}
