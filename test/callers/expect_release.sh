# A helper for scripts that release a program which imports the package. They start in its folder.

package=$PWD
projects=$(mktemp -d)
trap 'rm -rf "$projects"' EXIT
failures=0

# expect_release NAME OUTPUT makes a new project whose src/main.stet is standard input, releases it,
# and expects it to print OUTPUT. Without --fresh, a proof in this machine's cache could stand in
# for one that a user's release can't find.
expect_release() {
  project=$projects/$1
  if (
    source=$(cat) &&
      stet new "$project" tool empty &&
      cd "$project" &&
      stet add "$package" local/hierarchy &&
      printf '%s\n' "$source" >src/main.stet &&
      nice stet release --fresh -o out/main &&
      printed=$(out/main) &&
      echo "It printed \"$printed\", and should print \"$2\"." &&
      [ "$printed" = "$2" ]
  ) >"$project.log" 2>&1; then
    echo "$1: released"
  else
    echo "$1: FAILED"
    cat "$project.log"
    failures=$((failures + 1))
  fi
}
