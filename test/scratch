# Each script starts in the project's folder. This moves it to an empty one, and removes that after.
scratch=$(mktemp -d)
trap 'rm -rf "$scratch"' EXIT
cd "$scratch"
