# The scripts in test/ source this from the package's folder, where they start. It moves them to a
# new, empty program that has added the package, and leaves the package's folder in $package.

package=$PWD
scratch=$(mktemp -d)
trap 'rm -rf "$scratch"' EXIT

stet new "$scratch/app" tool empty
cd "$scratch/app"
stet add "$package" me/trashmap
