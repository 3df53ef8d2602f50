# The scripts here source this. It makes a new program that has added the package, as a user would,
# and moves to its folder. $package is the package's folder, and $work is removed at the end.
package=$PWD
work=$(mktemp -d)
trap 'rm -rf "$work"' EXIT

stet new "$work/user" tool empty > /dev/null
cd "$work/user"
stet add "$package" acme/hedge > /dev/null
echo '  may use Random.bytes' >> package.stet
