# The scripts source this from the package's folder. It leaves them in a new, empty project that has
# added the package and is deleted when they end. What `stet add` said is in added.txt.

package=$PWD
work=$(mktemp -d)
trap 'rm -rf "$work"' EXIT
cd "$work"
stet new user tool empty > /dev/null
cd user
stet add "$package" me/tagged > added.txt
cat added.txt
