# A script sources this to work in a new project that has added the package, as a user's would.
# What `stet add` printed is in the file $added. The project is removed when the script ends.

package=$PWD
folder=$(mktemp -d)
added=$folder/added.txt
trap 'rm -rf "$folder"' EXIT
stet new "$folder/user" tool empty
cd "$folder/user"
rm -f src/main.tests
stet add "$package" local/ruleorder > "$added" 2>&1 || { cat "$added"; exit 1; }
