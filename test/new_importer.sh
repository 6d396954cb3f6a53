# Makes a new program that has added the package, and goes into its folder. A script sources this
# from the top of the package. It has no #! line, so it isn't run as a test itself.
#
# It sets $package, and $scratch, which is removed when the script ends. What `stet add` printed is
# in $scratch/added.

package=$PWD
scratch=$(mktemp -d)
trap 'rm -rf "$scratch"' EXIT

stet new "$scratch/importer" tool empty
cd "$scratch/importer"
stet add "$package" scope/forwardrefs > "$scratch/added" 2>&1 || { cat "$scratch/added"; exit 1; }
