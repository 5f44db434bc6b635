# For the scripts that release README.md's examples. There are two, to keep each under a minute.
. test/importer/release.sh

# Prints README.md's block of this language and number.
block() {
  awk -v fence="\`\`\`$1" -v wanted="$2" '
    /^```/ { is_inside = $0 == fence && ++count == wanted; next }
    is_inside
  ' README.md
}

# Each example of this kind, `staged` or `ordinary`, has to release from a project of its own, and
# print what's shown below it.
expect_examples_release() {
  examples=$(grep -c '^```stet$' README.md)
  status=0
  for number in $(seq "$examples"); do
    if block stet "$number" | grep -q Staged; then kind=staged; else kind=ordinary; fi
    [ "$kind" = "$1" ] || continue
    block stet "$number" | expect_release "example_$number" "$(block text "$number")" || status=1
  done
  return $status
}
