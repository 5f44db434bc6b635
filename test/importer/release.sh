# For the scripts that release a program from a project of its own. A release there checks the
# package in ways that the package's own release doesn't. IMPORTERS.md says which.

package=$PWD
work=$(mktemp -d)
trap 'rm -rf "$work"' EXIT

# Proves, releases and runs the program that's on standard input. The arguments are its name, and
# what it has to print.
expect_release() (
  cat > "$work/$1.stet"
  cd "$work"
  {
    stet new "$1" tool empty &&
      cd "$1" &&
      stet add "$package" drone/rerun &&
      cp "$work/$1.stet" src/main.stet &&
      stet prove &&
      stet release
  } > "$work/log" 2>&1 || { echo "$1 should prove and release:"; cat "$work/log"; exit 1; }

  out/main > "$work/printed" || { echo "$1 failed"; exit 1; }
  printf '%s\n' "$2" | diff - "$work/printed" || { echo "$1 printed something else"; exit 1; }
)

# Prints a board that gives every job an input of 21, and two calculations. Each checks the sizes of
# its buffers.
drone() {
  cat <<'END'
fn add_one(input: [u8], edit output: [u8]) {
  if input.size != 1 or output.size != 1 { panic("the buffers have their declared sizes") }
  output[0] = input[0] +% 1
}

fn double(input: [u8], edit output: [u8]) {
  if input.size != 1 or output.size != 2 { panic("the buffers have their declared sizes") }
  output.store_le16(0, 2 * u16(input[0]))
}

type Drone {}

Drone is Board {
  fn read_input(self, _job: Job, edit input: [u8]) {
    if input.size != 1 { panic("the input has its declared size") }
    input[0] = 21
  }

  fn publish(self, job: Job, now: Ticks, output: [u8]) {
    if output.size != 2 { panic("the output has its declared size") }
    Console.print("task {job.task}, job {job.number}: {output.load_le16(0)} at {now}")
  }

  fn withhold(self, job: Job, now: Ticks, reason: Withheld) {
    Console.print("task {job.task}, job {job.number}: {reason} at {now}")
  }

  fn end_optional(self, _job: Job, _now: Ticks, _end: OptionalEnd) {}
}
END
}
